fn listing(line: Str) -> Listing { Listing { id: line, revision: 1, line } }

test "a batch can use its very last byte, and no more" {
  var batch = Batch.new(Limits { max_items: 9, max_bytes: 8 })
  expect batch.add(listing("abc"))
  expect not batch.add(listing("def"))
  expect batch.add(listing("é"))
  expect batch.encode() == "abc\né\n\n" and batch.encode().size == 8
}

test "a batch stops at its item limit" {
  var batch = Batch.new(Limits { max_items: 2, max_bytes: 99 })
  expect batch.add(listing("a")) and batch.add(listing("b")) and not batch.add(listing("c"))
  expect batch.encode() == "a\nb\n\n"
}
