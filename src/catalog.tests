import ./helpers { at }

fn revision(id: Str, number: Int) -> Listing {
  Listing { id, revision: number, line: "{id}{number}" }
}

test "listings go out in the order that they came" {
  var catalog = Catalog.new()
  for id in ["c", "a", "b"] { expect catalog.submit(revision(id, 1), at(2s)) == :queued }
  expect catalog.front(2) == List.filled(2, Waiting { deadline: at(2s), bytes: 3 })
  for id in ["c", "a", "b"] { expect catalog.start_new() == revision(id, 1) }
  expect catalog.start_new() is none
}

test "an edit takes over the place and the deadline of a waiting revision" {
  var catalog = Catalog.new()
  _ = catalog.submit(revision("a", 1), at(2s))
  _ = catalog.submit(revision("b", 1), at(3s))
  expect catalog.submit(revision("a", 10), at(4s)) == :replaced
  expect catalog.front(9)[0] == Waiting { deadline: at(2s), bytes: 4 }
  expect catalog.start_new() == revision("a", 10) and catalog.start_new() == revision("b", 1)
  expect not catalog.has_waiting()
}

test "a verdict on a revision that was edited meanwhile doesn't count, whichever comes first" {
  var catalog = Catalog.new()
  _ = catalog.submit(revision("a", 1), at(2s))
  _ = catalog.start_new()
  expect catalog.submit(revision("a", 2), at(3s)) == :overtook(at(2s))
  expect catalog.settle(revision("a", 1)) is none
  expect catalog.start_new() == revision("a", 2)
  expect catalog.settle(revision("a", 1)) is none
  expect catalog.settle(revision("a", 2)) == at(3s)
  expect catalog.settle(revision("a", 1)) is none and catalog.settle(revision("a", 2)) is none
}

test "only a later revision is an edit" {
  var catalog = Catalog.new()
  _ = catalog.submit(revision("a", 2), at(2s))
  expect catalog.submit(revision("a", each(1, 2)), at(3s)) == :outdated
  expect catalog.submit(Listing { ..revision("a", 2), line: "other" }, at(3s)) == :conflict
  expect catalog.start_new() == revision("a", 2) and not catalog.has_waiting()
}

test "a listing that's set aside isn't sent until it's edited" {
  var catalog = Catalog.new()
  _ = catalog.submit(revision("a", 1), at(2s))
  expect catalog.set_aside("a") == at(2s) and not catalog.has_waiting()
  expect catalog.submit(revision("a", 2), at(3s)) == :queued
}
