test "a listing keeps its whole line" {
  line = `{"title":"Oak chair", "id":"a1","revision":3,"photos":[{"id":7}]}`
  expect parse_input(line) == (:posted, Listing { id: "a1", revision: 3, line })
}

expect parse_input(`{"id":"a","revision":1,"event":"removed"}`).0 == :removed
expect parse_input(`{"id":"a","revision":1,"event":"sold"}`) fails BadLine { .. }

test "a listing needs one id and one whole revision" {
  line = each(
    `chair`,
    `[]`,
    `{"id":"a"}`,
    `{"revision":1}`,
    `{"id":"","revision":1}`,
    `{"id":7,"revision":1}`,
    `{"id":"a","revision":1.5}`,
    `{"id":"a","revision":99999999999999999999}`,
    `{"id":"a","revision":1,"revision":2}`,
    `{"id":"a","revision":1} {"id":"b","revision":1}`,
  )
  expect parse_input(line) fails BadLine { .. }
}

test "half a surrogate pair is refused in an id, where it would read as another, and nowhere else" {
  expect parse_input(`{"id":"a\ud83d","revision":1}`) fails BadLine { .. }
  expect parse_input(`{"id":"a\ud83d\ude00\ufffd","revision":1}`).1.id == "a😀\u{fffd}"
  expect parse_input(`{"id":"a","revision":1,"text":"cut short \ud83d"}`).1.id == "a"
}

fn seller_in(members: Str) -> Seller {
  line = "\{\"id\":\"a\",\"revision\":1,{members}}"
  (_, listing) = parse_input(line, "shop") catch e { panic("{e.why}") }
  expect listing.line == line
  listing.seller
}

test "a seller is a text or a whole number" {
  (value, name) = each(
    (`"ann"`, "ann"),
    (`"\u0061nn"`, "ann"),
    (`""`, ""),
    (`"07"`, "07"),
    (`"cut \ud83d"`, "cut \u{fffd}"),
    (`7`, "7"),
    (`7.0`, "7"),
    (`70e-1`, "7"),
    (`-7`, "-7"),
    (`-0`, "0"),
    (`123456789012345678901234567890`, "123456789012345678901234567890"),
  )
  expect seller_in("\"shop\":{value}") == :named(name)
}

test "anything else is a nameless seller, and isn't refused" {
  deep = "[".repeat(20_000) + "]".repeat(20_000)
  value: Text = each("null", "true", "7.5", "1e999999999999", `["ann"]`, `{"shop":"ann"}`, deep)
  expect seller_in("\"shop\":{value}") == :nameless("a")
}

test "only the top-level field counts, whatever else the line has" {
  expect seller_in(`"seller":"ann","about":{"shop":"bob"}`) == :nameless("a")
  expect seller_in(`"sh\u006fp":"ann"`) == :named("ann")
  expect seller_in(`"shop":"ann","shop":"bob"`) == :named("bob")
  expect seller_in(`"x":1,"x":{"y":1,"y":2},"shop":"ann"`) == :named("ann")
  expect seller_in("\"x\":{"[".repeat(20_000)}{"]".repeat(20_000)},\"shop\":7") == :named("7")
}

expect parse_input(`{"id":"a","revision":1,"seller":"ann"}`).1.seller == :market

expect parse_input([0xff]) fails BadLine { why: "it isn't UTF-8" }

test "an answer names its revision, and has one of two verdicts" {
  expect parse_answer(`{"id":"a","revision":2,"verdict":"prohibited","reason":"ivory"}`)
    == Answer { id: "a", revision: 2, verdict: :prohibited, reason: "ivory" }
  expect parse_answer(`{"id":"a","revision":2,"verdict":"allowed"}`).verdict == :allowed
  expect parse_answer(`{"id":"a","verdict":"allowed"}`) fails BadLine { .. }
  expect parse_answer(`{"id":"a","revision":2}`) fails BadLine { .. }
  expect parse_answer(`{"id":"a","revision":2,"verdict":"maybe"}`) fails BadLine { .. }
}
