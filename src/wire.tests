test "a listing keeps its whole line" {
  line = `{"title":"Oak chair", "id":"a1","revision":3,"photos":[{"id":7}]}`
  expect parse_input(line) == (:posted, Listing { id: "a1", revision: 3, line })
}

expect parse_input(`{"id":"a","revision":1,"event":"removed"}`).0 == :removed
expect parse_input(`{"id":"a","revision":1,"event":"sold"}`) fails BadLine { .. }

test "a listing needs one id and one whole revision" {
  line = each(
    `chair`,
    `[]`,
    `{"id":"a"}`,
    `{"revision":1}`,
    `{"id":"","revision":1}`,
    `{"id":7,"revision":1}`,
    `{"id":"a","revision":1.5}`,
    `{"id":"a","revision":99999999999999999999}`,
    `{"id":"a","revision":1,"revision":2}`,
    `{"id":"a","revision":1} {"id":"b","revision":1}`,
  )
  expect parse_input(line) fails BadLine { .. }
}

test "half a surrogate pair is refused in an id, where it would read as another, and nowhere else" {
  expect parse_input(`{"id":"a\ud83d","revision":1}`) fails BadLine { .. }
  expect parse_input(`{"id":"a\ud83d\ude00\ufffd","revision":1}`).1.id == "a😀\u{fffd}"
  expect parse_input(`{"id":"a","revision":1,"text":"cut short \ud83d"}`).1.id == "a"
}

expect parse_input([0xff]) fails BadLine { why: "it isn't UTF-8" }

test "an answer names its revision, and has one of two verdicts" {
  expect parse_answer(`{"id":"a","revision":2,"verdict":"prohibited","reason":"ivory"}`)
    == Answer { id: "a", revision: 2, verdict: :prohibited, reason: "ivory" }
  expect parse_answer(`{"id":"a","revision":2,"verdict":"allowed"}`).verdict == :allowed
  expect parse_answer(`{"id":"a","verdict":"allowed"}`) fails BadLine { .. }
  expect parse_answer(`{"id":"a","revision":2}`) fails BadLine { .. }
  expect parse_answer(`{"id":"a","revision":2,"verdict":"maybe"}`) fails BadLine { .. }
}
