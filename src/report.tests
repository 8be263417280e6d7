const chair = Listing { id: "a\"1", revision: 3, line: "" }

test "a report names its revision, and says how late it is" {
  expect Report.new(chair, :allowed, none, 0s).line()
    == `{"id":"a\"1","revision":3,"verdict":"allowed"}` + "\n"
  expect Report.new(chair, :prohibited, "two\nlines", 1us).line()
    == `{"id":"a\"1","revision":3,"verdict":"prohibited","reason":"two\nlines","late_ms":1}` + "\n"
}

test "the summary counts each wait once" {
  var summary = Summary.new()
  expect summary.lines()[0] == "missed deadlines: 0 of 0 (0 late, 0 unchecked)"
  summary.end_wait(:verdict, 0s)
  summary.end_wait(:verdict, 40ms)
  summary.end_wait(:superseded, 5ms)
  summary.end_wait(:superseded, -5ms)
  summary.end_wait(:unchecked, -1s)
  expect summary.lines() == [
    "missed deadlines: 3 of 4 (2 late by up to 40 ms, 1 unchecked)",
    "superseded before their deadline: 1",
    "rechecks: 0 done, 0 given up",
    "refused lines: 0",
  ]
}
