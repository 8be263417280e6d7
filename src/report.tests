const chair = Listing { id: "a\"1", revision: 3, line: "" }

test "a report names its revision, and says how late it is" {
  expect Report.new(chair, :allowed, none, 0s).line()
    == `{"id":"a\"1","revision":3,"verdict":"allowed"}` + "\n"
  expect Report.new(chair, :prohibited, "two\nlines", 1us).line()
    == `{"id":"a\"1","revision":3,"verdict":"prohibited","reason":"two\nlines","late_ms":1}` + "\n"
}

test "the summary counts each wait once" {
  var summary = Summary.new()
  expect summary.lines()[0] == "missed deadlines: 0 of 0 (0 late, 0 unchecked)"
  summary.end_wait(:verdict, 0s, :market)
  summary.end_wait(:verdict, 40ms, :market)
  summary.end_wait(:superseded, 5ms, :market)
  summary.end_wait(:superseded, -5ms, :market)
  summary.end_wait(:unchecked, -1s, :market)
  expect summary.lines() == [
    "missed deadlines: 3 of 4 (2 late by up to 40 ms, 1 unchecked)",
    "superseded before their deadline: 1",
    "rechecks: 0 done, 0 given up",
    "refused lines: 0",
  ]
}

test "only a miss is put down to a seller" {
  var summary = Summary.new()
  summary.end_wait(:verdict, 0s, :named("ann"))
  summary.end_wait(:superseded, 0s, :named("ann"))
  expect summary.seller_lines() == ["missed by others: 0"]
  summary.end_wait(:verdict, 1us, :named("ann"))
  summary.end_wait(:superseded, 1us, :named("ann"))
  summary.end_wait(:unchecked, -1s, :named("ann"))
  summary.end_wait(:unchecked, -1s, :nameless("ann"))
  expect summary.seller_lines() == [`missed by seller "ann": 3`, "missed by others: 1"]
}

test "five sellers are named, most misses first, and then in byte order" {
  var summary = Summary.new()
  for name in ["é", "b", "zoe", "a", "9", "10", "B", "zoe"] {
    summary.end_wait(:unchecked, 0s, :named(name))
  }

  expect summary.seller_lines() == [
    `missed by seller "zoe": 2`,
    `missed by seller "10": 1`,
    `missed by seller "9": 1`,
    `missed by seller "B": 1`,
    `missed by seller "a": 1`,
    "missed by others: 2",
  ]
}

test "a name is JSON text that's safe to print" (name: Text) {
  expect json.decode<Text>(quote(name)) == name
  expect not quote(name).char_list().any(char => char.is_unsafe_to_print())
}

test "so is each character that's unsafe to print" {
  for code in 0..0x110000 {
    if Char.of(u32(code)) is some(char) and char.is_unsafe_to_print() {
      expect json.decode<Text>(quote("{char}")) == "{char}" and quote("{char}").is_ascii()
    }
  }
}
