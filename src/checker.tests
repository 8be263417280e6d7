import ./batch { Limits }
import ./helpers { allowed, at }

// A checker that was sent revision 1 of a and b, at 1s.
fn busy_checker() -> Checker {
  var checker = Checker.new(), pair = Batch.new(Limits { max_items: 2, max_bytes: 99 })
  for id in ["a", "b"] { _ = pair.add(Listing { id, revision: 1, line: id }) }
  checker.start(at(0s))
  _ = checker.hear("ready", at(500ms))
  checker.begin(pair, 0, at(1s))
  checker
}

test "a checker has to say that it's ready" {
  var checker = Checker.new()
  checker.start(at(0s))
  expect checker.hear("", at(0s)) is none and not checker.is_idle()
  expect checker.hear("loading", at(0s)) fails BadLine { .. }
  expect checker.hear("ready", at(0s)) is none and checker.is_idle()
}

test "a batch is timed from its sending to its last answer, in whatever order they come" {
  var checker = busy_checker()
  expect checker.hear(allowed("b", 1), at(1.1s))?.listing.line == "b"
  expect checker.is_busy() and checker.cost() is none
  expect checker.hear(allowed("a", 1), at(1.3s))?.listing.line == "a"
  expect checker.is_idle() and checker.cost()?.estimate(2) == 300ms
}

test "an answer about anything but an unanswered revision of the batch is refused" {
  var checker = busy_checker()
  _ = checker.hear(allowed("b", 1), at(1.1s))
  line = each(allowed("a", 2), allowed("a", 0), allowed("b", 1), allowed("c", 1), "ready")
  expect checker.hear(line, at(1.2s)) fails BadLine { .. }
}

test "a stopped checker gives back what it hasn't answered, and is no longer believed" {
  var checker = busy_checker()
  expect checker.alarm(10s) == at(11s)
  _ = checker.hear(allowed("b", 1), at(1.1s))
  expect checker.unanswered().map(listing => listing.id) == ["a"]
  checker.stop(at(11s))
  expect checker.hear(allowed("a", 1), at(11s)) is none and checker.unanswered() == []
  expect checker.cost() is none
}

test "restarts slow down, and five false starts in a row are hopeless" {
  var checker = Checker.new()
  says_ready = each(false, true)
  for count, pause in [50ms, 100ms, 200ms, 400ms, 800ms, 1.6s, 2s, 2s] {
    expect checker.is_hopeless() == (count >= 5)
    checker.start(at(0s))
    if says_ready { _ = checker.hear("ready", at(0s)) }
    checker.stop(at(0s))
    checker.end(at(0s))
    expect checker.alarm(10s) == at(pause)
  }
}

test "false starts only add up if they're in a row" {
  var checker = Checker { ..busy_checker(), state: :idle(at(0s)), false_starts: 4 }
  var one = Batch.new(Limits { max_items: 1, max_bytes: 99 })
  _ = one.add(Listing { id: "a", revision: 1, line: "a" })
  checker.begin(one, 0, at(0s))
  checker.stop(at(0s))
  checker.end(at(0s))
  checker.start(at(1s))
  checker.stop(at(1s))
  expect not checker.is_hopeless()
}
