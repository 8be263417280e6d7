import ./helpers { allowed, at, line_for, older, padding, removal }

const policy = Policy {
  limits: Limits { max_items: 4, max_bytes: 200 },
  deadline: 2s,
  timeout: 30s,
}

const settings = Settings { policy, recheck_after: 1h }

// Each checker has had a batch of one listing, which took the given time. All of that was over by
// the time 0s.
fn timed(costs: [Duration]) -> Dispatcher {
  var dispatcher = Dispatcher.new(settings, costs.size)
  for index in 0..costs.size { expect dispatcher.next_step(at(-10s)) == :start(index) }
  for index, took in costs {
    dispatcher.hear(index, "ready", at(-10s))
    dispatcher.post("warm{index}", 1, -10s)
    expect dispatcher.sent(-10s) == (index, ["warm{index} 1"])
  }

  for index, took in costs { dispatcher.allow(index, ["warm{index}"], took - 10s) }

  Dispatcher { ..dispatcher, last_arrival: none, reports: [], summary: Summary.new() }
}

fn Dispatcher.read_line(edit self, line: Str, time: Duration) {
  @receive(line, at(time)) catch e { panic("{e.why}") }
}

fn Dispatcher.post(edit self, id: Str, revision: Int, time: Duration) {
  @read_line(line_for(id, revision), time)
}

// Has each batch go at once, for a test that isn't about waiting. Closing the input does that, and
// the dispatcher still takes any line that it's given afterward.
fn Dispatcher.never_wait_for_company(edit self) { @close_input(at(0s)) }

// Turns on --finish-rechecks, and reads these older listings at the time 0s.
fn Dispatcher.owe(edit self, ids: [Str]) {
  @finish_rechecks = true
  for id in ids { @read_line(older(id), 0s) }
}

// Takes the next step. If that's a batch, returns its checker, and each id with its revision.
fn Dispatcher.sent(edit self, time: Duration) -> (Int, List<Text>)? {
  :send(index, packed) = @next_step(at(time)) else return none
  (index, packed.listings.map(listing => "{listing.id} {listing.revision}"))
}

// Has a checker answer that these listings are allowed.
fn Dispatcher.allow(edit self, index: Size, ids: [Str], time: Duration, revision: Int = 1) {
  for id in ids {
    @hear(index, allowed(id, revision), at(time)) catch e { panic("{e.why}") }
  }
}

fn Dispatcher.verdicts(edit self) -> List<Text> {
  @take_reports().map(one => "{one.id} {one.revision} {one.verdict.name}")
}

// Sends the next batch to the only checker, which crashes and is ready again 2s later.
fn Dispatcher.crash_on_batch(edit self, time: Duration) -> List<Text>? {
  (_, listings) = try @sent(time)
  @note_exit(0, at(time))
  expect @next_step(at(time + 2s)) == :start(0)
  @hear(0, "ready", at(time + 2s)) catch e { panic("{e.why}") }
  listings
}

// Returns the rechecks that go along with a new listing, which is then answered at once.
fn Dispatcher.rechecks_at(edit self, time: Duration) -> List<Text> {
  @post("at{time}", 1, time)
  :send(index, packed) = @next_step(at(time)) else panic("a checker is idle")
  @allow(index, packed.listings.map(listing => listing.id[..]), time)
  packed.listings[1..].map(listing => copy listing.id)
}

test "nothing is sent until a checker is ready" {
  var dispatcher = Dispatcher.new(settings, 1)
  expect dispatcher.next_step(at(0s)) == :start(0)
  dispatcher.post("a", 1, 0s)
  expect dispatcher.sent(1s) is none
  dispatcher.hear(0, "ready", at(3s))
  expect dispatcher.sent(3s) == (0, ["a 1"])
  dispatcher.allow(0, ["a"], 3.5s)
  expect dispatcher.take_reports()[0].late_ms == 1500 and dispatcher.summary.late == 1
}

test "listings wait for each other, and an edit goes in place of its revision" {
  var dispatcher = timed([100ms])
  dispatcher.post("a", 1, 0s)
  expect dispatcher.next_step(at(0s)) == :sleep(at(1.6s))
  dispatcher.post("b", 1, 400ms)
  dispatcher.post("a", 2, 500ms)
  expect dispatcher.next_step(at(500ms)) == :sleep(at(1.4s))
  expect dispatcher.sent(1.4s) == (0, ["a 2", "b 1"])
}

test "in a quiet market, or once the input has ended, nobody waits" {
  is_quiet = each(true, false)
  var dispatcher = timed([100ms])
  if is_quiet { dispatcher.last_arrival = at(-1m) }
  dispatcher.post("a", 1, 0s)
  if not is_quiet { dispatcher.close_input(at(0s)) }
  expect dispatcher.sent(0s) == (0, ["a 1"])
}

test "a verdict is withheld if its listing was edited during the check" {
  var dispatcher = timed([100ms])
  dispatcher.post("a", 1, 0s)
  expect dispatcher.sent(1.7s) == (0, ["a 1"])
  dispatcher.post("a", 2, 1.75s)
  dispatcher.close_input(at(1.75s))
  dispatcher.allow(0, ["a"], 1.8s)
  expect dispatcher.verdicts() == [] and not dispatcher.is_finished()
  expect dispatcher.sent(1.8s) == (0, ["a 2"])
  dispatcher.allow(0, ["a"], 1.9s, revision: 2)
  expect dispatcher.verdicts() == ["a 2 allowed"] and dispatcher.is_finished()
}

test "an edit that's too large for a batch still replaces its revision" {
  var dispatcher = timed([100ms])
  dispatcher.post("a", 1, 0s)
  dispatcher.read_line(line_for("a", 2, padding(200)), 0s)
  expect dispatcher.verdicts() == ["a 2 unchecked"] and dispatcher.sent(9s) is none
}

test "a batch goes to the quickest idle checker" {
  var dispatcher = timed([300ms, 100ms])
  for id in ["a", "b", "c", "d", "e", "f", "g", "h"] { dispatcher.post(id, 1, 0s) }
  expect dispatcher.sent(0s) == (1, ["a 1", "b 1", "c 1", "d 1"])
  expect dispatcher.sent(0s) == (0, ["e 1", "f 1", "g 1", "h 1"])
}

test "a listing waits for a quick checker if the idle one would be late, but not for ever" {
  var dispatcher = timed([3s, 100ms])
  for id in ["a", "b", "c", "d", "e"] { dispatcher.post(id, 1, 0s) }
  expect dispatcher.sent(0s)?.0 == 1
  for time in [0s, 401ms] { expect dispatcher.next_step(at(time)) == :sleep(at(1.9s)) }
  expect dispatcher.sent(1.9s) == (0, ["e 1"])
}

test "a listing isn't held for a quick checker that won't be free in time" {
  // The quick one is free at 1.6s, and would have to start on "e" by 1.6s.
  var dispatcher = timed([3s, 400ms])
  for id in ["a", "b", "c", "d", "e"] { dispatcher.post(id, 1, 0s) }
  expect dispatcher.sent(0s)?.0 == 1
  expect dispatcher.sent(0s) == (0, ["e 1"])
}

test "listings aren't held for a quick checker that would need too many batches for them" {
  // The quick one takes 600 ms over any batch.
  var dispatcher = timed([1s, 600ms])
  for id in ["a", "b", "c", "d"] { dispatcher.post(id, 1, -8s) }
  expect dispatcher.sent(-5s)?.0 == 1
  dispatcher.allow(1, ["a", "b", "c", "d"], -4.4s)

  for id in ["e", "f", "g", "h"] { dispatcher.post(id, 1, 0s) }
  expect dispatcher.sent(0s)?.0 == 1

  // Each of these needs a batch to itself, so the quick one would finish the last at 2.4s.
  for id in ["x", "y", "z"] { dispatcher.read_line(line_for(id, 1, padding(100)), 0s) }

  expect dispatcher.sent(0s) == (0, ["x 1"])
}

type Burst = Int where 1 <= it <= 300
type Quick = Int where 1 <= it <= 20
type Gap = Int where 0 <= it <= 6

test "a queue of any length is held just if the busy checker can get each listing out on time" (
  count: Burst,
  quick_ms: Quick,
  gap_ms: Gap,
) {
  (text_bytes, per_batch) = each((0, 4), (40, 2), (100, 1))
  var dispatcher = timed([3s, 1ms * quick_ms])
  dispatcher.never_wait_for_company()
  dispatcher.post("first", 1, 0s)
  expect dispatcher.sent(0s)?.0 == 1
  for n in 0..count {
    line = line_for("{n}", 1, padding(text_bytes))
    dispatcher.read_line(line, 1ms * gap_ms * n)
  }

  // It has only been timed on one listing, so it's expected to take as long over each.
  start_ms = max(gap_ms * count, quick_ms)
  spare_ms = List.filled_by(count, n => {
    gap_ms * n + 2000 - start_ms - quick_ms * min((n + 1).round_up(per_batch), count)
  })

  expect (dispatcher.sent(1ms * gap_ms * count) is none) == spare_ms.all(ms => ms > 0)
}

// This would run out of time if each step read the whole queue.
test "a very long queue is held for a quick checker, batch after batch" {
  var dispatcher = timed([3s, 10us])
  for n in 0..60_000 { dispatcher.post("{n}", 1, 0s) }
  for n in 0..15_000 {
    :send(1, packed) = dispatcher.next_step(at(40us * n)) else panic("the quick one is idle")
    expect dispatcher.sent(40us * n) is none
    dispatcher.allow(1, packed.listings.map(listing => listing.id[..]), 40us * (n + 1))
  }

  expect dispatcher.summary.on_time == 60_000
}

test "a slower checker takes its share of a long queue, as far as it can be on time" {
  (slower, share) = each((500ms, 4), (900ms, 2))
  var dispatcher = timed([slower, 10ms])
  for n in 0..20 { dispatcher.post("{n}", 1, 0s) }
  expect dispatcher.sent(0s)?.0 == 1 and dispatcher.sent(0s)?.1.size == share
}

test "a batch that's cut to suit the timeout goes at once, and the rest keep their places" {
  var dispatcher = timed([400ms])
  dispatcher.policy.timeout = 1s
  dispatcher.post("a", 1, 0s)
  expect dispatcher.sent(0s) is none
  ids: List<Text> = each(["b"], ["b", "c", "d"])
  for id in ids { dispatcher.post(id, 1, 0s) }
  expect dispatcher.sent(0s) == (0, ["a 1", "b 1"])
  expect dispatcher.catalog.first_waiting(4).map(listing => listing.id) == ids[1..]
}

test "listings aren't held for a quick checker if the timeout would split them up" {
  // The quick one takes 600 ms over any batch.
  var dispatcher = timed([3s, 600ms])
  for id in ["a", "b", "c", "d"] { dispatcher.post(id, 1, -8s) }
  expect dispatcher.sent(-5s)?.0 == 1
  dispatcher.allow(1, ["a", "b", "c", "d"], -4.4s)

  for id in ["e", "f", "g", "h", "x", "y", "z"] { dispatcher.post(id, 1, 0s) }
  expect dispatcher.sent(0s)?.0 == 1 and dispatcher.sent(0s) is none

  // Now it would get them one at a time, and finish the last at 2.4s.
  dispatcher.policy.timeout = 650ms
  expect dispatcher.sent(0s) == (0, ["x 1"])
}

test "if all would be late, the checker that's been idle for five deadlines is timed afresh" {
  // The first is idle from -6s, and the second from -1s.
  var dispatcher = timed([4s, 3s])
  dispatcher.post("a", 1, -4s)
  expect dispatcher.sent(-4s) == (1, ["a 1"])
  dispatcher.allow(1, ["a"], -1s)

  (time, chosen) = each((3.999s, 1), (4s, 0), (1m, 0))
  dispatcher.post("b", 1, time)
  expect dispatcher.sent(time) == (chosen, ["b 1"])
  dispatcher.allow(chosen, ["b"], time + 100ms)
  expect dispatcher.checkers[chosen].cost()?.estimate(1) == if chosen == 0 { 100ms } else { 3s }
}

test "a long idle checker isn't tried while a busy one could be on time, or for a retry" {
  var dispatcher = timed([4s, 3s, 1s])
  dispatcher.policy.limits.max_items = 1
  for id in ["a", "b"] { dispatcher.post(id, 1, -4s) }
  expect dispatcher.sent(-4s) == (2, ["a 1"]) and dispatcher.sent(-4s) == (1, ["b 1"])
  dispatcher.allow(2, ["a"], -3s)
  dispatcher.allow(1, ["b"], -1s)

  // The slowest has been idle longest. The quick one could be on time for "d", though not for "e".
  for id in ["c", "d", "e"] { dispatcher.post(id, 1, 1m) }
  expect dispatcher.sent(1m) == (2, ["c 1"])
  if each(false, true) { dispatcher.note_exit(2, at(1m)) }
  expect dispatcher.sent(1m)?.0 == 1
}

test "a checker that's timed afresh keeps its cut for the timeout, and its estimate if it fails" {
  var dispatcher = timed([4s])
  dispatcher.policy.timeout = 9s
  for id in ["a", "b", "c"] { dispatcher.post(id, 1, 1m) }
  expect dispatcher.crash_on_batch(1m) == ["a 1", "b 1"]
  expect dispatcher.checkers[0].cost()?.estimate(1) == 4s
}

test "what a dead checker left unanswered goes to another, unless it has been edited" {
  var dispatcher = timed([100ms, 200ms])
  for id in ["a", "b", "c", "d"] { dispatcher.post(id, 1, 0s) }
  expect dispatcher.sent(0s)?.0 == 0
  dispatcher.allow(0, ["a"], 10ms)
  dispatcher.post("b", 2, 20ms)
  dispatcher.close_input(at(20ms))
  dispatcher.note_exit(0, at(30ms))
  expect dispatcher.sent(30ms) == (1, ["c 1", "d 1"])  // The three suspects go in halves.
  expect dispatcher.next_step(at(30ms)) == :sleep(at(80ms))
  expect dispatcher.next_step(at(80ms)) == :start(0)
}

test "a checker that has just failed is only chosen if the sound one is too slow" {
  (other, chosen) = each((200ms, 1), (3s, 0))
  var dispatcher = timed([100ms, other])
  dispatcher.never_wait_for_company()
  dispatcher.post("a", 1, 0s)
  expect dispatcher.sent(0s)?.0 == 0
  dispatcher.read_line(removal("a"), 0s)
  dispatcher.note_exit(0, at(0s))
  expect dispatcher.next_step(at(50ms)) == :start(0)
  dispatcher.hear(0, "ready", at(60ms))
  dispatcher.post("b", 1, 1s)
  expect dispatcher.sent(1s) == (chosen, ["b 1"])
}

test "a retry waits for a sound checker, rather than go back to one that failed" {
  var dispatcher = timed([100ms, 200ms])
  for id in ["a", "b", "c", "d", "e", "f", "g", "h"] { dispatcher.post(id, 1, 0s) }
  expect dispatcher.sent(0s)?.0 == 0 and dispatcher.sent(0s)?.0 == 1
  dispatcher.note_exit(0, at(0s))
  expect dispatcher.next_step(at(50ms)) == :start(0)
  dispatcher.hear(0, "ready", at(60ms))
  expect dispatcher.sent(60ms) is none
  dispatcher.allow(1, ["e", "f", "g", "h"], 200ms)
  expect dispatcher.sent(200ms) == (1, ["a 1", "b 1"])
}

test "a retry that's waiting for a sound checker doesn't hold up the listings behind it" {
  var dispatcher = timed([100ms, 200ms])
  for id in ["a", "b", "c", "d", "e", "f", "g", "h"] { dispatcher.post(id, 1, 0s) }
  expect dispatcher.sent(0s)?.0 == 0 and dispatcher.sent(0s)?.0 == 1

  // One checker crashes and comes back, and the other hangs.
  dispatcher.note_exit(0, at(0s))
  expect dispatcher.next_step(at(50ms)) == :start(0)
  dispatcher.hear(0, "ready", at(60ms))
  dispatcher.post("x", 1, 5s)
  expect dispatcher.sent(5s) == (0, ["x 1"])

  // Now that it has finished a batch, it's sound.
  dispatcher.allow(0, ["x"], 5.1s)
  expect dispatcher.sent(5.1s) == (0, ["a 1", "b 1"])
}

test "an edit isn't blamed for the crashes that the revision before it caused" {
  var dispatcher = timed([100ms])
  dispatcher.never_wait_for_company()
  dispatcher.post("a", 1, 0s)
  for time in [0s, 2s] { expect dispatcher.crash_on_batch(time) == ["a 1"] }

  // It may have company again, and it takes three failures of its own to give up on it.
  dispatcher.post("a", 2, 4s)
  dispatcher.post("b", 1, 4s)
  expect dispatcher.crash_on_batch(4s) == ["a 2", "b 1"]
  for time in [6s, 8s, 10s] {
    expect dispatcher.verdicts() == []
    expect dispatcher.crash_on_batch(time) == ["a 2"]
  }

  expect dispatcher.verdicts() == ["a 2 unchecked"]
}

test "a recheck that's too large for the spare room doesn't hold up the others" {
  var dispatcher = timed([100ms])
  dispatcher.never_wait_for_company()
  dispatcher.read_line(line_for("large", 1, padding(150)), 0s)
  dispatcher.post("small", 1, 0s)
  for id in ["large", "small"] {
    expect dispatcher.sent(0s) == (0, ["{id} 1"])
    dispatcher.allow(0, [id], 100ms)
  }

  batches: List<List<Str>> = [["a", "warm0"], ["b"], ["c", "small"]]
  for ids in batches {
    dispatcher.post(ids[0], 1, 2h)
    expect dispatcher.sent(2h) == (0, ids.map(sent => "{sent} 1"))
    dispatcher.allow(0, ids, 2h + 100ms)
  }
}

test "an older listing has no deadline, and only goes along with a new one" {
  var dispatcher = timed([100ms])
  dispatcher.read_line(older("old", 7), 0s)
  dispatcher.read_line(older("warm0"), 0s)
  dispatcher.close_input(at(0s))
  expect dispatcher.sent(1m) is none and dispatcher.is_finished()

  // No line comes after a real input's end. This one shows that the recheck was still due.
  dispatcher.post("a", 1, 1m)
  expect dispatcher.sent(1m) == (0, ["a 1", "old 7"])
}

test "each late verdict pauses the rechecks for every checker, and they keep their order" {
  var dispatcher = timed([100ms, 200ms])
  dispatcher.never_wait_for_company()
  for id in ["x", "y"] { dispatcher.read_line(older(id), 0s) }

  // The first batch leaves its checker the slower one.
  for index, (id, time) in [("a", 0s), ("b", 30s)] {
    dispatcher.post(id, 1, time)
    expect dispatcher.sent(time + 2s) == (index, ["{id} 1"])
    dispatcher.allow(index, [id], time + 2.3s)
  }

  for time in [33s, 63s, 92.299s] { expect dispatcher.rechecks_at(time) == [] }
  expect dispatcher.rechecks_at(92.3s) == ["x", "y"]
}

test "a recheck that was sent before the pause is still reported" {
  var dispatcher = timed([100ms])
  dispatcher.never_wait_for_company()
  dispatcher.read_line(older("old"), 0s)
  dispatcher.post("a", 1, 0s)
  expect dispatcher.sent(0s) == (0, ["a 1", "old 1"])
  dispatcher.allow(0, ["a", "old"], 3s)
  expect dispatcher.verdicts() == ["a 1 allowed", "old 1 allowed"]
}

test "an unchecked answer doesn't pause the rechecks, however late it is" {
  var dispatcher = timed([100ms])
  dispatcher.never_wait_for_company()
  dispatcher.post("a", 1, 0s)
  for time in [0s, 2s, 4s] { expect dispatcher.crash_on_batch(time) == ["a 1"] }
  expect dispatcher.take_reports()[0].late_ms == 2000
  dispatcher.read_line(older("old"), 6s)
  expect dispatcher.rechecks_at(6s) == ["old"]
}

test "an older listing with a later revision is an edit" {
  var dispatcher = timed([100ms])
  dispatcher.post("a", 1, 0s)
  dispatcher.read_line(older("a", 2), 0s)
  expect dispatcher.sent(2s) == (0, ["a 2"])
}

test "a removed listing is neither checked nor rechecked, unless it has been edited since" {
  var dispatcher = timed([100ms])
  for id in ["a", "b"] { dispatcher.post(id, 2, 2h) }
  for (id, revision) in [("a", 2), ("b", 1), ("warm0", 1), ("unknown", 1)] {
    dispatcher.read_line(removal(id, revision), 2h)
  }

  dispatcher.close_input(at(2h))
  expect dispatcher.sent(2h) == (0, ["b 2"]) and dispatcher.summary.superseded == 1
}

test "removing a listing and reusing its revision doesn't borrow the old verdict" {
  var dispatcher = timed([100ms, 100ms])
  dispatcher.never_wait_for_company()
  dispatcher.post("a", 1, 0s)
  expect dispatcher.sent(0s) == (0, ["a 1"])
  dispatcher.read_line(removal("a"), 0s)
  dispatcher.read_line(line_for("a", 1, `,"text":"ivory"`), 0s)
  expect dispatcher.sent(0s) == (1, ["a 1"])
  dispatcher.allow(0, ["a"], 100ms)
  dispatcher.hear(1, line_for("a", 1, `,"verdict":"prohibited"`), at(100ms))
  expect dispatcher.verdicts() == ["a 1 prohibited"]
}

test "an older listing that's too large for a batch is given up on, and the run has a gap" {
  var dispatcher = timed([100ms])
  dispatcher.read_line(older("old", 1, padding(200)), 0s)
  expect dispatcher.verdicts() == ["old 1 unchecked"]
  summary = dispatcher.summary
  expect summary.rechecks_given_up == 1 and summary.rechecked == 0 and summary.missed() == 0
  expect summary.has_gaps()
}

test "an older listing that went unchecked may be sent in again" {
  var dispatcher = timed([100ms])
  dispatcher.never_wait_for_company()
  dispatcher.read_line(removal("warm0"), 0s)
  dispatcher.read_line(older("old"), 0s)
  for time in [0s, 2h, 4h] {
    dispatcher.post("a", 1, time)
    expect dispatcher.crash_on_batch(time) == ["a 1", "old 1"]
    dispatcher.read_line(removal("a"), time + 2s)
  }

  expect dispatcher.verdicts() == ["old 1 unchecked"]
  dispatcher.read_line(older("old"), 5h)
  dispatcher.post("b", 1, 5h)
  expect dispatcher.sent(5h) == (0, ["b 1", "old 1"])
}

test "rechecks that a checker failed on are spread over the next period" {
  var dispatcher = timed([100ms])
  dispatcher.never_wait_for_company()
  for id in ["x", "y", "z"] { dispatcher.read_line(older(id), 0s) }
  dispatcher.post("a", 1, 0s)
  expect dispatcher.crash_on_batch(0s) == ["a 1", "x 1", "y 1", "z 1"]
  dispatcher.read_line(removal("a"), 2s)

  // "warm0" comes due just before the hour, too.
  for (id, time) in [("x", 30m), ("y", 45m), ("warm0", 1h - 9.9s), ("z", 1h)] {
    expect dispatcher.rechecks_at(time - 1ms) == [] and dispatcher.rechecks_at(time) == [id]
  }
}

test "a failed recheck keeps its place, as its batch's only recheck, until it has an answer" {
  var dispatcher = timed([100ms])
  dispatcher.never_wait_for_company()
  dispatcher.read_line(removal("warm0"), 0s)
  dispatcher.read_line(older("failed"), 0s)
  dispatcher.post("a", 1, 0s)
  expect dispatcher.crash_on_batch(0s) == ["a 1", "failed 1"]
  dispatcher.read_line(removal("a"), 2s)

  // It was put off until 1h.
  for (id, time) in [("x", 59m), ("y", 61m), ("z", 61m)] { dispatcher.read_line(older(id), time) }

  expect [62m, 63m, 64m].map(time => dispatcher.rechecks_at(time).join(" "))
    == ["x", "failed", "y z"]
  for time in [62m, 63m, 64m] { dispatcher.read_line(removal("at{time}"), 65m) }

  expect dispatcher.rechecks_at(3h) == ["x", "failed", "y"]
}

test "a recheck that's sent in again isn't given up on for a batch that it shared before" {
  var dispatcher = timed([200ms, 100ms])
  dispatcher.recheck_after = 1s
  dispatcher.never_wait_for_company()
  for id in ["x", "y"] { dispatcher.read_line(older(id), 0s) }
  dispatcher.post("hangs", 1, 0s)
  expect dispatcher.sent(0s) == (1, ["hangs 1", "x 1", "y 1"])
  for line in [removal("x"), older("x")] { dispatcher.read_line(line, 0s) }
  for time in [0s, 2s] {
    dispatcher.post("a", 1, time)
    expect dispatcher.crash_on_batch(time) == ["a 1", "x 1"]
    dispatcher.read_line(removal("a"), time + 2s)
  }

  dispatcher.post("b", 1, 4s)
  expect dispatcher.sent(4s) == (0, ["b 1", "x 1"])
  dispatcher.note_exit(1, at(4s))
  expect dispatcher.verdicts() == []
}

test "owed rechecks wait for every new listing's answer, and then go to all the idle checkers" {
  var dispatcher = timed([100ms, 200ms])
  dispatcher.owe(["s", "t", "u", "v", "w", "x", "y", "z"])
  dispatcher.post("a", 1, 0s)
  dispatcher.close_input(at(0s))
  expect dispatcher.sent(0s) == (0, ["a 1", "s 1", "t 1", "u 1"]) and dispatcher.sent(0s) is none
  dispatcher.allow(0, ["a"], 100ms)
  expect dispatcher.sent(100ms) == (1, ["v 1", "w 1", "x 1", "y 1"])
  dispatcher.allow(0, ["s", "t", "u"], 100ms)
  expect dispatcher.sent(100ms) == (0, ["z 1"])
}

test "owed rechecks wait out the pause after a late verdict" {
  var dispatcher = timed([100ms])
  dispatcher.owe(["x"])
  dispatcher.post("a", 1, 0s)
  dispatcher.close_input(at(0s))
  expect dispatcher.sent(2s) == (0, ["a 1"])
  dispatcher.allow(0, ["a"], 3s)
  expect dispatcher.next_step(at(3s)) == :sleep(at(63s)) and not dispatcher.is_finished()
  expect dispatcher.sent(63s) == (0, ["x 1"])
}

test "a batch of owed rechecks is cut to suit the timeout" {
  var dispatcher = timed([400ms])
  dispatcher.policy.timeout = 1s
  dispatcher.owe(["x", "y", "z"])
  dispatcher.close_input(at(0s))
  expect dispatcher.sent(0s) == (0, ["x 1", "y 1"])
}

test "a recheck that's passed over after the input's end is owed only if it was before" {
  is_due = each(true, false)
  var dispatcher = timed([100ms])
  dispatcher.owe([])
  dispatcher.recheck_after = if is_due { 1s } else { 1.001s }
  dispatcher.read_line(line_for("large", 1, padding(150)), -3s)
  expect dispatcher.sent(-1.1s) == (0, ["large 1"])
  dispatcher.allow(0, ["large"], -1s)

  dispatcher.post("a", 1, 0s)
  dispatcher.close_input(at(0s))
  expect dispatcher.sent(1s) == (0, ["a 1"])
  dispatcher.allow(0, ["a"], 1s)
  expect dispatcher.is_finished() == not is_due
  if is_due { expect dispatcher.sent(1s) == (0, ["large 1"]) }
}

test "a recheck that's out when the input ends is owed, and goes again before the rest" {
  var dispatcher = timed([100ms])
  dispatcher.owe(["v", "w", "x", "y", "z"])
  dispatcher.post("a", 1, 0s)
  expect dispatcher.sent(0s) == (0, ["a 1", "v 1", "w 1", "x 1"])
  dispatcher.allow(0, ["a", "v"], 10ms)
  dispatcher.post("b", 1, 10ms)
  dispatcher.close_input(at(10ms))
  dispatcher.note_exit(0, at(20ms))
  expect dispatcher.next_step(at(70ms)) == :start(0)
  dispatcher.hear(0, "ready", at(70ms))

  batches: List<List<Str>> = [["b"], ["w"], ["x"], ["y", "z"]]
  for ids in batches {
    expect dispatcher.sent(70ms) == (0, ids.map(id => "{id} 1"))
    dispatcher.allow(0, ids, 70ms)
  }

  expect dispatcher.is_finished()
}

test "a failed recheck waits for a sound checker, but only while one is running" {
  var dispatcher = timed([200ms, 100ms])
  dispatcher.owe(["q", "r", "s", "t", "u", "v", "w", "x", "y", "z"])
  dispatcher.close_input(at(0s))
  expect dispatcher.sent(0s)?.0 == 1
  expect dispatcher.crash_on_batch(0s) == ["u 1", "v 1", "w 1", "x 1"]
  expect dispatcher.crash_on_batch(2s) == ["y 1"] and dispatcher.crash_on_batch(4s) == ["z 1"]
  expect dispatcher.next_step(at(6s)) == :sleep(at(30s))
  dispatcher.note_exit(1, at(6s))
  expect dispatcher.sent(6s) == (0, ["q 1"])
}

test "owed rechecks go again longest due first, whichever checker failed first" {
  var dispatcher = timed([100ms, 200ms, 300ms])
  dispatcher.owe(["u", "v", "w", "x", "y", "z"])
  dispatcher.close_input(at(0s))
  expect dispatcher.sent(0s)?.0 == 0 and dispatcher.sent(0s)?.0 == 1
  for index in each([0, 1], [1, 0]) { dispatcher.note_exit(index, at(0s)) }
  for id in ["u", "v", "w", "x", "y", "z"] {
    expect dispatcher.sent(0s) == (2, ["{id} 1"])
    dispatcher.allow(2, [id], 0s)
  }
}

test "a failed recheck only joins new listings if it wasn't owed when it failed" {
  was_owed = each(false, true)
  var dispatcher = timed([100ms])
  dispatcher.owe(["x"])
  dispatcher.post("a", 1, 0s)
  expect dispatcher.sent(1.5s) == (0, ["a 1", "x 1"])
  dispatcher.allow(0, ["a"], 1.5s)
  dispatcher.post("b", 1, 1.5s)
  dispatcher.recheck_after = 100ms
  if was_owed { dispatcher.close_input(at(1.5s)) }
  dispatcher.note_exit(0, at(1.5s))
  expect dispatcher.next_step(at(2s)) == :start(0)
  dispatcher.hear(0, "ready", at(2s))

  // Either way, it's due and owed by now.
  dispatcher.close_input(at(2s))
  expect dispatcher.sent(2s)?.1.join(", ") == if was_owed { "b 1" } else { "b 1, x 1" }
}
