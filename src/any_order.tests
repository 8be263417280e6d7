// Puts the dispatcher through events in any order, beside a plain model of what sellers are owed.
import random
import ./batch { Limits }
import ./dispatcher { Dispatcher, Settings }
import ./helpers { at, line_for }
import ./plan { Policy }

const deadline = 1s
const limits = Limits { max_items: 4, max_bytes: 200 }

data Posted { id: Text, revision: Int, line: Text }

// `is_sent` is true while a checker has the revision that the seller is waiting on.
data Wait { deadline: Duration, is_sent: Bool = false }

type World {
  dispatcher: Dispatcher,
  now: Duration = 0s,
  latest: Map<Text, Posted> = Map(),
  waits: Map<Text, Wait> = Map(),
  in_hand: List<List<Posted>> = [[], []],  // What each checker has yet to answer about.
  missed: Int = 0,
  on_time: Int = 0,
  lines_made: Int = 0,
}

// Each line is different, so that a verdict on one can't pass for a verdict on another.
fn World.make(edit self, id: Str, revision: Int, padding: Size, event: Str) -> Posted {
  @lines_made += 1
  rest = ",\"event\":\"{event}\",\"text\":\"{@lines_made}{"x".repeat(padding)}\""
  Posted { id, revision, line: line_for(id, revision, rest) }
}

fn World.post(edit self, posted: Posted, is_older: Bool) {
  @dispatcher.receive(posted.line, at(@now)) catch _ {}
  is_known = @latest.has(posted.id)
  if @latest.get(posted.id) is some(known) and known.revision >= posted.revision { return }
  @latest[posted.id] = posted
  if is_older and not is_known { return }
  if @waits.get(posted.id)?.is_sent == true { @drop_wait(posted.id) }
  if not @waits.has(posted.id) { @waits[posted.id] = Wait { deadline: @now + deadline } }
}

fn World.remove(edit self, posted: Posted) {
  @dispatcher.receive(posted.line, at(@now)) catch e { panic("{e.why}") }
  if @latest.get(posted.id) is some(known) and known.revision <= posted.revision {
    _ = @latest.swap_remove(posted.id)
    @drop_wait(posted.id)
  }
}

fn World.drop_wait(edit self, id: Str) {
  if @waits.swap_remove(id) is some(wait) and wait.deadline < @now { @missed += 1 }
}

// The checker gives the line that it saw as its reason.
fn World.answer(edit self, checker: Size, position: Size) {
  seen = @in_hand[checker].remove(position)
  rest = ",\"verdict\":\"prohibited\",\"reason\":\"{seen.line.replace("\"", "'")}\""
  @dispatcher.hear(checker, line_for(seen.id, seen.revision, rest), at(@now)) catch e {
    panic("{e.why}")
  }
}

fn World.crash(edit self, checker: Size) {
  @dispatcher.note_exit(checker, at(@now))
  for lost in replace(edit @in_hand[checker], []) {
    if @latest.get(lost.id) == lost and edit @waits.get(lost.id) is some(wait) {
      wait.is_sent = false
    }
  }
}

// Does all that the dispatcher asks for, and checks it.
fn World.catch_up(edit self) {
  loop {
    @check_reports()
    match @dispatcher.next_step(at(@now)) {
      :send(checker, batch) => @check_batch(checker, batch.encode())
      :start(checker) => @dispatcher.hear(checker, "ready", at(@now)) catch e { panic("{e.why}") }
      :time_out(checker) => @crash(checker)
      :sleep(until) => {
        if until is some(time) { expect time > at(@now) }
        return
      }
    }
  }
}

fn World.check_batch(edit self, checker: Size, text: Str) {
  lines = text.trim_end().lines()
  expect text.size <= 200 and 1 <= lines.size <= 4 and @in_hand[checker].is_empty()

  var has_new = false, has_recheck = false
  for line in lines {
    posted = @latest.values().first_where(one => one.line == line) else panic("it's not the latest")
    expect not @in_hand.any(held => held.has(posted))
    @in_hand[checker].push(posted)
    if edit @waits.get(posted.id) is some(wait) {
      wait.is_sent = true
      has_new = true
    } else {
      has_recheck = true
    }
  }

  expect has_new
  if has_recheck { expect @waits.all((_, wait) => wait.is_sent) }
}

fn World.check_reports(edit self) {
  for report in @dispatcher.take_reports() {
    latest = @latest.get(report.id) else panic("it was removed")
    expect report.revision == latest.revision and report.verdict != :allowed
    if report.verdict == :prohibited { expect report.reason == latest.line.replace("\"", "'") }

    wait = @waits.swap_remove(report.id) else {
      expect report.recheck == true
      continue
    }

    expect report.recheck is none and (report.late_ms is not none) == (@now > wait.deadline)
    if @now > wait.deadline or report.verdict == :unchecked { @missed += 1 } else { @on_time += 1 }
  }
}

fn World.act(edit self, edit rng: random.Rng) {
  id = "item{rng.below(8)}"
  revision = (@latest.get(id)?.revision else 0) + [-1, 0, 1, 1, 1][rng.below(5)]
  padding = [0, 0, 0, 0, 20, 80, 140][rng.below(7)]
  checker = rng.below(2)
  held = @in_hand[checker].size
  match rng.below(20) {
    0..=3 => @post(@make(id, revision, padding, "posted"), false)
    4 => @post(@make(id, revision, padding, "older"), true)
    5 => @remove(@make(id, revision, 0, "removed"))
    6 => @crash(checker)
    7..=10 => @now += [1ms, 20ms, 20ms, 100ms, 700ms][rng.below(5)]
    else => if held > 0 { @answer(checker, rng.below(held)) }
  }
}

test "whatever happens, each seller gets one answer, about the latest revision" (seed: u32) {
  settings = Settings { policy: Policy { limits, deadline }, timeout: 2s, recheck_after: 200ms }
  var world = World { dispatcher: Dispatcher.new(settings, 2) }, rng = random.new(seed)
  for _ in 0..400 {
    world.act(edit rng)
    world.catch_up()
  }

  // The input ends, and the checkers behave from then on.
  world.dispatcher.close_input()
  while not world.dispatcher.is_finished() {
    expect world.now < 1h
    world.now += 100ms
    for checker in 0..2 {
      while not world.in_hand[checker].is_empty() { world.answer(checker, 0) }
    }

    world.catch_up()
  }

  summary = world.dispatcher.summary
  expect world.waits.is_empty()
  expect summary.missed() == world.missed and summary.on_time == world.on_time
}
