// Puts the dispatcher through events in any order, beside a plain model of what it has to do.
// A function whose name begins with `check` never changes the model.
import random
import ./batch { Limits }
import ./cost { Learner, Sample }
import ./dispatcher { Dispatcher, Settings }
import ./helpers { at, line_for }
import ./pace { Pace }
import ./plan { Policy }

const deadline = 1s
const timeout = 2s
const recheck_after = 200ms
const limits = Limits { max_items: 4, max_bytes: 200 }

// These are from README.md, and mustn't be taken from the code that they check.
const max_strikes = 3
const recovery_time = deadline * 5
const recheck_pause = deadline * 30

// A nameless listing's `seller` is its id. Without --share-by, every listing has the same.
data Posted { id: Text, revision: Int, line: Text, seller: Text }

// A batch of one listing has its line end, and then an empty line.
fn Posted.is_too_large(self) -> Bool { @line.size + 2 > limits.max_bytes }

const names = ["7", "ann", "shop"]

// `is_sent` is true while a checker has the revision that the seller is waiting on. Once a checker
// has failed with that revision, it's a retry, whose batch may have at most `retry_size` listings.
// It gets a strike if it was the only one left, unless a checker is on its first start.
// `read_as` numbers the line that began the wait, and `turn` the turn that it has had.
data Wait {
  deadline: Duration,
  bytes: Size,
  seller: Text,
  read_as: Int,
  turn: Int? = none,
  is_sent: Bool = false,
  retry_size: Int? = none,
  strikes: Int = 0,
}

fn Wait.is_retry(self) -> Bool { @retry_size is not none }

// A listing's next recheck falls due between these times, which only differ if it was put off.
data Recheck {
  earliest: Duration,
  latest: Duration,
  has_failed: Bool = false,
  goes_alone: Bool = false,      // A checker has failed on it while it was owed.
  shared_failure: Bool = false,  // The last batch that failed on it held another recheck.
  strikes: Int = 0,
}

fn due_at(time: Duration) -> Recheck { Recheck { earliest: time, latest: time } }

// A checker, as it looks from outside. The world times its batches itself.
type Worker {
  is_on_first_start: Bool = true,
  is_slow_to_load: Bool = false,
  is_faulty: Bool = false,    // It crashes whenever it's about to answer.
  least_time: Duration = 0s,  // It answers no sooner than this after it's sent a batch.
  is_loading: Bool = false,
  is_up: Bool = false,
  has_failed: Bool = false,    // It hasn't finished a batch since.
  in_hand: List<Posted> = [],  // What it has yet to answer about.
  sent: Duration = 0s,         // When it was started, or sent its batch.
  size: Size = 0,
  rechecks: Size = 0,  // How many of its batch were rechecks.
  idle_since: Duration = 0s,
  is_timed_afresh: Bool = false,  // Its estimate will go by its batch alone.
  learner: Learner = Learner.new(),
  pace: Pace = Pace.new(),
}

fn Worker.is_sound(self) -> Bool { @is_up and not @has_failed }
fn Worker.is_idle(self) -> Bool { @is_up and @in_hand.is_empty() }
fn Worker.most_items(self) -> Int { @pace.most_items(limits.max_items, timeout) }
fn Worker.estimate(self, size: Int) -> Duration? { @learner.cost?.estimate(size) }

fn Worker.begin(edit self, size: Size, is_timed_afresh: Bool, now: Duration) {
  @sent = now
  @size = size
  @rechecks = 0
  @is_timed_afresh = is_timed_afresh
}

// When a checker that has been timed is expected to be able to start a batch.
fn Worker.free_at(self, now: Duration) -> Duration {
  if @in_hand.is_empty() { return now }
  max(now, @sent + (@estimate(@size) else panic("it has been timed")))
}

// Whether a checker that has been timed is expected to get each of these out on time, if it begins
// at `start` and takes as many as it may in each batch.
fn Worker.gets_through(self, queue: [Wait], start: Duration) -> Bool {
  if queue.is_empty() { return true }
  var size = min(queue.size, @most_items())
  while queue[..size].sum(wait => wait.bytes) + 1 > limits.max_bytes
      or queue[..size].any(wait => (wait.retry_size else size) < size) {
    size -= 1
  }

  done = start + (@estimate(size) else panic("it has been timed"))
  queue[..size].all(wait => done <= wait.deadline) and @gets_through(queue[size..], done)
}

type World {
  dispatcher: Dispatcher,
  is_sharing: Bool,
  now: Duration = 0s,
  latest: Map<Text, Posted> = Map(),
  waits: Map<Text, Wait> = Map(),
  workers: List<Worker> = [Worker {}, Worker {}],
  no_rechecks_until: Duration = 0s,
  missed: Int = 0,
  on_time: Int = 0,
  superseded: Int = 0,
  lines_made: Int = 0,
  line: List<Text> = [],  // The sellers who are waiting for a turn.
  turns: Int = 0,
  served_since: Map<Text, Set<Text>> = Map(),  // Who's had a turn while each seller has waited.
  misses: Map<Text, Int> = Map(),
  rechecks: Map<Text, Recheck> = Map(),
  owed: Set<Text> = Set(),  // The rechecks that the run has to answer before it ends.
}

// The model doesn't know just when a recheck that was put off is due, so it waits until it's sure.
fn World.end_input(edit self, finish_rechecks: Bool) {
  if finish_rechecks {
    while @rechecks.any((_, one) => one.earliest <= @now < one.latest) { @now += 10ms }
    @owed = Set.of(@rechecks.keys().filter(id => @rechecks[id].latest <= @now))
  }

  @dispatcher.close_input(at(@now))
}

// Whether what a checker has failed on has to wait for another than this one.
fn World.is_barred(self, worker: Worker) -> Bool {
  worker.has_failed and @workers.any(one => one.is_sound())
}

// The owed rechecks that no checker has.
fn World.owed_unsent(self) -> List<Text> {
  @owed.keys().filter(id => not @workers.any(one => one.in_hand.has(@latest[id])))
}

fn World.unsent(self, seller: Str) -> List<Text> {
  @waits.keys().filter(id => @waits[id].turn is none and @waits[id].seller == seller)
}

// The new listings that no checker has, in the order that they'd go.
fn World.queue(self) -> List<Wait> {
  var queue = @waits.values().filter(wait => not wait.is_sent and wait.turn is not none)
  queue.sort_by(wait => wait.turn else 0)
  for round in 0..@waits.size {
    for seller in @line {
      own = @unsent(seller).map(id => copy @waits[id]).sorted_by(one => (one.deadline, one.read_as))
      if own.get(round) is some(wait) { queue.push(wait) }
    }
  }

  queue
}

// A seller joins the line when they have a listing waiting, and leaves when they have none.
fn World.update_line(edit self) {
  @line = @line.filter(seller => not @unsent(seller).is_empty())
  for _, wait in @waits {
    if wait.turn is none { @line.push_unique(wait.seller) }
  }

  @served_since.retain((seller, _) => @line.has(seller))
}

// The other sellers who have a listing waiting for its turn.
fn World.rivals(self, seller: Str) -> List<Text> {
  waits = @waits.values().filter(wait => wait.turn is none and wait.seller != seller)
  waits.map(wait => copy wait.seller)
}

fn World.check_turn(self, id: Str) {
  seller = @line[0]
  expect @unsent(seller).min_by(one => (@waits[one].deadline, @waits[one].read_as)) == id

  // Whatever the line says, nobody gets two turns while another seller waits for one.
  expect not @rivals(seller).any(other => @served_since.get(other)?.has(seller) == true)
}

fn World.take_turn(edit self, id: Str) {
  seller = @line.remove(0)
  _ = @served_since.swap_remove(seller)
  for other in @rivals(seller) { @served_since.get_or_insert(other, Set()).add(seller) }
  @turns += 1
  @waits[id].turn = @turns
  @update_line()
}

fn World.miss(edit self, wait: Wait) {
  @missed += 1
  @misses.increment(wait.seller)
}

// The summary so far counts the sellers who are overdue and still waiting.
fn World.check_summary(self) {
  overdue = @waits.values().filter(wait => wait.deadline < @now)
  summary = @dispatcher.summary_at(at(@now))
  expect summary.missed() == @missed + overdue.size
  for name in names {
    expect (summary.misses_by_name.get(name) else 0)
      == (@misses.get(name) else 0) + overdue.count(wait => wait.seller == name)
  }

  expect summary.misses_by_name.all((name, _) => names.has(name))
}

// Each line is different, so that a verdict on one can't pass for a verdict on another.
fn World.make(edit self, id: Str, revision: Int, padding: Size, event: Str, by: Str) -> Posted {
  @lines_made += 1
  rest = ",\"event\":\"{event}\",\"text\":\"{@lines_made}{"x".repeat(padding)}\""
  name = by.replace("\"", "")
  seller = if not @is_sharing { "market" } else if names.has(name) { name } else { id }
  member = if @is_sharing { ",\"s\":{by}" } else { "" }
  Posted { id, revision, line: line_for(id, revision, rest + member), seller }
}

fn World.post(edit self, posted: Posted, is_older: Bool) {
  @dispatcher.receive(posted.line, at(@now)) catch _ {}
  is_known = @latest.has(posted.id)
  if @latest.get(posted.id) is some(known) and known.revision >= posted.revision { return }
  @latest[posted.id] = posted
  if is_older and not is_known {
    @rechecks[posted.id] = due_at(@now)
    return
  }

  _ = @rechecks.swap_remove(posted.id)
  if @waits.get(posted.id)?.is_sent == true { @drop_wait(posted.id) }
  Posted { seller, line, .. } = posted
  var wait = Wait { deadline: @now + deadline, bytes: line.size + 1, seller, read_as: @lines_made }
  if @waits.get(posted.id) is some(replaced) {
    wait.deadline = replaced.deadline
    wait.read_as = replaced.read_as
    if replaced.seller == seller { wait.turn = replaced.turn }
  }

  @waits[posted.id] = wait
}

fn World.remove(edit self, posted: Posted) {
  @dispatcher.receive(posted.line, at(@now)) catch e { panic("{e.why}") }
  if @latest.get(posted.id) is some(known) and known.revision <= posted.revision {
    _ = @latest.swap_remove(posted.id)
    _ = @rechecks.swap_remove(posted.id)
    @drop_wait(posted.id)
  }
}

fn World.drop_wait(edit self, id: Str) {
  wait = @waits.swap_remove(id) else return
  if wait.deadline < @now { @miss(wait) } else { @superseded += 1 }
}

// The checker gives the line that it saw as its reason.
fn World.answer(edit self, checker: Size, position: Size) {
  edit worker = @workers[checker]
  seen = worker.in_hand.remove(position)
  if worker.in_hand.is_empty() {
    sample = Sample { items: worker.size, took: @now - worker.sent }
    if worker.is_timed_afresh { worker.learner = Learner.new() }
    worker.learner.record(sample)
    worker.pace.record(sample)
    worker.has_failed = false
    worker.idle_since = @now
  }

  rest = ",\"verdict\":\"prohibited\",\"reason\":\"{seen.line.replace("\"", "'")}\""
  @dispatcher.hear(checker, line_for(seen.id, seen.revision, rest), at(@now)) catch e {
    panic("{e.why}")
  }
}

fn World.finish_loading(edit self, checker: Size) {
  edit worker = @workers[checker]
  if not worker.is_loading { return }
  @dispatcher.hear(checker, "ready", at(@now)) catch e { panic("{e.why}") }
  worker.is_on_first_start = false
  worker.is_loading = false
  worker.is_up = true
  worker.idle_since = @now
}

fn World.crash(edit self, checker: Size) {
  @dispatcher.note_exit(checker, at(@now))
  edit worker = @workers[checker]
  if worker.is_up or worker.is_loading {
    worker.has_failed = true
    worker.is_on_first_start = false
  }

  worker.is_loading = false
  worker.is_up = false
  suspects = replace(edit worker.in_hand, [])
  for lost in suspects {
    if @latest.get(lost.id) == lost and edit @waits.get(lost.id) is some(wait) {
      wait.is_sent = false
      wait.retry_size = suspects.size.ceil_div(2)
      if suspects.size == 1 and not @workers.any(one => one.is_on_first_start) { wait.strikes += 1 }
    }

    if @latest.get(lost.id) == lost and edit @rechecks.get(lost.id) is some(recheck) {
      if not @workers.any(one => one.is_on_first_start) { recheck.strikes += 1 }
      recheck.has_failed = true
      recheck.shared_failure = @workers[checker].rechecks > 1
      if @owed.has(lost.id) {
        recheck.goes_alone = true
      } else {
        recheck.earliest = @now
        recheck.latest = @now + recheck_after
      }
    }
  }
}

// Does all that the dispatcher asks for, and checks it.
fn World.catch_up(edit self) {
  loop {
    @follow_reports()
    @update_line()
    match @dispatcher.next_step(at(@now)) {
      :send(checker, batch) => @follow_batch(checker, batch.encode())
      :start(checker) => {
        @workers[checker].is_loading = true
        @workers[checker].sent = @now
        if not @workers[checker].is_slow_to_load { @finish_loading(checker) }
      }
      :time_out(checker) => {
        expect @now >= @workers[checker].sent + timeout
        edit worker = @workers[checker]
        if not worker.in_hand.is_empty() { worker.pace.record_kill(worker.size) }
        @crash(checker)
      }
      :sleep(until) => return @check_sleep(until)
    }
  }
}

// If a checker is free to take any of the queue, then the sleep ends while some checker could still
// get through all of it on time.
fn World.check_sleep(self, until: MonotonicTime?) {
  wake = if until is some(time) { time - at(0s) } else { forever }
  expect wake > @now
  expect @workers.all(one => one.in_hand.is_empty() or wake <= one.sent + timeout)

  // Once every seller has an answer, only the pause keeps an idle checker from the owed rechecks
  // that it may be given.
  for one in @workers {
    if @waits.is_empty() and one.is_idle() and wake > @no_rechecks_until {
      expect @owed_unsent().all(id => @is_barred(one) and @rechecks[id].has_failed)
    }
  }

  queue = @waits.values().filter(wait => not wait.is_sent)
  earliest = queue.map(wait => wait.deadline).min() else return
  needs_sound = queue.all(wait => wait.is_retry()) and @workers.any(one => one.is_sound())
  if not @workers.any(one => one.is_idle() and (one.is_sound() or not needs_sound)) { return }

  expect @workers.any(one => {
    takes = one.estimate(queue.size) else return false
    is_one_batch = queue.size <= limits.max_items and wake + takes <= earliest
    one.is_up
      and (is_one_batch or not one.in_hand.is_empty())
      and one.gets_through(@queue(), one.free_at(wake))
  })
}

// Checks a batch before it goes, as each listing joins it, and once it's whole.
fn World.follow_batch(edit self, checker: Size, text: Str) {
  listings = text.trim_end().lines().map(line => @latest_with(line))
  is_second_chance = @is_second_chance_due(listings[0])
  check_room(@workers[checker], listings.size, text.size)
  @check_nobody_is_needlessly_late(@workers[checker], listings)
  if is_second_chance { @check_idle_longest(@workers[checker]) }

  @workers[checker].begin(listings.size, is_second_chance, @now)
  for posted in listings {
    @check_may_join(@workers[checker], posted)
    @hand_over(checker, posted)
  }

  @check_whole_batch(@workers[checker], text.size)
}

fn World.latest_with(self, line: Str) -> Posted {
  @latest.values().first_where(one => one.line == line) else panic("it's not the latest")
}

// The deadlines of the new listings among these.
fn World.deadlines(self, listings: [Posted]) -> List<Duration> {
  listings.filter_map(one => @waits.get(one.id)?.deadline)
}

fn World.hand_over(edit self, checker: Size, posted: Posted) {
  @workers[checker].in_hand.push(posted)
  if @waits.has(posted.id) {
    if @waits[posted.id].turn is none { @take_turn(posted.id) }
    @waits[posted.id].is_sent = true
  } else {
    @workers[checker].rechecks += 1
  }
}

fn check_room(worker: Worker, size: Size, bytes: Size) {
  expect bytes <= limits.max_bytes and 1 <= size <= limits.max_items
  expect size <= worker.most_items()
  expect worker.is_idle()
}

// Nobody is sent to be late, while a busy checker could get everyone out on time.
fn World.check_nobody_is_needlessly_late(self, worker: Worker, listings: [Posted]) {
  could_wait = @workers.any(one => {
    not one.in_hand.is_empty()
      and one.estimate(1) is not none
      and one.gets_through(@queue(), one.free_at(@now) + 10us)  // Estimates are rounded.
  })

  if could_wait and worker.estimate(listings.size) is some(takes) {
    expect @deadlines(listings).all(due => @now + takes <= due)
  }
}

// If nobody is expected to be on time for a batch's first listing, no checker stays idle for five
// deadlines while one that has worked since gets the batch.
fn World.is_second_chance_due(self, first: Posted) -> Bool {
  wait = @waits.get(first.id) else return false
  idle = @workers.filter(one => one.is_idle())
  if wait.is_retry() or idle.any(one => one.estimate(1) is none) { return false }
  for one in @workers {
    takes = one.estimate(1) else continue
    if one.is_up and one.free_at(@now) + takes <= wait.deadline { return false }
  }

  idle.any(one => @now - one.idle_since >= recovery_time)
}

fn World.check_idle_longest(self, worker: Worker) {
  expect @workers.all(one => not one.is_idle() or worker.idle_since <= one.idle_since)
}

fn World.check_may_join(self, worker: Worker, posted: Posted) {
  expect not @workers.any(one => one.in_hand.has(posted))
  wait = @waits.get(posted.id) else return @check_recheck_may_join(worker, @rechecks[posted.id])

  // Those that have had their turns go first, in that order, unless they wait for a sound checker.
  expect @waits.all((_, other) => {
    turn = other.turn else return true
    not @could_take(worker, other) or (wait.turn else @turns + 1) <= turn
  })

  if wait.turn is none { @check_turn(posted.id) }
}

fn World.could_take(self, worker: Worker, wait: Wait) -> Bool {
  not wait.is_sent and not (wait.is_retry() and @is_barred(worker))
}

fn World.check_recheck_may_join(self, worker: Worker, recheck: Recheck) {
  expect recheck.earliest <= @now
  if recheck.goes_alone {
    expect worker.size == 1
  } else if not (@is_barred(worker) and @waits.is_empty()) {
    // Those that go alone go first, except that another failed one keeps its place.
    for id in @owed_unsent() {
      other = @rechecks[id]
      if other.goes_alone {
        expect recheck.has_failed and recheck.earliest <= other.latest
      }
    }
  }
}

fn World.check_whole_batch(self, worker: Worker, bytes: Size) {
  if @holds_failed_recheck(worker) { expect worker.rechecks == 1 }
  if worker.rechecks == worker.size {
    @check_recheck_batch(worker, bytes)
  } else {
    @check_new_batch(worker)
  }
}

fn World.check_new_batch(self, worker: Worker) {
  if @is_barred(worker) {
    expect worker.in_hand.any(one => @waits.get(one.id)?.retry_size is none)
  }

  // Unless sellers take turns, nobody jumps an earlier deadline, except past retries that this
  // checker may not be given.
  deadlines = @deadlines(worker.in_hand)
  expect @is_sharing or @waits.all((_, wait) => {
    not @could_take(worker, wait) or deadlines.all(due => due <= wait.deadline)
  })

  if worker.rechecks > 0 {
    expect @now >= @no_rechecks_until
    expect @waits.all((_, wait) => wait.is_sent)
    expect worker.estimate(worker.size) is some(takes) and deadlines.all(due => @now + takes <= due)
  }
}

fn World.holds_failed_recheck(self, worker: Worker) -> Bool {
  worker.in_hand.any(one => @rechecks.get(one.id)?.has_failed == true)
}

fn World.check_recheck_batch(self, worker: Worker, bytes: Size) {
  expect @waits.is_empty() and @now >= @no_rechecks_until
  expect worker.in_hand.all(one => @owed.has(one.id))
  expect worker.is_sound() or not @workers.any(one => one.is_sound() and one.in_hand.is_empty())
  if @is_barred(worker) {
    expect worker.size == 1 and not @holds_failed_recheck(worker)
  }

  // It has a reason to be no larger.
  left = @owed_unsent()
  expect left.is_empty()
    or worker.size == worker.most_items()
    or @is_barred(worker)
    or @holds_failed_recheck(worker)
    or left.any(
      id => @rechecks[id].has_failed or bytes + @latest[id].line.size + 1 > limits.max_bytes
    )
}

// Checks each report, and then ends the wait or the recheck that it answers.
fn World.follow_reports(edit self) {
  for report in @dispatcher.take_reports() {
    latest = @latest.get(report.id) else panic("it was removed")
    expect report.revision == latest.revision and report.verdict != :allowed
    if report.verdict == :prohibited { expect report.reason == latest.line.replace("\"", "'") }

    wait = @waits.swap_remove(report.id) else {
      recheck = @rechecks.swap_remove(report.id) else panic("it was given up on")
      expect report.recheck == true
      expect (report.verdict == :unchecked)
        == (recheck.strikes == max_strikes or latest.is_too_large())
      expect report.verdict != :unchecked or not recheck.shared_failure
      if report.verdict != :unchecked { @rechecks[report.id] = due_at(@now + recheck_after) }
      _ = @owed.swap_remove(report.id)
      continue
    }

    expect report.recheck is none
    expect report.late_ms
      == if @now > wait.deadline { some((@now - wait.deadline).ms()) } else { none }
    expect (report.verdict == :unchecked) == (wait.strikes == max_strikes or latest.is_too_large())
    if report.verdict != :unchecked { @rechecks[report.id] = due_at(@now + recheck_after) }
    if @now > wait.deadline and report.verdict != :unchecked {
      @no_rechecks_until = @now + recheck_pause
    }

    if @now > wait.deadline or report.verdict == :unchecked { @miss(wait) } else { @on_time += 1 }
  }
}

fn World.act(edit self, edit rng: random.Rng) {
  id = "item{rng.below(8)}"
  revision = (@latest.get(id)?.revision else 0) + [-1, 0, 1, 1, 1][rng.below(5)]
  padding = [0, 0, 0, 0, 20, 80, 140][rng.below(7)]
  by = [`"shop"`, `"shop"`, `"shop"`, `"ann"`, `7`, `"7"`, "null", "null"][rng.below(8)]
  checker = rng.below(2)
  held = @workers[checker].in_hand.size
  match rng.below(20) {
    0..=5 if not @dispatcher.is_input_open => {}
    0..=3 => @post(@make(id, revision, padding, "posted", by), false)
    4 => @post(@make(id, revision, padding, "older", by), true)
    5 => @remove(@make(id, revision, 0, "removed", by))
    6 => @crash(checker)
    7 if @waits.is_empty() => @now = max(@now, @no_rechecks_until - 20ms)  // The market is quiet.
    7..=10 => @now += [1ms, 20ms, 20ms, 100ms, 700ms][rng.below(5)]
    else => if held > 0 and @now < @workers[checker].sent + @workers[checker].least_time {
      @now += 20ms
    } else if held > 0 {
      if @workers[checker].is_faulty { @crash(checker) } else { @answer(checker, rng.below(held)) }
    } else if rng.below(20) == 0 {
      @finish_loading(checker)
    }
  }
}

test "whatever happens, each seller gets one answer, about the latest revision" (seed: u32) {
  share_by: Text? = each(none, some("s"))
  finish_rechecks = each(false, true)
  has_slow_checkers = each(false, true)
  policy = Policy { limits, deadline, timeout }
  dispatcher = Dispatcher.new(Settings { policy, recheck_after, share_by, finish_rechecks }, 2)
  var world = World { dispatcher, is_sharing: share_by is not none }, rng = random.new(seed)
  for edit worker in world.workers {
    worker.is_slow_to_load = rng.below(3) == 0
    worker.is_faulty = rng.below(5) == 0
    if has_slow_checkers { worker.least_time = [0s, 100ms, 1.1s, 1.2s][rng.below(4)] }
  }

  for _ in 0..400 {
    world.act(edit rng)
    world.catch_up()
    world.check_summary()
  }

  world.end_input(finish_rechecks)
  for _ in 0..rng.below(300) {
    if world.dispatcher.is_finished() { break }
    world.act(edit rng)
    world.catch_up()
  }

  // The checkers behave from now on.
  while not world.dispatcher.is_finished() {
    expect world.now < 1h
    world.now += 100ms
    for checker in 0..2 {
      world.finish_loading(checker)
      while not world.workers[checker].in_hand.is_empty() { world.answer(checker, 0) }
    }

    world.catch_up()
  }

  summary = world.dispatcher.summary
  expect world.waits.is_empty() and world.owed.is_empty()
  expect summary.missed() == world.missed and summary.on_time == world.on_time
  expect summary.superseded == world.superseded
  world.check_summary()
}
