// Puts a backlog through checkers of any speed, to see which batches they're sent, and which of
// those get them killed.
import ./batch { Limits }
import ./cost { Span }
import ./dispatcher { Dispatcher, Settings }
import ./helpers { allowed, at, line_for }
import ./plan { Policy }

const timeout = 1s
const full = 64

// The checker's first batch has `first` listings, and from then on the queue is never short.
data Backlog { first: Int, batches: Size, deadline: Span = 1h }

data Sent { size: Int, took: Duration }

fn Sent.is_killed(self) -> Bool { @took >= timeout }

// `time_for` is given a batch's number, from 0, and its size.
fn run(backlog: Backlog, time_for: fn(Int, Int) -> Duration) -> List<Sent> {
  limits = Limits { max_items: full, max_bytes: 1 << 20 }
  policy = Policy { limits, deadline: backlog.deadline, timeout }
  var dispatcher = Dispatcher.new(Settings { policy, recheck_after: 24h }, 1)
  var now = at(0s), sent = List<Sent>(), posted = 0, answered = 0
  while sent.size < backlog.batches {
    while posted - answered < if sent.is_empty() { backlog.first } else { 2 * full } {
      posted += 1
      dispatcher.receive(line_for("item{posted}", 1), now)
    }

    match dispatcher.next_step(now) {
      :start(_) => dispatcher.hear(0, "ready", now)
      :time_out(_) => dispatcher.note_exit(0, now)
      :sleep(until) => now = until else panic("there's a backlog")
      :send(_, batch) => {
        one = Sent { size: batch.listings.size, took: time_for(sent.size, batch.listings.size) }
        sent.push(one)
        if one.is_killed() { continue }
        now += one.took
        for listing in batch.listings { dispatcher.hear(0, allowed(listing.id, 1), now) }
        answered += one.size
      }
    }
  }

  expect dispatcher.summary.unchecked == 0
  sent
}

// The batches that were sent once the checker had finished one.
fn once_timed(sent: [Sent]) -> List<Sent> {
  first = sent.find_where(one => not one.is_killed()) else panic("it finishes a batch")
  copy sent[first + 1..]
}

type First = Int where 1 <= it <= full
type Fixed = Int where 1 <= it <= 490
type PerItem = Int where 0 <= it <= 490

test "a steady checker is killed once at most, and gets the most that fit in nine tenths" (
  first: First,
  fixed_ms: Fixed,
  per_item_ms: PerItem,
) {
  sent = run(Backlog { first, batches: 60 }, (_, size) => 1ms * (fixed_ms + per_item_ms * size))
  timed = once_timed(sent)
  most = if per_item_ms == 0 { full } else { ((900 - fixed_ms) / per_item_ms).clamp(1, full) }
  expect sent[26..30].count(one => one.size == most) >= 3

  // A kill before it was timed is lesson enough. But a checker that can't manage a pair is never
  // measured on two sizes, so that's tried again after 32 batches.
  kills = if sent[0].is_killed() { 0 } else { 1 }
  is_pair_fatal = fixed_ms + 2 * per_item_ms >= 1000
  expect timed[..31].count(one => one.is_killed()) <= kills
  expect timed.count(one => one.is_killed()) <= kills + if is_pair_fatal { 1 } else { 0 }

  // It only takes longer over one listing, or in trying one more than it has lately finished.
  for number, one in sent {
    finished = sent[..number].filter(earlier => not earlier.is_killed()).map(done => done.size)
    largest = finished.last_items(32).max() else continue
    expect one.took <= 900ms or one.size == 1 or one.size == largest + 1
  }
}

type Quick = Int where 1 <= it <= 200
type Stall = Int where 800 <= it <= 999
type Turn = Int where 0 <= it <= 6
type Deadline = Int where 1 <= it <= 5000

// Whether batches are full from the fifth after a stall, which is in the batch numbered `turn`.
fn recovers(first: First, quick: Duration, stall: Duration, turn: Turn, deadline: Span) -> Bool {
  backlog = Backlog { first, batches: turn + 12, deadline }
  sent = run(backlog, (number, _) => if number == turn { stall } else { quick })
  sent[turn + 5..].all(one => one.size == full)
}

test "a quick checker that stalls once is back to full batches within five" (
  first: First,
  quick_ms: Quick,
  stall_ms: Stall,
  turn: Turn,
  deadline_ms: Deadline,
) {
  expect recovers(first, 1ms * quick_ms, 1ms * stall_ms, turn, 1ms * deadline_ms)
}

// In these, the stall makes it look as if smaller batches would get more listings out on time.
expect recovers(5, 1ms, 901ms, 0, 543ms)
expect recovers(12, 154ms, 923ms, 0, 4714ms)

test "a checker that slows down for good isn't killed again once it has finished a batch" (
  per_item_ms: Quick,
  turn: Turn,
) {
  sent = run(Backlog { first: full, batches: 30 }, (number, size) => {
    if number <= turn { 50ms } else { 50ms + 1ms * per_item_ms * size }
  })

  // What it was killed over goes again in halves, which may be too large as well.
  recovered = sent.find_where(one => one.took > 50ms and not one.is_killed()) else sent.size
  expect not sent[recovered..].any(one => one.is_killed())
}
