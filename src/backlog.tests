// Puts a backlog through checkers of any speed, to see which batches they're sent, and which of
// those get them killed.
import ./batch { Limits }
import ./dispatcher { Dispatcher, Settings }
import ./helpers { allowed, at, line_for }
import ./plan { Policy }

const timeout = 1s
const full = 64

// The checker's first batch has `first` listings, and from then on the queue is never short.
data Backlog { first: Int, batches: Size, deadline: Duration = 1h }

data Sent { size: Int, took: Duration }

fn Sent.is_killed(self) -> Bool { @took >= timeout }

// `time_for` is given a batch's number, from 0, and its size.
fn run(backlog: Backlog, time_for: fn(Int, Int) -> Duration) -> List<Sent> {
  limits = Limits { max_items: full, max_bytes: 1 << 20 }
  policy = Policy { limits, deadline: max(backlog.deadline, 0s), timeout }
  var dispatcher = Dispatcher.new(Settings { policy, recheck_after: 24h }, 1)
  var now = at(0s), sent = List<Sent>(), posted = 0, answered = 0
  while sent.size < backlog.batches {
    while posted - answered < if sent.is_empty() { backlog.first } else { 2 * full } {
      posted += 1
      dispatcher.receive(line_for("item{posted}", 1), now)
    }

    match dispatcher.next_step(now) {
      :start(_) => dispatcher.hear(0, "ready", now)
      :time_out(_) => dispatcher.note_exit(0, now)
      :sleep(until) => now = until else panic("there's a backlog")
      :send(_, batch) => {
        one = Sent { size: batch.listings.size, took: time_for(sent.size, batch.listings.size) }
        sent.push(one)
        if one.is_killed() { continue }
        now += one.took
        for listing in batch.listings { dispatcher.hear(0, allowed(listing.id, 1), now) }
        answered += one.size
      }
    }
  }

  expect dispatcher.summary.unchecked == 0
  sent
}

// The batches that were sent once the checker had finished one.
fn once_timed(sent: [Sent]) -> List<Sent> {
  first = sent.find_where(one => not one.is_killed()) else panic("it finishes a batch")
  copy sent[first + 1..]
}

type First = Int where 1 <= it <= full
type Fixed = Int where 1 <= it <= 490
type PerItem = Int where 0 <= it <= 490

test "a steady checker is killed once at most, and gets the most that fit in nine tenths" (
  first: First,
  fixed_ms: Fixed,
  per_item_ms: PerItem,
) {
  sent = run(Backlog { first, batches: 30 }, (_, size) => 1ms * (fixed_ms + per_item_ms * size))
  timed = once_timed(sent)
  most = if per_item_ms == 0 { full } else { ((900 - fixed_ms) / per_item_ms).clamp(1, full) }
  expect timed.count(one => one.is_killed()) <= 1
  expect sent.last()?.size == most

  // It only takes longer over one listing, or in trying one more than it has finished before.
  var largest = sent[sent.size - timed.size - 1].size
  for one in timed {
    expect one.took <= 900ms or one.size == 1 or one.size == largest + 1
    if not one.is_killed() { largest = max(largest, one.size) }
  }
}

type Quick = Int where 1 <= it <= 200
type Stall = Int where 800 <= it <= 999
type Turn = Int where 0 <= it <= 6
type Deadline = Int where 1 <= it <= 5000

test "a quick checker that stalls once is back to full batches within five" (
  first: First,
  quick_ms: Quick,
  stall_ms: Stall,
  turn: Turn,
  deadline_ms: Deadline,
) {
  backlog = Backlog { first, batches: turn + 12, deadline: 1ms * deadline_ms }
  sent = run(backlog, (number, _) => 1ms * if number == turn { stall_ms } else { quick_ms })
  expect sent[turn + 5..].all(one => one.size == full)
}

test "a checker that slows down for good isn't killed again once it has finished a batch" (
  per_item_ms: Quick,
  turn: Turn,
) {
  sent = run(Backlog { first: full, batches: 30 }, (number, size) => {
    if number <= turn { 50ms } else { 50ms + 1ms * per_item_ms * size }
  })

  // What it was killed over goes again in halves, which may be too large as well.
  recovered = sent.find_where(one => one.took > 50ms and not one.is_killed()) else sent.size
  expect not sent[recovered..].any(one => one.is_killed())
}
