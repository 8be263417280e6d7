// What the dispatcher knows about one checker: what it's doing, and how fast it has been.
import ./batch { Batch, Positive }
import ./cost { Cost, Learner, Sample }
import ./pace { Pace }
import ./wire { Answer, BadLine, Listing }

// The pause before a restart doubles with each failure in a row, between these two.
const shortest_pause = 50ms
const longest_pause = 2s

// A checker that ends before it's ready, or this soon after and with no batch, made a false start.
const settling_time = 1s
const max_false_starts = 5

// `rechecks` has the ids of the batch's rechecks, answered or not.
type Job {
  sent: MonotonicTime,
  size: Positive,
  rechecks: List<Text>,
  unanswered: Map<Text, Listing>,
  is_timed_afresh: Bool = false,
}
  claim every id, listing in @unanswered { listing.id == id }

// A checker is `starting` until it says that it's ready, so that the time it takes to load isn't
// mistaken for the cost of a batch.
type State =
  | down(until: MonotonicTime)
  | starting(since: MonotonicTime)
  | idle(since: MonotonicTime)
  | busy(Job)
  | stopping

// `pause` is 0s unless the checker has failed since it last finished a batch. Its first start of
// the run lasts until it's ready, exits or is killed.
pub type Checker {
  state: State = :down(MonotonicTime.distant_past()),
  learner: Learner = Learner.new(),
  pub readonly pace: Pace = Pace.new(),
  pause: Duration = 0s,
  false_starts: Int = 0,
  pub readonly is_on_first_start: Bool = true,
}
  claim if @is_on_first_start { @state is :down(_) | :starting(_) }
  // A restart isn't a first start, and a first start doesn't end while the checker is loading.
  claim every method {
    @is_on_first_start == (old @is_on_first_start and @state is :down(_) | :starting(_))
  }
  // It remembers which rechecks a batch held for as long as it has that batch.
  claim every method except [begin] {
    if @is_busy() { @rechecks() == (old self).rechecks() }
  }

// An answer, and the listing that was sent.
pub data Checked { listing: Listing, answer: Answer }

pub fn Checker.new() -> Checker {
  claim result.is_on_first_start

  Checker {}
}

pub fn Checker.cost(self) -> Cost? { @learner.cost }
pub fn Checker.is_down(self) -> Bool { @state is :down(_) }
pub fn Checker.is_idle(self) -> Bool { @state is :idle(_) }
pub fn Checker.is_busy(self) -> Bool { @state is :busy(_) }
pub spec fn Checker.is_stopping(self) -> Bool { @state is :stopping }

pub fn Checker.idle_since(self) -> MonotonicTime? {
  if @state is :idle(since) { since } else { none }
}

// When it was sent the batch that it has.
pub spec fn Checker.busy_since(self) -> MonotonicTime? {
  if @state is :busy(job) { job.sent } else { none }
}

// Whether it's running, and hasn't failed since it last finished a batch.
pub fn Checker.is_sound(self) -> Bool { @pause == 0s and (@is_idle() or @is_busy()) }

// The listing with this id that it was sent, and hasn't answered about.
pub fn Checker.unanswered_listing(self, id: Str) -> read Listing? {
  :busy(job) = @state else return none
  job.unanswered.get(id)
}

// All the listings that it was sent, and hasn't answered about.
pub fn Checker.unanswered(self) -> List<Listing> {
  claim every id: Text {
    if @unanswered_listing(id) is some(listing) { result.has(listing) and listing.id == id }
  }

  if @state is :busy(job) { job.unanswered.values() } else { [] }
}

// Whether it has yet to answer about a listing whose id passes this test.
pub fn Checker.has_unanswered(self, is_wanted: fn(Str) -> Bool) -> Bool {
  @state is :busy(job) and job.unanswered.any((id, _) => is_wanted(id))
}

pub spec fn Checker.rechecks(self) -> [Text] {
  if @state is :busy(job) { job.rechecks } else { [] }
}

// Whether its batch held a recheck of any other listing.
pub fn Checker.has_recheck_besides(self, id: Str) -> Bool {
  @state is :busy(job) and job.rechecks.any(other => other != id)
}

pub fn Checker.is_hopeless(self) -> Bool { @false_starts >= max_false_starts and not @is_idle() }

// When it has to be started, if it's down, or else stopped for taking too long.
pub fn Checker.alarm(self, timeout: Duration) -> MonotonicTime? {
  match @state {
    :down(until) => until
    :starting(since) => since + timeout
    :busy(job) => job.sent + timeout
    :idle(_) | :stopping => none
  }
}

pub fn Checker.start(edit self, now: MonotonicTime) {
  require @is_down()

  @state = :starting(now)
}

// Notes a failure. Nothing that it says from now on is believed.
pub fn Checker.stop(edit self, now: MonotonicTime) {
  claim not @is_busy()

  match @state {
    :down(_) | :stopping => return
    :starting(_) => @false_starts += 1
    :idle(since) if now - since < settling_time => @false_starts += 1
    :idle(_) => {
      @false_starts = 0
      @pause = 0s
    }
    :busy(_) => {}
  }

  @pause = (@pause * 2).clamp(shortest_pause, longest_pause)
  @state = :stopping
  @is_on_first_start = false
}

// It has taken too long, and is about to be stopped for that.
pub fn Checker.note_timeout(edit self) {
  if @state is :busy(job) { @pace.record_kill(job.size) }
}

// Its process has gone, after `stop`.
pub fn Checker.end(edit self, now: MonotonicTime) {
  require not @is_busy()

  @state = :down(now + @pause)
}

// When its batch should be done, if it has one and there's an estimate.
pub fn Checker.free_at(self) -> MonotonicTime? {
  :busy(job) = @state else return none
  job.sent + (try @cost()).estimate(job.size)
}

// Whether it's expected to get one listing out by this deadline, after any batch that it has.
pub fn Checker.could_meet(self, deadline: MonotonicTime, now: MonotonicTime) -> Bool {
  cost = @cost() else return false
  (@is_idle() or @is_busy()) and max(now, @free_at() else now) + cost.estimate(1) <= deadline
}

// The batch ends with `recheck_count` rechecks. If it `is_timed_afresh`, and is finished, the cost
// will go by this batch alone. The pace won't.
pub fn Checker.begin(
  edit self,
  batch: Batch,
  recheck_count: Size,
  now: MonotonicTime,
  is_timed_afresh: Bool = false,
) {
  require @is_idle() and batch.listings.size > 0
  claim every id: Text {
    if @unanswered_listing(id) is some(listing) { batch.listings.has(listing) }
  }

  claim every listing in batch.listings { @unanswered_listing(listing.id) is not none }
  claim @busy_since() == now
  claim every at, listing in batch.listings {
    at < batch.listings.size - recheck_count or @rechecks().has(listing.id)
  }

  unanswered = Map.of(batch.listings, listing => (listing.id, listing))
  rechecks = batch.listings.last_items(recheck_count).map(listing => copy listing.id)
  @state =
    :busy(Job { sent: now, size: batch.listings.size, rechecks, unanswered, is_timed_afresh })
  @false_starts = 0
}

// Takes a line that the checker wrote. Fails if it's anything but what the checker was asked for.
pub fn Checker.hear(edit self, line: [u8], now: MonotonicTime) -> Checked? {
  // An answer is only taken about the very revision that was sent, and only once.
  claim if succeeds and result is some(Checked { listing, answer }) {
    (old self).unanswered_listing(answer.id) == listing
      and @unanswered_listing(answer.id) is none
      and listing.id == answer.id
      and listing.revision == answer.revision
      and answer == wire.parse_answer(line)
  }

  // An answer about an unanswered revision is always taken.
  claim if not line.trim().is_empty()
      and wire.parse_answer(line) returns answer
      and (old self).unanswered_listing(answer.id)?.revision == answer.revision {
    succeeds and result is not none
  }

  // All the rest are still unanswered.
  claim every id: Text {
    (succeeds and result?.answer.id == id)
      or @unanswered_listing(id) == (old self).unanswered_listing(id)
  }

  if line.trim().is_empty() { return none }
  match @state {
    :starting(_) => {
      if line.trim() != "ready".bytes { fail BadLine { why: `its first line has to be "ready"` } }
      @state = :idle(now)
      @is_on_first_start = false
      none
    }
    :idle(_) | :busy(_) => @accept(wire.parse_answer(line), now)
    :down(_) | :stopping => none
  }
}

fn Checker.accept(edit self, answer: Answer, now: MonotonicTime) -> Checked {
  if edit @state is :busy(job) and job.take_answered(answer) is some(listing) {
    if job.unanswered.is_empty() {
      sample = Sample { items: job.size, took: now - job.sent }
      if job.is_timed_afresh { @learner = Learner.new() }
      @learner.record(sample)
      @pace.record(sample)
      @state = :idle(now)
      @pause = 0s
    }

    return Checked { listing, answer }
  }

  fail BadLine { why: "it answered about a revision that it wasn't asked about" }
}

fn Job.take_answered(edit self, answer: Answer) -> Listing? {
  if @unanswered.get(answer.id)?.revision != answer.revision { return none }
  @unanswered.swap_remove(answer.id)
}
