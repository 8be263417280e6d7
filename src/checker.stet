// What the dispatcher knows about one checker: what it's doing, and how fast it has been.
import ./batch { Batch, Positive }
import ./cost { Cost, Learner, Sample }
import ./wire { Answer, BadLine, Listing }

type Job { sent: MonotonicTime, size: Positive, unanswered: Map<Text, Listing> }

// A checker is `starting` until it says that it's ready, so that the time it takes to load isn't
// mistaken for the cost of a batch.
type State = starting | idle | busy(Job)

pub type Checker { state: State = :starting, learner: Learner = Learner.new() }

// An answer, and the listing that was sent.
pub data Checked { listing: Listing, answer: Answer }

pub fn Checker.new() -> Checker { Checker {} }
pub fn Checker.cost(self) -> Cost? { @learner.cost }
pub fn Checker.is_idle(self) -> Bool { @state is :idle }
pub fn Checker.is_busy(self) -> Bool { @state is :busy(_) }

// When its batch should be done, if it has one and there's an estimate.
pub fn Checker.free_at(self) -> MonotonicTime? {
  :busy(job) = @state else return none
  job.sent + (try @cost()).estimate(job.size)
}

pub fn Checker.begin(edit self, batch: Batch, now: MonotonicTime) {
  require @is_idle() and batch.listings.size > 0

  unanswered = Map.of(batch.listings, listing => (listing.id, listing))
  @state = :busy(Job { sent: now, size: batch.listings.size, unanswered })
}

// Takes a line that the checker wrote. Fails if it's anything but what the checker owes.
pub fn Checker.hear(edit self, line: [u8], now: MonotonicTime) -> Checked? {
  if line.trim().is_empty() { return none }
  match @state {
    :starting => {
      if line.trim() != "ready".bytes { fail BadLine { why: `its first line has to be "ready"` } }
      @state = :idle
      none
    }
    :idle | :busy(_) => @accept(wire.parse_answer(line), now)
  }
}

fn Checker.accept(edit self, answer: Answer, now: MonotonicTime) -> Checked {
  if edit @state is :busy(job) and job.take_answered(answer) is some(listing) {
    if job.unanswered.is_empty() {
      @learner.record(Sample { items: job.size, took: now - job.sent })
      @state = :idle
    }

    return Checked { listing, answer }
  }

  fail BadLine { why: "it answered about a revision that it wasn't asked about" }
}

fn Job.take_answered(edit self, answer: Answer) -> Listing? {
  if @unanswered.get(answer.id)?.revision != answer.revision { return none }
  @unanswered.swap_remove(answer.id)
}
