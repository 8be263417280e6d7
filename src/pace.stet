// Learns how many listings one checker can be sent, without being killed for taking too long.
// Unlike the estimate that deadlines go by, it overlooks one stall, and learns from a kill.
import ./batch { Positive }
import ./cost { Cost, Learner, Sample, Span }

// A timeout on a batch of `items`, which stays recent for `patience` batches. It `defies_line` if
// it was a repeat, and not a trial, so that the line can't be trusted for such sizes.
type Kill { items: Positive, patience: Int = 32, defies_line: Bool = false, batches_since: Int = 0 }

fn Kill.half(self) -> Positive { @items.ceil_div(2) }
fn Kill.is_recent(self) -> Bool { @batches_since < @patience }

// `line` goes through the batches since the last kill, but for one stall.
// `per_item` is from the last line through more than one size. `kill` stays until the checker
// finishes a batch of that size.
pub type Pace {
  learner: Learner = Learner.new(),
  line: Cost? = none,
  per_item: Span = 0s,
  kill: Kill? = none,
}

pub fn Pace.new() -> Pace { Pace {} }

pub fn Pace.record(edit self, sample: Sample) {
  @learner.record(sample)
  @line = @learner.cost_without_stall()
  if @line is some(line) and line.smallest < line.largest { @per_item = line.per_item }
  if edit @kill is some(kill) { kill.batches_since += 1 }
  if @kill is some(kill) and sample.items >= kill.items { @kill = none }
}

// The batches so far didn't foretell this, so the next line starts afresh. But no smaller batch
// would have saved a checker that's killed over one listing.
pub fn Pace.record_kill(edit self, items: Positive) {
  if items == 1 { return }
  @learner = Learner.new()
  var kill = Kill { items }

  // It's a repeat unless halving the last one led to it.
  if @kill is some(last) and items > last.half() {
    kill.patience = if last.is_recent() { last.patience } else { 2 * last.patience }
    kill.defies_line = @line?.trial_size() != items
  }

  @kill = kill
}

// Whether one batch alone came close to the timeout. It may take a larger batch to show that this
// was a stall, so the line may still go through it.
pub fn Pace.may_have_stalled(self, timeout: Span) -> Bool {
  @learner.has_outlier(timeout - timeout / 4)
}

// How long a batch should take, or none if the checker hasn't been timed.
pub spec fn Pace.expected(self, items: Int, timeout: Span) -> Duration? {
  line = try @line
  if @most_after_kill(line, timeout) is some(most) and items > most { return forever }
  worst = line.estimate(items)
  if @may_try(line, timeout) { min(line.hope(items), worst) } else { worst }
}

// After a kill, the next batch is half the size, and so are the rest for a while if it defied the
// line. If one listing more than that half might be fatal, one fewer shows what a listing costs.
fn Pace.most_after_kill(self, line: Cost, timeout: Span) -> Positive? {
  kill = try @kill
  if kill.batches_since == 0 or (kill.defies_line and kill.is_recent()) { return kill.half() }
  if kill.batches_since > 1 or line.estimate(line.trial_size()) < timeout { return none }
  Positive.of(line.largest - 1)
}

// Whether to take the line's word for one listing more than it has measured. A line through batches
// of one size is flat, however much that listing is known to cost.
fn Pace.may_try(self, line: Cost, timeout: Span) -> Bool {
  was_fatal = @kill is some(kill) and kill.is_recent() and kill.items <= line.trial_size()
  not was_fatal and line.estimate(line.largest) + @per_item < timeout
}

// The most listings, up to `max_items`, that should be done within nine tenths of the timeout. It's
// never under one.
pub fn Pace.most_items(self, max_items: Positive, timeout: Span) -> Positive {
  claim result <= max_items
  claim every items in 2..=result {
    if @expected(items, timeout) is some(takes) { takes <= timeout - timeout / 10 }
  }

  line = @line else return max_items
  longest = timeout - timeout / 10
  ceiling = min(max_items, @most_after_kill(line, timeout) else max_items)
  sure = line.most_within(longest, ceiling)
  prove every items in 2..=sure { line.estimate(items) <= longest }

  trial = line.trial_size()
  if sure + 1 == trial <= ceiling and @may_try(line, timeout) and line.hope(trial) <= longest {
    return trial
  }

  sure
}
