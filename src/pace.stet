// Learns how many listings one checker can be sent, without being killed for taking too long.
// Unlike the estimate that deadlines go by, it overlooks one stall, and learns from a kill.
import ./batch { Positive }
import ./cost { Cost, Learner, Sample, Span, a_larger_batch_is_never_quicker }

// How many batches a kill is held against its size, at first.
const first_patience = 32

// A timeout on a batch of `items`. It's a repeat if halving the one before hadn't led to it.
type Kill { items: Positive, is_repeat: Bool, patience: Int, batches_since: Int = 0 }

fn Kill.half(self) -> Positive { @items.ceil_div(2) }
fn Kill.is_recent(self) -> Bool { @batches_since < @patience }

// `line` goes through the batches since the last kill, but for one stall, which took `stall`.
// `per_item` is from the last line through more than one size. `kill` stays until the checker
// finishes a batch of that size.
pub type Pace {
  learner: Learner = Learner.new(),
  line: Cost? = none,
  stall: Span = 0s,
  per_item: Span = 0s,
  kill: Kill? = none,
}

pub fn Pace.new() -> Pace { Pace {} }

pub fn Pace.record(edit self, sample: Sample) {
  @learner.record(sample)
  stall = @learner.stall()
  @line = stall?.cost_without else @learner.cost
  @stall = stall?.took else 0s
  if @line is some(line) and line.smallest < line.largest { @per_item = line.per_item }
  if edit @kill is some(kill) { kill.batches_since += 1 }
  if @kill is some(kill) and sample.items >= kill.items { @kill = none }
}

// The batches so far didn't foretell this, so the next line starts afresh. But no smaller batch
// would have saved a checker that's killed over one listing.
pub fn Pace.record_kill(edit self, items: Positive) {
  if items == 1 { return }
  @learner = Learner.new()
  @kill = if @kill is some(last) and items > last.half() {
    Kill { items, is_repeat: true, patience: last.patience * if last.is_recent() { 1 } else { 2 } }
  } else {
    Kill { items, is_repeat: false, patience: first_patience }
  }
}

// Whether it's overlooking a stall that took most of the timeout.
pub fn Pace.has_stalled(self, timeout: Span) -> Bool { @stall > timeout / 2 }

// How long a batch should take, or none if the checker hasn't been timed.
pub spec fn Pace.expected(self, items: Int, timeout: Span) -> Duration? {
  line = try @line
  if @most_after_kill() is some(most) and items > most { return forever }
  worst = line.estimate(items)
  if @may_try(line, timeout) { min(line.hope(items), worst) } else { worst }
}

// Only half goes in the next batch, or in the next few if the kill was a repeat.
fn Pace.most_after_kill(self) -> Positive? {
  kill = try @kill
  if kill.batches_since == 0 or (kill.is_repeat and kill.is_recent()) { kill.half() } else { none }
}

// Whether to take the line's word for one listing more than it has measured. A line through batches
// of one size is flat, however much that listing is known to cost.
fn Pace.may_try(self, line: Cost, timeout: Span) -> Bool {
  was_fatal = @kill is some(kill) and kill.is_recent() and kill.items <= line.trial_size()
  not was_fatal and line.estimate(line.largest) + @per_item < timeout
}

// The most listings, up to `max_items`, that should be done within nine tenths of the timeout. It's
// never under one.
pub fn Pace.most_items(self, max_items: Positive, timeout: Span) -> Positive {
  claim result <= max_items
  claim every items in 2..=result {
    if @expected(items, timeout) is some(takes) { takes <= timeout - timeout / 10 }
  }

  line = @line else return max_items
  longest = timeout - timeout / 10
  ceiling = min(max_items, @most_after_kill() else max_items)
  sure = line.most_within(longest, ceiling)
  prove every items in 2..=sure { line.estimate(items) <= longest } by {
    a_larger_batch_is_never_quicker(line, items, sure)
  }

  trial = line.trial_size()
  if sure + 1 == trial <= ceiling and @may_try(line, timeout) and line.hope(trial) <= longest {
    return trial
  }

  sure
}
