// Learns how long one checker takes over a batch: a fixed cost, and a cost for each listing.
import ./batch { Positive }

// Older batches are forgotten, so that the estimate follows a checker whose speed changes.
const remembered_batches = 32

pub type Span = Duration where it >= 0s

pub data Sample { items: Positive, took: Span }

// A line through the recent batches, which had from `smallest` to `largest` listings. `allowance`
// is the most that any of them ran over that line.
pub data Cost {
  fixed: Span,
  per_item: Span,
  allowance: Span = 0s,
  smallest: Positive,
  largest: Positive,
} where smallest <= largest

// How long to allow for a batch. The line is only trusted for the sizes that were measured, since
// batches of 1 and 2 say little about one of 60. Outside them this assumes the worst: that a
// smaller batch saves nothing, and that a larger one takes longer in proportion.
pub fn Cost.estimate(self, items: Int) -> Duration {
  measured = @line_at(items.clamp(@smallest, @largest))
  max(measured, measured * items / @largest)
}

// The next size to find out about. If it were only ever judged by its worst case, it might never be
// sent, and so never measured.
pub fn Cost.trial_size(self) -> Int { @largest + 1 }

// Like `estimate`, but takes the line's word for the trial size.
pub fn Cost.hope(self, items: Int) -> Duration {
  if items == @trial_size() { @line_at(items) } else { @estimate(items) }
}

// The most listings, up to `limit`, whose estimate is within `time`. It's never under one.
pub fn Cost.most_within(self, time: Duration, limit: Positive) -> Positive {
  claim result <= limit and (result == 1 or @estimate(result) <= time)
  claim result == limit or @estimate(result + 1) > time

  var low = 1, high = limit
  while low < high {
    invariant 1 <= low <= high <= limit

    // `low` is within the time, and the size above `high` isn't.
    invariant (low == 1 or @estimate(low) <= time) and (high == limit or @estimate(high + 1) > time)

    middle = high - (high - low) / 2
    if @estimate(middle) <= time { low = middle } else { high = middle - 1 }
  }

  low
}

fn Cost.line_at(self, items: Int) -> Duration { @fixed + @per_item * items + @allowance }

pub proof fn a_larger_batch_is_never_quicker(cost: Cost, items: Size, more: Int) {
  require items <= more
  claim 0s <= cost.estimate(items) <= cost.estimate(more)
}

// `cost` is none until a batch has been timed.
pub type Learner { samples: Deque<Sample> = Deque(), pub readonly cost: Cost? = none }

pub fn Learner.new() -> Learner { Learner {} }

pub fn Learner.record(edit self, sample: Sample) {
  if @samples.size == remembered_batches { @samples.pop_front() }
  @samples.push_back(sample)
  @cost = fit(@samples.map(kept => kept))
}

// Like `cost`, but leaves out the slowest batch if it took half as long again as all the others
// allow for.
pub fn Learner.cost_without_stall(self) -> Cost? {
  var others = @samples.map(kept => kept)
  slowest = others.remove(try others.find_max_by(sample => sample.took))
  rest = fit(others) else return @cost
  if slowest.took > rest.estimate(slowest.items) * 3 / 2 { rest } else { @cost }
}

// Whether one batch took longer than `time`, and over twice as long as any other, of any size.
pub fn Learner.has_outlier(self, time: Duration) -> Bool {
  slowest = @samples.map(sample => sample.took).max() else return false
  slowest > time and @samples.count(sample => sample.took * 2 >= slowest) == 1 and @samples.size > 1
}

fn fit(samples: [Sample]) -> Cost? {
  sizes = samples.map(sample => sample.items)
  smallest = try sizes.min()
  largest = try sizes.max()
  (fixed, per_item) = fit_line(samples)
  overruns = samples.map(sample => sample.took - (fixed + per_item * sample.items))
  Cost { fixed, per_item, allowance: max(try overruns.max(), 0s), smallest, largest }
}

// Returns the fixed cost and the cost per item, by least squares. Noise can tilt the line until one
// of them is negative, so it's kept between a flat line and one through the origin. If all the
// batches had one size, the two can't be told apart, and it all counts as fixed.
fn fit_line(samples: [Sample]) -> (Span, Span) {
  count = F64(samples.size)
  mean_items = samples.sum(sample => F64(sample.items)) / count
  mean_seconds = samples.sum(sample => sample.took.float_seconds()) / count
  variance = samples.sum(sample => (F64(sample.items) - mean_items).powi(2))
  covariance = samples.sum(sample => {
    (F64(sample.items) - mean_items) * (sample.took.float_seconds() - mean_seconds)
  })

  slope = if variance > 0.0 { covariance / variance } else { 0.0 }
  per_item = slope.clamp(0.0, mean_seconds / mean_items)
  (to_span(max(mean_seconds - per_item * mean_items, 0.0)), to_span(per_item))
}

fn to_span(seconds: F64) -> Span {
  Duration.from_float_seconds(seconds) else panic("a cost is at most the mean of some Durations")
}
