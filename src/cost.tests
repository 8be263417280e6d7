fn learn(samples: [(Positive, Span)]) -> Cost {
  var learner = Learner.new()
  for (items, took) in samples { learner.record(Sample { items, took }) }
  learner.cost else panic("there was a sample")
}

expect Learner.new().cost is none

test "it separates the fixed cost from the cost per item" {
  cost = learn([(1, 205ms), (20, 300ms), (8, 240ms)])
  expect cost == Cost { fixed: 200ms, per_item: 5ms, smallest: 1, largest: 20 }
  expect cost.estimate(10) == 250ms
}

test "it assumes the worst of sizes that it hasn't measured" {
  cost = learn([(10, 250ms), (10, 250ms)])
  expect cost.estimate(1) == 250ms and cost.estimate(10) == 250ms and cost.estimate(40) == 1s
}

test "noise can't make a larger batch look quicker" {
  cost = learn([(1, 300ms), (2, 100ms)])
  expect cost == Cost { fixed: 200ms, per_item: 0s, allowance: 100ms, smallest: 1, largest: 2 }
}

test "it allows for a slowdown at once, and forgets it after 32 batches" {
  var learner = Learner.new()
  for _ in 0..40 { learner.record(Sample { items: 4, took: 100ms }) }
  learner.record(Sample { items: 4, took: 900ms })
  for _ in 0..32 {
    expect learner.cost?.estimate(4) == 900ms
    learner.record(Sample { items: 4, took: 100ms })
  }

  expect learner.cost?.estimate(4) == 100ms
}

type Items = Int where 1 <= it <= 10_000
type Took = Duration where 0s <= it <= 24h

test "the estimate covers every recent batch, and grows with the size" (
  batches: List<(Items, Took)>,
  size: Items,
) {
  var learner = Learner.new()
  for (items, took) in batches { learner.record(Sample { items, took }) }
  cost = learner.cost else return
  for (items, took) in batches.last_items(32) { expect cost.estimate(items) >= took }
  expect cost.estimate(size) <= cost.estimate(size + 1)
}
