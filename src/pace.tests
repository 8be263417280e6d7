fn after(samples: [(Positive, Span)]) -> Pace {
  var pace = Pace.new()
  for (items, took) in samples { pace.record(Sample { items, took }) }
  pace
}

fn Pace.most(self) -> Int { @most_items(64, 1s) }

fn Pace.finish(edit self, count: Int, items: Positive, took: Span) {
  for _ in 0..count { @record(Sample { items, took }) }
}

test "a checker that hasn't been timed may have any number, even after a kill" {
  var pace = Pace.new()
  if each(false, true) { pace.record_kill(64) }
  expect pace.most() == 64
}

test "a batch is cut to nine tenths of the timeout, but never to nothing" {
  expect after([(10, 300ms), (45, 1s)]).most() == 40
  expect after([(32, 690ms)]).most() == 41
  expect after([(4, 950ms)]).most() == 1
  expect after([(64, 1ms)]).most_items(Size.max_items(), 1s) == 57_600
}

test "it tries one listing more, unless an earlier line says that would get the checker killed" {
  expect after([(1, 600ms)]).most() == 2
  var pace = after([(2, 560ms)])
  pace.finish(100, 3, 840ms)
  expect pace.most() == 3
}

test "one stall is overlooked, but not two" {
  var pace = after([(64, 50ms), (64, 950ms)])
  expect pace.most() == 64 and pace.may_have_stalled(1s) and not pace.may_have_stalled(30s)
  pace.finish(1, 64, 950ms)
  expect pace.most() == 1 and not pace.may_have_stalled(1s)
}

test "after a kill, the next batch is half the size, and then only the new times count" {
  (took, most) = each((50ms, 64), (690ms, 41))
  var pace = after([(64, 50ms)])
  pace.record_kill(64)
  expect pace.most() == 32
  pace.finish(1, 32, took)
  expect pace.most() == most
}

test "a kill over one listing changes nothing" {
  var pace = after([(64, 600ms)])
  pace.record_kill(1)
  expect pace.most() == 64
}

test "after a kill, it measures one listing fewer if one more might be fatal" {
  (three, most) = each((620ms, 4), (800ms, 5))
  var pace = Pace.new()
  pace.record_kill(8)
  pace.finish(1, 4, 810ms)
  expect pace.most() == 3
  pace.finish(1, 3, three)
  expect pace.most() == most
}

test "a trial that got a checker killed waits for 32 batches, and twice as long each time" {
  var pace = after([(1, 600ms)])
  for patience in [32, 64, 128] {
    expect pace.most() == 2
    pace.record_kill(2)
    pace.finish(patience - 1, 1, 600ms)
    expect pace.most() == 1
    pace.finish(1, 1, 600ms)
  }
}

test "if a size is fatal twice, though the line says otherwise, batches stay halved for a while" {
  var pace = after([(32, 300ms)])
  for _ in 0..2 {
    expect pace.most() == 64
    pace.record_kill(64)
    pace.finish(1, 32, 300ms)
  }

  pace.finish(30, 32, 300ms)
  expect pace.most() == 32
  pace.finish(1, 32, 300ms)
  expect pace.most() == 64
}

test "halving a batch to find a listing that hangs the checker leaves no lasting cut" {
  var pace = after([(64, 10ms)])
  for items in [64, 32, 16, 8, 4, 2, 1, 1, 1] { pace.record_kill(items) }
  pace.finish(1, 1, 10ms)
  expect pace.most() == 64
}
