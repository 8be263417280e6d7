// Decides whether the queue should wait for a busy checker, when the idle one would make it late.
part of dispatcher

// What a checker's time for the queue is worked out from.
type Basis =
  | listings([Waiting])  // The first few listings, or all of them.
  | worst_case(Waiting)  // The queue's length, as if every listing were this urgent and large.

// If a busy checker should be free in time to get the whole queue out on time, returns how long
// that's worth hoping for. It may overrun a little. Reading a long queue at every step would make
// it late, so this only reads on from the `front` while the answer is in doubt.
fn Dispatcher.rescue_time(self, front: [Waiting], now: MonotonicTime) -> MonotonicTime? {
  proved require @catalog.starts_with(front)
  claim if result is some(time) {
    now < time and any one in @checkers { @could_rescue(one, time) }
  }

  total = @catalog.waiting_count()
  var latest = try @latest_start(:listings(front), now), count = front.size
  if count < total
      and @catalog.worst_case() is some(worst)
      and @latest_start(:worst_case(worst), now) is some(safe) {
    return safe
  }

  while count < total {
    count = min(count * 8, total)
    longer = @catalog.front(count)
    latest = try @latest_start(:listings(longer), now)
  }

  latest
}

// The latest that any busy checker could start on the listings of this `basis`, and have them out
// on time. It's none if no checker is expected to be free soon enough.
fn Dispatcher.latest_start(self, basis: Basis, now: MonotonicTime) -> MonotonicTime? {
  proved require @is_true_of_queue(basis)
  claim if result is some(time) and @covers_queue(basis) {
    now < time and any one in @checkers { @could_rescue(one, time) }
  }

  times = @checkers.filter_map(one => {
    free = max(now, try one.free_at())
    start = try @start_for(one, basis, now)
    prove if free < start and @covers_queue(basis) { @could_rescue(one, start) }
    if free < start { some(start) } else { none }
  })

  times.max()
}

// When this checker would have to start. If it's too late for the first listing, the rest aren't
// read.
fn Dispatcher.start_for(self, one: Checker, basis: Basis, now: MonotonicTime) -> MonotonicTime? {
  proved require @is_true_of_queue(basis)
  claim if result is some(start)
      and @covers_queue(basis)
      and one.free_at() is some(free)
      and free < start {
    @could_rescue(one, start)
  }

  cost = try one.cost()
  match basis {
    :listings(front) => {
      if not one.could_meet(front[0].deadline, now) { return none }
      proof @front_is_queue(front, one)
      plan.last_start(@limits_for(one), front, cost)
    }
    :worst_case(worst) => {
      start = plan.safe_start(@limits_for(one), worst, @catalog.waiting_count(), cost)
      proof @whole_covers_each(start, one)
      start
    }
  }
}

spec fn Dispatcher.is_true_of_queue(self, basis: Basis) -> Bool {
  match basis {
    :listings(front) => @catalog.starts_with(front)
    :worst_case(worst) => @catalog.worst_case() == worst
  }
}

spec fn Dispatcher.covers_queue(self, basis: Basis) -> Bool {
  match basis {
    :listings(front) => front.size == @catalog.queue().size
    :worst_case(_) => true
  }
}

proof fn Dispatcher.front_is_queue(self, front: [Waiting], one: Checker) {
  require @catalog.starts_with(front)
  claim if front.size == @catalog.queue().size and @is_one_batch_for(one) {
    plan.is_one_batch(@limits_for(one), front)
  }
}

proof fn Dispatcher.whole_covers_each(self, start: MonotonicTime, one: Checker) {
  claim if one.cost() is some(cost)
      and @is_queue_on_time(start + cost.estimate(@catalog.queue().size)) {
    @is_each_on_time(start, cost)
  }

  cost = one.cost() else return
  size = @catalog.queue().size
  prove every at in 0..size { cost.estimate(at + 1) <= cost.estimate(size) } by {
    a_larger_batch_is_never_quicker(cost, at + 1, size)
  }
}
