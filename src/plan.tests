import ./cost { Learner, Sample }
import ./helpers { at }

const policy = Policy {
  limits: Limits { max_items: 10, max_bytes: 1001 },
  deadline: 2s,
  timeout: 30s,
}

const usual = Cost { fixed: 200ms, per_item: 50ms, smallest: 1, largest: 10 }

// Listings of ten bytes, with these deadlines. Another comes every 100 ms.
fn due_at(deadlines: [Duration]) -> Demand {
  waiting = deadlines.map(deadline => Waiting { deadline: at(deadline), bytes: 10 })
  Demand { waiting, arrival_gap: 100ms }
}

fn send(new: Size) -> Decision { :send(Plan { new }) }

test "it waits for company while there's time for one more listing" {
  // A batch of three takes 350 ms, the margin is 200 ms, and the gap is 100 ms.
  demand = due_at([2s, 2.5s])
  expect decide(policy, demand, usual, at(500ms)) == :wait(at(1350ms))
  expect decide(policy, demand, usual, at(1350ms)) == send(2)
}

test "it doesn't wait for a checker that it knows nothing about" {
  expect decide(policy, due_at([2s]), none, at(0s)) == send(1)
}

test "it doesn't wait for company that's unlikely, or can't come" {
  demand = Demand { ..due_at([2s]), arrival_gap: each(some(1.5s), none) }
  expect decide(policy, demand, usual, at(0s)) == send(1)
}

test "it doesn't wait if there's no fixed cost worth sharing" {
  expect decide(policy, due_at([2s]), Cost { ..usual, fixed: 1ms }, at(0s)) == send(1)
}

test "a batch that's full of listings goes at once" {
  expect decide(policy, due_at(List.filled(each(10, 15), 2s)), usual, at(0s)) == send(10)
}

test "a batch that's full of bytes goes at once" {
  waiting = [600, 400, 2].map(bytes => Waiting { deadline: at(2s), bytes })
  expect decide(policy, Demand { waiting, arrival_gap: 0s }, usual, at(0s)) == send(2)
}

test "a burst at the last moment doesn't make the first listing late" {
  expect decide(policy, due_at([400ms] + List.filled(9, 2s)), usual, at(0s)) == send(4)
}

test "a batch is cut short for the earliest deadline, wherever that stands in it" {
  expect decide(policy, due_at([2s, 2s, 400ms] + List.filled(7, 2s)), usual, at(0s)) == send(4)
}

test "a batch isn't cut short if that would leave out listings that can't wait" {
  deadlines = [400ms] + List.filled(7, 2s) + [700ms, 700ms]
  expect decide(policy, due_at(deadlines), usual, at(0s)) == send(10)
}

test "the wait for company goes by the earliest deadline, wherever that stands" {
  expect decide(policy, due_at([2.5s, 2s]), usual, at(500ms)) == :wait(at(1350ms))
}

test "a larger size is only tried if everyone in the trial could be on time" {
  // One listing takes 250 ms. A pair is hoped to take 300 ms, and allowed 500 ms.
  timed_once = Cost { ..usual, largest: 1 }
  expect decide(policy, due_at([400ms, 300ms]), timed_once, at(0s)) == send(2)
  expect decide(policy, due_at([400ms, 299ms]), timed_once, at(0s)) == send(1)
}

test "one listing isn't saved at the cost of several" {
  expect decide(policy, due_at([260ms] + List.filled(9, 700ms)), usual, at(0s)) == send(10)
}

test "when some have to be late, it saves as many as it can" {
  expect decide(policy, due_at(List.filled(10, 500ms)), usual, at(0s)) == send(6)
}

test "when all are late, it catches up with full batches" {
  expect decide(policy, due_at(List.filled(20, 0s)), usual, at(1s)) == send(10)
}

test "a listing that's sent again goes at once, in a batch no larger than it may join" {
  var demand = due_at(List.filled(6, 2s))
  demand.waiting[2].retry_size = 4
  expect decide(policy, demand, usual, at(0s)) == send(4)
  demand.waiting[2].retry_size = 1
  expect decide(policy, demand, usual, at(0s)) == send(2)
  demand.waiting[2].retry_size = 8
  expect decide(policy, demand, usual, at(0s)) == send(6)
}

fn with_rechecks(deadlines: [Duration], count: Size) -> Demand {
  Demand { ..due_at(deadlines), rechecks: List.filled(count, 10) }
}

fn send_both(new: Size, rechecks: Size) -> Decision { :send(Plan { new, rechecks }) }

test "rechecks fill the spare room, and a batch that they fill doesn't wait" {
  expect decide(policy, with_rechecks([2s, 2s], 10), usual, at(0s)) == send_both(2, 8)
  large = Demand { ..due_at([2s]), rechecks: [500, 490, 1] }
  expect decide(policy, large, usual, at(0s)) == send_both(1, 2)
}

test "the wait for company leaves time for the rechecks that are due" {
  demand = with_rechecks([2s], 4)
  expect decide(policy, demand, usual, at(0s)) == :wait(at(1200ms))
  expect decide(policy, demand, usual, at(1205ms)) == send_both(1, 4)
}

test "rechecks stop short of making a new listing late" {
  // Four listings take 400 ms, and 100 ms are kept in hand.
  expect decide(policy, with_rechecks([500ms, 2s], 10), usual, at(0s)) == send_both(2, 2)
  expect decide(policy, with_rechecks([499ms, 2s], 10), usual, at(0s)) == send_both(2, 1)
  expect decide(policy, with_rechecks([-1s], 10), usual, at(0s)) == send(1)
}

test "rechecks leave time for a listing that's about to arrive" {
  slow = Cost { ..usual, per_item: 200ms }
  expect decide(policy, with_rechecks([2s], 10), slow, at(0s)) == send_both(1, 3)
}

test "there are no rechecks without an estimate, in a retry, or while a new listing is left out" {
  var demand = with_rechecks([2s, 2s], 10)
  expect decide(policy, demand, none, at(0s)) == send(2)
  demand.waiting[1].retry_size = 9
  expect decide(policy, demand, usual, at(0s)) == send(2)
  demand.waiting[1] = Waiting { deadline: at(2s), bytes: 995 }
  expect decide(policy, demand, usual, at(0s)) == send(1)
}

// Meets the same demand again and again, with a checker that takes `fixed` and 1 ms for each
// listing, and has only been timed on one. Returns the last plan. What a batch leaves behind goes
// next.
fn plan_after_learning(demand: Demand, fixed: Duration) -> Plan {
  var learner = Learner.new(), last = Plan { new: 1 }
  learner.record(Sample { items: 1, took: fixed + 1ms })
  for _ in 0..20 {
    :send(plan) = decide(policy, Demand { ..demand, arrival_gap: none }, learner.cost, at(0s))
      else panic("no company can come")
    for items in [plan.new + plan.rechecks, demand.waiting.size - plan.new] {
      if items > 0 { learner.record(Sample { items, took: fixed + 1ms * items }) }
    }

    last = plan
  }

  last
}

type Clump = Int where 1 <= it <= 10
type UnderDeadline = Int where 0 <= it <= 1980
type UnderHalf = Int where 0 <= it <= 940

test "if one batch could get a clump out on time, it learns to send it whole" (
  size: Clump,
  fixed_ms: UnderDeadline,
) {
  expect plan_after_learning(due_at(List.filled(size, 2s)), 1ms * fixed_ms) == Plan { new: size }
}

test "if a full batch takes under half of the deadline, it learns to fill it with rechecks" (
  size: Clump,
  fixed_ms: UnderHalf,
) {
  expect plan_after_learning(with_rechecks(List.filled(size, 2s), 10), 1ms * fixed_ms)
    == Plan { new: size, rechecks: 10 - size }
}

type Length = Int where 1 <= it <= 1000
type Sizes = List<Length> where it.size > 0

test "a start that's safe for the worst case is soon enough for the listings themselves" (
  sizes: Sizes,
  one: Clump,
  other: Clump,
) {
  cost = Cost { ..usual, smallest: min(one, other), largest: max(one, other) }
  waiting = sizes.map(bytes => Waiting { deadline: at(2s), bytes })
  worst = waiting.max_by(listing => listing.bytes) else panic("there's a listing")
  expect safe_start(policy.limits, worst, waiting.size, cost)
    <= last_start(policy.limits, waiting, cost)
}
