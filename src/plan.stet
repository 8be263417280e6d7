// Decides whether an idle checker gets a batch now, and how large. It only sees sizes and times.
import ./batch { Limits, Positive }
import ./cost { Cost, Span, a_larger_batch_is_never_quicker }
import ./deadlines { Deadlines }

// `deadline` is how long a seller should have to wait for a verdict, and `timeout` how long a
// checker may take to start, or over a batch.
pub data Policy { limits: Limits, deadline: Span, timeout: Span }

// A listing whose checker failed is sent again in a batch of at most `retry_size`.
pub data Waiting { deadline: MonotonicTime, bytes: Size, retry_size: Positive? = none }

// `waiting` is the front of the queue of new listings, in the order that they'll go, which needn't
// be that of their deadlines. `arrival_gap` is the usual time between two of them, or none if no
// more will come. `rechecks` has the bytes of the first few older listings that are due.
pub data Demand { waiting: List<Waiting>, arrival_gap: Span?, rechecks: List<Size> = [] }

// How many listings to take from the front of each queue.
pub data Plan { new: Size, rechecks: Size = 0 }

pub type Decision = wait(until: MonotonicTime) | send(Plan)

// How much of the queue `decide` looks at: this batch and the next.
pub fn Policy.lookahead(self) -> Int { 2 * @limits.max_items }

// The time that's kept in hand for the delays that no estimate sees, such as waking up late.
fn Policy.margin(self) -> Duration { @deadline / 10 }

spec fn bytes_of(waiting: [Waiting]) -> Int { waiting.sum(listing => listing.bytes) }

pub spec fn is_one_batch(limits: Limits, waiting: [Waiting]) -> Bool {
  waiting.size <= limits.max_items
    and bytes_of(waiting) < limits.max_bytes
    and every listing in waiting { listing.retry_size is none }
}

spec fn all_on_time(waiting: [Waiting], done: MonotonicTime) -> Bool {
  every listing in waiting { done <= listing.deadline }
}

// `cost` is none for a checker that hasn't been timed yet. If it `may_have_stalled`, the cost makes
// every batch look slow, which is no reason to cut one short.
pub fn decide(
  policy: Policy,
  demand: Demand,
  cost: Cost?,
  now: MonotonicTime,
  may_have_stalled: Bool = false,
) -> Decision {
  require demand.waiting.size > 0 and policy.limits.allow(1, demand.waiting[0].bytes)

  // A batch has a new listing, takes only what's there, and keeps to both limits.
  claim if result is :send(plan) {
    1 <= plan.new <= demand.waiting.size
      and plan.rechecks <= demand.rechecks.size
      and plan.new + plan.rechecks <= policy.limits.max_items
      and bytes_of(demand.waiting[..plan.new]) + demand.rechecks[..plan.rechecks].sum() + 1
        <= policy.limits.max_bytes
  }

  // With rechecks, no new listing is left behind, and the estimate has each of them on time.
  claim if result is :send(plan) and plan.rechecks > 0 {
    plan.new == demand.waiting.size
      and cost is some(known)
      and all_on_time(demand.waiting, now + known.estimate(plan.new + plan.rechecks))
      and known.estimate(plan.new + plan.rechecks) <= policy.timeout
  }

  // After a wait, the estimate still has every listing on time.
  claim if result is :wait(until) {
    now < until
      and demand.waiting.size <= policy.limits.max_items
      and cost is some(known)
      and all_on_time(demand.waiting, until + known.estimate(demand.waiting.size))
  }

  waiting = demand.waiting
  room = count_that_fit(policy.limits, waiting)
  known = cost else return :send(Plan { new: room })
  new = if may_have_stalled { room } else { best_size(policy, waiting, room, known, now) }

  // Anything that's added would hold up the listings left behind, or blur who's at fault in a
  // retry.
  if new < waiting.size or waiting.any(listing => listing.retry_size is not none) {
    return :send(Plan { new })
  }

  rechecks = count_rechecks(policy, demand, known, now)
  size = new + rechecks
  is_full = size == policy.limits.max_items or 0 < rechecks < demand.rechecks.size
  if not is_full
      and worth_waiting_until(policy, demand, size, known) is some(until)
      and until > now {
    proof a_larger_batch_is_never_quicker(known, waiting.size, size + 1)
    return :wait(until)
  }

  :send(Plan { new, rechecks })
}

fn count_that_fit(limits: Limits, waiting: [Waiting]) -> Size {
  claim result <= waiting.size and result <= limits.max_items
  claim bytes_of(waiting[..result]) < limits.max_bytes
  claim if waiting.size > 0 and waiting[0].bytes < limits.max_bytes { result >= 1 }
  claim if is_one_batch(limits, waiting) { result == waiting.size }

  var bytes = 0, largest = limits.max_items
  for count, listing in waiting {
    bytes += listing.bytes
    if listing.retry_size is some(size) { largest = min(largest, size) }
    if count >= largest or not limits.allow(count + 1, bytes) { return count }
  }

  waiting.size
}

// Whether a checker is expected to make a listing late in this batch. If one batch could hold all
// that are waiting, it's judged on that, since one that's cut short has no time in hand.
pub fn is_too_slow(
  limits: Limits,
  waiting: [Waiting],
  planned: Plan,
  cost: Cost,
  now: MonotonicTime,
) -> Bool {
  size = if count_that_fit(limits, waiting) == waiting.size { waiting.size } else { planned.new }
  done = now + cost.estimate(size)
  waiting[..size].any(listing => listing.deadline < done)
}

pub spec fn may_start(limits: Limits, waiting: [Waiting], cost: Cost, time: MonotonicTime) -> Bool {
  every at, listing in waiting { time + cost.estimate(at + 1) <= listing.deadline }
    and if is_one_batch(limits, waiting) {
      all_on_time(waiting, time + cost.estimate(waiting.size))
    }
}

// The latest that a checker could start on these listings, and still get each of them out on time,
// in as many batches as they need.
pub fn last_start(limits: Limits, waiting: [Waiting], cost: Cost) -> MonotonicTime {
  require waiting.size > 0
  claim result == MonotonicTime.distant_past() or may_start(limits, waiting, cost, result)

  var latest = waiting[0].deadline, total = 0s, start = 0
  while start < waiting.size {
    invariant if is_one_batch(limits, waiting) { start == 0 or start == waiting.size }
    invariant if latest > MonotonicTime.distant_past() {
      every at in 0..start { latest + cost.estimate(at + 1) <= waiting[at].deadline }
        and if is_one_batch(limits, waiting) and start > 0 {
          all_on_time(waiting, latest + cost.estimate(waiting.size))
        }
    }

    size: Positive = count_that_fit(limits, waiting[start..])

    // Rounding mustn't make several batches beat one.
    total = max(total + cost.estimate(size), cost.estimate(start + size))
    deadline = earliest_deadline(waiting[start..start + size]) else panic("it isn't empty")
    latest = min(latest, deadline - total)
    prove every at in start..start + size { cost.estimate(at + 1) <= total } by {
      a_larger_batch_is_never_quicker(cost, at + 1, start + size)
    }

    start += size
  }

  latest
}

// A start that's soon enough for any `count` listings, if none is more urgent or larger than the
// `worst`. The batch to spare allows for batches of uneven sizes.
pub fn safe_start(limits: Limits, worst: Waiting, count: Size, cost: Cost) -> MonotonicTime {
  claim result == MonotonicTime.distant_past() or result + cost.estimate(count) <= worst.deadline

  size = ((limits.max_bytes - 1) / worst.bytes).clamp(1, limits.max_items)
  worst.deadline - max(cost.estimate(size) * (count.ceil_div(size) + 1), cost.estimate(count))
}

// Counts the rechecks that can join a batch of all the waiting listings. They may use half of the
// margin, or waking up a moment late would squeeze out the very ones that the wait allowed for. And
// they aren't expected to take a batch past half of the deadline, so that a listing that arrives
// just after it has left can sit through it, and then through its own.
fn count_rechecks(policy: Policy, demand: Demand, cost: Cost, now: MonotonicTime) -> Size {
  claim result <= demand.rechecks.size
  claim if result > 0 {
    demand.waiting.size + result <= policy.limits.max_items
      and bytes_of(demand.waiting) + demand.rechecks[..result].sum() < policy.limits.max_bytes
      and all_on_time(demand.waiting, now + cost.estimate(demand.waiting.size + result))
      and cost.estimate(demand.waiting.size + result) <= policy.timeout
      and cost.hope(demand.waiting.size + result) <= policy.deadline / 2
  }

  deadline = earliest_deadline(demand.waiting) else return 0
  longest = min(deadline - now - policy.margin() / 2, policy.timeout - policy.timeout / 10)
  var bytes = demand.waiting.sum(listing => listing.bytes)
  for count, recheck_bytes in demand.rechecks {
    size = demand.waiting.size + count + 1
    bytes += recheck_bytes
    if not policy.limits.allow(size, bytes) or cost.estimate(size) > longest { return count }
    if cost.hope(size) > policy.deadline / 2 { return count }
  }

  demand.rechecks.size
}

// Waiting is worth it while another listing is likely to come in time to join the batch, and only
// if there's a fixed cost to share. Below a tenth of the batch's time, there's little to gain.
fn worth_waiting_until(policy: Policy, demand: Demand, size: Int, cost: Cost) -> MonotonicTime? {
  gap = try demand.arrival_gap
  if cost.fixed * 9 <= cost.per_item * size { return none }
  try earliest_deadline(demand.waiting) - cost.estimate(size + 1) - policy.margin() - gap
}

pub fn earliest_deadline(waiting: [Waiting]) -> MonotonicTime? {
  waiting.map(listing => listing.deadline).min()
}

// A smaller batch can save the listings at the front, but those behind them pay the fixed cost
// again. This picks the size that gets the most out on time, and the largest of those.
fn best_size(
  policy: Policy,
  waiting: [Waiting],
  room: Size,
  cost: Cost,
  now: MonotonicTime,
) -> Size {
  claim if room >= 1 { 1 <= result <= room }

  // Usually each listing is either past saving, or on time with the largest batch.
  max_items = policy.limits.max_items
  batches = 1 + (waiting.size - room).ceil_div(max_items)
  soonest = now + cost.estimate(1)
  latest = now + cost.estimate(min(waiting.size, max_items)) * batches
  if not waiting.any(listing => soonest <= listing.deadline < latest) { return room }

  deadlines = Deadlines.new(waiting.map(listing => listing.deadline))
  var best = room, most = count_on_time(policy, deadlines, room, cost, now)
  for size in reverse 1..room {
    if most == waiting.size { break }
    on_time = count_on_time(policy, deadlines, size, cost, now)
    if on_time > most {
      best = size
      most = on_time
    }
  }

  // Some will be late, and this batch would teach nothing. One more listing may save them.
  trial = cost.trial_size()
  if max(best, most) < trial <= room
      and deadlines.count_missed(0, trial, now + cost.hope(trial)) == 0 {
    return trial
  }

  best
}

// Counts the listings that would be on time if the first batch had `first_size` of them, and the
// rest followed in full batches on the same checker.
fn count_on_time(
  policy: Policy,
  deadlines: Deadlines,
  first_size: Size,
  cost: Cost,
  now: MonotonicTime,
) -> Int {
  var on_time = 0, done = now, start = 0, size = first_size
  while size > 0 {
    done += cost.estimate(size)
    on_time += size - deadlines.count_missed(start, start + size, done)
    start += size
    size = min(deadlines.size() - start, policy.limits.max_items)
  }

  on_time
}
