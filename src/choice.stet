// Chooses which checker gets a batch. Checkers are known by their position.
import ./checker { Checker }
import ./plan { Policy, Waiting }

// A checker that has been idle for this many deadlines may be quicker than its estimate says.
const recovery_time = 5

// If the checker `is_timed_afresh`, its estimate will go by this batch alone.
pub data Choice { index: Size, is_timed_afresh: Bool = false }

// Whether retries and failed rechecks have to wait. They do while a sound checker is running and
// none is idle, so that a faulty one can't get them blamed.
pub fn must_failed_work_wait(checkers: [Checker]) -> Bool {
  checkers.any(one => one.is_sound()) and not checkers.any(one => one.is_sound() and one.is_idle())
}

// Chooses an idle checker for a batch from the front of `waiting`.
pub fn for_new_listings(
  checkers: [Checker],
  policy: Policy,
  waiting: [Waiting],
  now: MonotonicTime,
) -> Choice {
  proved require checkers.any(one => one.is_idle())
  claim result.index < checkers.size and checkers[result.index].is_idle()

  if second_chance(checkers, policy, waiting[0], now) is some(index) {
    return Choice { index, is_timed_afresh: true }
  }

  Choice { index: quickest(checkers, min(waiting.size, policy.limits.max_items), waiting[0], now) }
}

// Chooses an idle checker for a batch of only rechecks.
pub fn for_rechecks(checkers: [Checker], policy: Policy, now: MonotonicTime) -> Size {
  proved require checkers.any(one => one.is_idle())

  quickest(checkers, policy.limits.max_items, none, now)
}

// If the `first` listing is expected to be late anyway, it may as well show whether the checker
// that has been idle longest has recovered. That doesn't apply to a retry, or ahead of a checker
// that hasn't been timed.
fn second_chance(checkers: [Checker], policy: Policy, first: Waiting, now: MonotonicTime) -> Size? {
  if first.retry_size is not none
      or checkers.any(one => one.is_idle() and one.cost() is none)
      or checkers.any(one => one.could_meet(first.deadline, now)) {
    return none
  }

  index = try checkers.find_min_by(one => one.idle_since() else now)
  if try checkers[index].idle_since() + policy.deadline * recovery_time <= now {
    index
  } else {
    none
  }
}

// Returns the quickest idle checker. One that hasn't been timed goes first, or it never would be.
// But a sound one is preferred, for a retry or if it could be on time for the `first` new listing.
fn quickest(checkers: [Checker], size: Size, first: Waiting?, now: MonotonicTime) -> Size {
  proved require checkers.any(one => one.is_idle())
  claim result < checkers.size and checkers[result].is_idle()
  claim if checkers.any(one => one.is_idle() and is_preferred(one, first, now)) {
    checkers[result].is_sound()
  }

  idle = List.filled_by(checkers.size, index => index).filter(index => checkers[index].is_idle())
  preferred = idle.filter(index => is_preferred(checkers[index], first, now))
  candidates = if preferred.is_empty() { idle } else { preferred }
  candidates.min_by(index => checkers[index].cost()?.estimate(size) else 0s)
    else panic("a checker is idle")
}

fn is_preferred(checker: Checker, first: Waiting?, now: MonotonicTime) -> Bool {
  listing = first else return checker.is_sound()
  is_too_slow = checker.cost() is some(cost) and now + cost.estimate(1) > listing.deadline
  checker.is_sound() and (listing.retry_size is not none or not is_too_slow)
}
