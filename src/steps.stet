// Says what to do next: send a batch, start or kill a checker, or sleep.
part of dispatcher

// After a late verdict, rechecks stand aside for this many deadlines.
const recheck_pause = 30

pub type Step =
  | send(checker: Size, Batch)
  | start(checker: Size)
  | time_out(checker: Size)       // It has taken too long, so its process has to be killed.
  | sleep(until: MonotonicTime?)  // There's nothing to do until then, or the next event.

// Call this after any event, and again until it says to sleep.
pub fn Dispatcher.next_step(edit self, now: MonotonicTime) -> Step {
  // A batch has the limits that were asked for, and only the latest revisions.
  claim if result is :send(_, packed) {
    packed.limits == old @policy.limits
      and every listing in packed.listings { @catalog.latest(listing.id) == listing }
  }

  // A checker isn't sent several listings that it's expected to be killed over.
  claim if result is :send(index, packed) {
    (old self).may_take((old self).checkers[index], packed.listings.size)
  }

  // A listing that's sent leaves its queue, so that it isn't sent again while it's being checked.
  claim if result is :send(_, packed) {
    every listing in packed.listings { @catalog.is_out(listing.id) }
  }

  // The checker that it's for will only be believed about the listings in it.
  claim if result is :send(index, packed) {
    every id: Text {
      if @checkers[index].unanswered_listing(id) is some(listing) { packed.listings.has(listing) }
    }
  }

  // A seller isn't put at risk with a checker that has just failed, if a sound one would do.
  claim if result is :send(index, _) { (old self).may_choose(index, now) }

  // A retry at the front of the queue only goes to one that has failed if no sound one is running.
  claim if result is :send(index, packed) { (old self).may_retry_on(index, packed) }

  // A recheck that a checker has failed on can't drag another down with it.
  claim if result is :send(_, packed) { (old self).keeps_apart(packed) }
  claim if result is :send(index, packed) { (old self).notes_rechecks(packed, @checkers[index]) }

  // A checker that has just failed can't get owed rechecks blamed while a sound one is running.
  claim if result is :send(index, packed) { (old self).may_finish_on(index, packed) }

  // Rechecks make no new listing late, and nor does holding back a batch that could go now.
  claim if result is :send(index, packed) {
    (old self).may_recheck(index, packed, now) or (old self).may_finish(packed)
  }

  claim if result is :sleep(until) and any one in @checkers { @could_send_to(one) } {
    until is some(time) and @may_hold(time)
  }

  // For 30 deadlines after a late verdict, no recheck joins a batch, or loses its place.
  claim if result is :send(_, packed) { (old self).respects_pause(packed, @catalog, now) }

  // While a seller is waiting, it only sleeps with no alarm if all the checkers are being killed.
  claim if result is :sleep(none) and any id: Text { @catalog.deadline(id) is not none } {
    every one in @checkers { one.is_stopping() }
  }

  // Once sellers are answered, only the pause keeps an idle checker from owed rechecks that it may
  // take.
  claim if result is :sleep(until) and @could_finish() {
    @last_late_verdict is some(late)
      and until is some(time)
      and time <= late + @policy.deadline * 30
  }

  // It never sleeps through the time when a checker that hangs has to be replaced.
  claim if result is :sleep(until) {
    every one in @checkers {
      if one.busy_since() is some(sent) {
        until is some(time) and now < time <= sent + @policy.timeout
      }
    }
  }

  // What a checker that's timed out had is taken back.
  claim if result is :time_out(index) { not @checkers[index].is_busy() }

  alarms = @checkers.map(one => one.alarm(@policy.timeout))
  if alarms.find_where(alarm => alarm is some(time) and time <= now) is some(index) {
    return @answer_alarm(index, now)
  }

  step = if @has_only_rechecks_left() { @next_recheck_batch(now) } else { @next_batch(now) }
  :sleep(until) = step else return step
  prove every at, one in @checkers { alarms[at] == one.alarm(@policy.timeout) }
  prove every one in @checkers {
    one.is_idle() or one.is_stopping() or one.alarm(@policy.timeout) is not none
  }

  prove if until is none and @catalog.queue().size > 0 and @checkers.any(one => one.is_idle()) {
    any one in @checkers { one.is_busy() }
  }

  prove every id: Text {
    if @catalog.is_out(id) {
      any one in @checkers { one.is_busy() }
    }
  }

  prove every id: Text {
    if @catalog.is_waiting(id) { @catalog.queue().size > 0 }
  }

  :sleep((alarms + [until]).filter_map(time => time).min())
}

fn Dispatcher.answer_alarm(edit self, index: Size, now: MonotonicTime) -> Step {
  if @checkers[index].is_down() {
    @checkers[index].start(now)
    return :start(index)
  }

  @checkers[index].note_timeout()
  @dismiss(index, now)
  :time_out(index)
}

// Its claims are for the proof of `next_step`, which says what they mean.
fn Dispatcher.next_batch(edit self, now: MonotonicTime) -> Step {
  claim result is :send(_, _) | :sleep(_)
  claim if result is :send(index, packed) {
    every id: Text {
      if @checkers[index].unanswered_listing(id) is some(listing) { packed.listings.has(listing) }
    }
  }

  claim if result is :send(_, packed) {
    packed.limits == @policy.limits
      and every listing in packed.listings { @catalog.latest(listing.id) == listing }
  }

  claim if result is :send(index, packed) {
    (old self).may_take((old self).checkers[index], packed.listings.size)
  }

  claim if result is :send(index, _) { (old self).may_choose(index, now) }
  claim if result is :send(index, packed) { (old self).may_retry_on(index, packed) }
  claim if result is :send(index, packed) { (old self).may_recheck(index, packed, now) }
  claim if result is :send(_, packed) { (old self).keeps_apart(packed) }
  claim if result is :send(index, packed) { (old self).notes_rechecks(packed, @checkers[index]) }
  claim if result is :sleep(until) and any one in @checkers { @could_send_to(one) } {
    until is some(time) and @may_hold(time)
  }

  claim if result is :send(_, packed) {
    every listing in packed.listings { @catalog.is_out(listing.id) }
  }

  claim if result is :send(_, packed) { (old self).respects_pause(packed, @catalog, now) }
  claim if result is :sleep(_) { identical(self, old self) }
  claim if result is :sleep(some(time)) { now < time }
  claim if result is :sleep(none)
      and @catalog.queue().size > 0
      and @checkers.any(one => one.is_idle()) {
    any one in @checkers { one.is_busy() }
  }

  if @catalog.waiting_count() == 0 or not @checkers.any(one => one.is_idle()) {
    return :sleep(none)
  }

  skipped = @retries_to_skip() else return :sleep(none)
  front = @catalog.front(skipped + @policy.lookahead())
  demand = @demand(front, skipped, now)
  chosen = choice.for_new_listings(@checkers, @policy, demand.waiting, now)
  match @decide(@checkers[chosen.index], demand, front, now) {
    :wait(until) => :sleep(until)
    :send(planned) => {
      // The prover can do without these two, but only by a long search.
      prove bytes_of(@catalog.queue()[skipped..skipped + planned.new])
        == demand.waiting[..planned.new].sum(listing => listing.bytes)
      prove bytes_of(@catalog.recheck_queue()[..planned.rechecks])
        == demand.rechecks[..planned.rechecks].sum()

      packed = pack(edit @catalog, @policy.limits, skipped, planned)
      if is_first_recheck_too_large(demand, planned, packed) { @catalog.pass_over(now) }
      @checkers[chosen.index].begin(packed, planned.rechecks, now, chosen.is_timed_afresh)
      :send(chosen.index, packed)
    }
  }
}

// Retries that have to wait for a sound checker let the listings behind them go first. Returns none
// if there's no such listing.
fn Dispatcher.retries_to_skip(self) -> Size? {
  if choice.must_failed_work_wait(@checkers) { @catalog.first_non_retry() } else { 0 }
}

// What the next batch could hold. One that skips retries takes no rechecks, and doesn't wait for
// company.
fn Dispatcher.demand(self, front: [Waiting], skipped: Size, now: MonotonicTime) -> Demand {
  if skipped > 0 {
    return Demand { waiting: front[skipped..], arrival_gap: none }
  }

  is_paused = @paused_until(now) is not none
  Demand {
    waiting: front,
    arrival_gap: if @is_input_open { @arrival_gap } else { none },
    rechecks: if is_paused { [] } else { @catalog.due(@policy.limits.max_items, now) },
  }
}

// Plans a batch for an `idle` checker. But if that would make a listing late, and a busy checker
// wouldn't, the queue waits. Unlike the `demand`, the queue's `front` has any skipped retries.
fn Dispatcher.decide(
  self,
  idle: Checker,
  demand: Demand,
  front: [Waiting],
  now: MonotonicTime,
) -> Decision {
  proved require @catalog.starts_with(front)

  policy = Policy { ..@policy, limits: @limits_for(idle) }
  may_have_stalled = idle.pace.may_have_stalled(@policy.timeout)
  decision = plan.decide(policy, demand, idle.cost(), now, may_have_stalled)
  if decision is :send(planned)
      and idle.cost() is some(cost)
      and plan.is_too_slow(policy.limits, demand.waiting, planned, cost, now)
      and @rescue_time(front, now) is some(time) {
    return :wait(time)
  }

  decision
}

fn is_first_recheck_too_large(demand: Demand, planned: Plan, packed: Batch) -> Bool {
  planned.rechecks == 0
    and demand.rechecks.first() is some(bytes)
    and not packed.has_bytes_for(bytes)
}

// Whether a recheck is owed, and every new listing has its answer.
fn Dispatcher.has_only_rechecks_left(self) -> Bool {
  claim result == (@has_answered_sellers() and @catalog.first_owed() is not none)

  @catalog.waiting_count() == 0
    and @catalog.first_owed() is not none
    and not @checkers.any(one => one.has_unanswered(id => @catalog.is_checking(id)))
}

// Its claims are for the proof of `next_step` too.
fn Dispatcher.next_recheck_batch(edit self, now: MonotonicTime) -> Step {
  proved require @has_only_rechecks_left()
  claim if result is :send(_, packed) { (old self).may_finish(packed) }
  claim if result is :send(index, packed) {
    (old self).may_take((old self).checkers[index], packed.listings.size)
  }

  claim if result is :send(index, _) { (old self).may_choose(index, now) }
  claim if result is :sleep(_) { identical(self, old self) }
  claim if result is :send(_, packed) { (old self).keeps_apart(packed) }
  claim if result is :send(index, packed) { (old self).notes_rechecks(packed, @checkers[index]) }
  claim if result is :send(index, packed) { (old self).may_finish_on(index, packed) }
  claim if result is :sleep(some(time)) { now < time }
  claim if result is :send(_, packed) {
    every listing in packed.listings { @catalog.is_out(listing.id) }
  }

  if not @checkers.any(one => one.is_idle()) { return :sleep(none) }
  if @paused_until(now) is some(time) { return :sleep(time) }

  index = choice.for_rechecks(@checkers, @policy, now)
  packed = if choice.must_failed_work_wait(@checkers) {
    pack_unfailed_recheck(edit @catalog, @policy.limits) else return :sleep(none)
  } else {
    pack_owed(edit @catalog, @policy.limits, @limits_for(@checkers[index]).max_items)
  }

  @checkers[index].begin(packed, packed.listings.size, now)
  :send(index, packed)
}

// A batch that's cut to suit the timeout is full, just as if the item limit were lower.
fn Dispatcher.limits_for(self, checker: Checker) -> Limits {
  max_items = checker.pace.most_items(@policy.limits.max_items, @policy.timeout)
  Limits { ..@policy.limits, max_items }
}

// When the pause in the rechecks ends, if there's one.
fn Dispatcher.paused_until(self, now: MonotonicTime) -> MonotonicTime? {
  end = try @last_late_verdict + @policy.deadline * recheck_pause
  if now < end { end } else { none }
}
