// All of the dispatcher's state and rules. It's told what has happened and when, and says what to
// do next. It uses no ports, so tests can put it through any order of events.
part rescue, rules

import ./batch { Batch, Limits }
import ./catalog { Catalog, Purpose }
import ./checker { Checked, Checker }
import ./choice { Choice }
import ./cost { Cost, Span, a_larger_batch_is_never_quicker }
import ./packing { bytes_of, pack, pack_fresh_recheck, pack_owed }
import ./plan { Decision, Demand, Plan, Policy, Waiting }
import ./report { Ending, Outcome, Report, Summary }
import ./wire { Answer, BadLine, Event, Listing }

// After a late verdict, rechecks stand aside for this many deadlines.
const recheck_pause = 30

// `share_by` is the field that has a listing's seller, if sellers take turns.
pub data Settings {
  policy: Policy,
  recheck_after: Duration,
  share_by: Text? = none,
  finish_rechecks: Bool = false,
}

// Checkers are known by their position in `checkers`. For the claims, the clock has gone back if a
// listing was ever posted at an earlier time than the one before it.
pub type Dispatcher {
  policy: Policy,
  recheck_after: Duration,
  pub readonly share_by: Text?,
  finish_rechecks: Bool,
  checkers: List<Checker>,
  catalog: Catalog = Catalog.new(),
  last_arrival: MonotonicTime? = none,
  arrival_gap: Span = 0s,
  last_late_verdict: MonotonicTime? = none,
  reports: List<Report> = [],
  pub readonly is_input_open: Bool = true,
  pub readonly summary: Summary = Summary.new(),
  last_posted: ProofOnly<MonotonicTime> = proof_only(MonotonicTime.distant_past()),
  has_clock_gone_back: ProofOnly<Bool> = proof_only(false),
}
  // A listing that has left the queues is with a checker, which owes an answer about it.
  claim every id: Text {
    if @catalog.is_out(id) {
      any one in @checkers { one.owed(id) == @catalog.latest(id) }
    }
  }
  // `earliest_deadline_is_first` follows from this.
  claim if @share_by is none and not @has_clock_gone_back {
    @catalog.came_in_order and @catalog.last_deadline <= @last_posted + @policy.deadline
  }
  claim every method except [receive, submit, add_older] {
    @last_posted == old @last_posted and @has_clock_gone_back == old @has_clock_gone_back
  }
  // Rechecks are only owed with --finish-rechecks, and go by the time when the input ended.
  claim if @catalog.cutoff is not none { @finish_rechecks and not @is_input_open }
  claim every method except [close_input, drop_rechecks, abandon] {
    @catalog.cutoff == old @catalog.cutoff
  }
  // The limits and times that the other claims go by never change.
  claim every method {
    @policy == old @policy
      and @share_by == old @share_by
      and @finish_rechecks == old @finish_rechecks
  }
  // Only a line of input begins a wait, or ends one with no answer. `receive` says how.
  claim every method except [receive, submit, add_older, remove, announce, take_reports] {
    @loses_nothing(old self)
  }
  // An owed recheck is only dropped by `drop_rechecks` or `abandon`. The other exceptions take a
  // line, which comes before anything is owed, or hand over reports.
  claim every method except [
    drop_rechecks,
    abandon,
    receive,
    submit,
    add_older,
    remove,
    take_reports,
  ] { @drops_no_recheck(old self) }
  // Only a checker's answer leads to a verdict of allowed or prohibited.
  claim every method except [hear, announce, take_reports] { @adds_no_verdict(old self) }
  // And only that begins a pause in the rechecks. Nothing cuts one short.
  claim every method except [hear, announce] { @last_late_verdict == old @last_late_verdict }
  // No failure is held against a listing while a checker is still loading for the first time. The
  // exceptions take a line or an answer, end the run, or hand over reports.
  claim every method except [
    receive,
    submit,
    add_older,
    remove,
    check_size,
    hear,
    give_up_on,
    announce,
    abandon,
    take_reports,
  ] {
    if (old self).awaits_a_first_start() { @blames_nobody(old self) }
  }

// Without --share-by, the front of the queue always has the earliest deadline, retries included.
pub proof fn Dispatcher.earliest_deadline_is_first(self) {
  require @share_by is none and not @has_clock_gone_back
  claim @catalog.is_earliest_first()

  @catalog.order_is_kept()
}

pub type Step =
  | send(checker: Size, Batch)
  | start(checker: Size)
  | time_out(checker: Size)       // It has taken too long, so its process has to be killed.
  | sleep(until: MonotonicTime?)  // There's nothing to do until then, or the next event.

pub fn Dispatcher.new(settings: Settings, checker_count: Size) -> Dispatcher {
  // The claims go by the limits and times that were asked for.
  claim result.policy == settings.policy and result.share_by == settings.share_by
  claim result.finish_rechecks == settings.finish_rechecks and not result.has_clock_gone_back
  claim every one in result.checkers { one.is_on_first_start }

  Settings { policy, recheck_after, share_by, finish_rechecks } = settings
  checkers = List.filled(checker_count, Checker.new())
  Dispatcher { policy, recheck_after, share_by, finish_rechecks, checkers }
}

// Takes a line of input. If it fails, the line is counted and has no other effect.
pub fn Dispatcher.receive(edit self, line: [u8], now: MonotonicTime) {
  // A line that can be read has its effect, and is only refused if it reuses a known revision.
  claim if not line.trim().is_empty()
      and wire.parse_input(line, @share_by) returns (event, listing) {
    @has_received(event, listing, now, old self)
      and (succeeds or (old @catalog).latest(listing.id)?.revision == listing.revision)
  }

  // Whatever kind of line brought a listing, sending that line again gets it another try if it was
  // given up on.
  claim if not line.trim().is_empty()
      and wire.parse_input(line, @share_by) returns (event, listing) {
    if event != :removed and (old self).has_given_up_on(listing) and @fits(listing) {
      @catalog.is_queued(listing.id)
    }
  }

  // Any other line is blank or refused, and changes no listing.
  claim if succeeds and not line.trim().is_empty() { wire.parse_input(line, @share_by) succeeds }
  claim if fails or line.trim().is_empty() { @loses_nothing(old self) }

  claim @follows_clock(now, old self)

  if line.trim().is_empty() { return }
  {
    (event, listing) = wire.parse_input(line, @share_by)
    match event {
      :posted => @submit(listing, now)
      :older => @add_older(listing, now)
      :removed => @remove(listing, now)
    }
  } catch e {
    @summary.refused_lines += 1
    fail e
  }
}

// A revision that's later than the known one is an edit, whatever its line calls it.
fn Dispatcher.add_older(edit self, listing: Listing, now: MonotonicTime) {
  proved require if @share_by is none { listing.seller == :market }
  claim @follows_clock(now, old self)
  claim succeeds and @has_received(:older, listing, now, old self)

  if @catalog.latest(listing.id) is some(known) {
    if listing.revision > known.revision { return @submit(listing, now) }
    if listing != known or not @catalog.is_set_aside(listing.id) { return }
  }

  @catalog.add_older(listing, now)
  @check_size(listing, now)
}

fn Dispatcher.remove(edit self, listing: Listing, now: MonotonicTime) {
  claim @has_received(:removed, listing, now, old self)

  known = @catalog.latest(listing.id) else return
  if known.revision > listing.revision { return }
  if @catalog.remove(listing.id) is some(wait) {
    @summary.end_wait(:superseded, now - wait.deadline, wait.seller)
  }
}

fn Dispatcher.submit(edit self, listing: Listing, now: MonotonicTime) {
  proved require if @share_by is none { listing.seller == :market }
  claim @follows_clock(now, old self)
  claim @has_received(:posted, listing, now, old self)
  claim if fails {
    (old @catalog).latest(listing.id)?.revision == listing.revision and @loses_nothing(old self)
  }

  @has_clock_gone_back = proof_only(@has_clock_gone_back or now < @last_posted)
  @last_posted = proof_only(now)
  match @catalog.submit(listing, now + @policy.deadline) {
    :queued => @note_arrival(now)
    :overtook(wait) => {
      @summary.end_wait(:superseded, now - wait.deadline, wait.seller)
      @note_arrival(now)
    }
    :replaced => {}
    :outdated => return
    :conflict => fail BadLine { why: "that revision came before with other contents" }
  }

  @check_size(listing, now)
}

fn Dispatcher.check_size(edit self, listing: Listing, now: MonotonicTime) {
  proved require @catalog.is_queued(listing.id) and @catalog.latest(listing.id) == listing
  claim if @fits(listing) {
    identical(self, old self)
  } else {
    @catalog.stage(listing.id) == :set_aside
  }

  if not @policy.limits.allow(1, batch.bytes_for(listing)) {
    @give_up_on(listing, "it's too large for a batch", now)
  }
}

// Keeps a moving average of the time between listings. One long silence is enough to stop the
// waiting for company, and a longer one counts the same, so that it's soon forgotten.
fn Dispatcher.note_arrival(edit self, now: MonotonicTime) {
  if @last_arrival is some(last) {
    @arrival_gap += (min(now - last, @policy.deadline * 4) - @arrival_gap) / 4
  }

  @last_arrival = now
}

// No more listings will come, so those that are waiting needn't wait for company.
pub fn Dispatcher.close_input(edit self, now: MonotonicTime) {
  // With --finish-rechecks, the run now owes just the rechecks that are due.
  claim if old @is_input_open {
    every id: Text {
      @catalog.owes(id) == (@finish_rechecks and (old @catalog).is_due(id, now))
    }
  }

  if @is_input_open and @finish_rechecks { @catalog.set_cutoff(now) }
  @is_input_open = false
}

// Lets the run end without the rechecks that were due when its input was closed.
pub fn Dispatcher.drop_rechecks(edit self) { @catalog.set_cutoff(none) }

pub fn Dispatcher.is_finished(self) -> Bool {
  // The run doesn't end while any seller is waiting for an answer.
  claim if result {
    every id: Text { @catalog.deadline(id) is none }
  }

  // Or while a recheck is owed.
  claim if result {
    every id: Text { not @catalog.owes(id) }
  }

  not @is_input_open
    and @catalog.waiting_count() == 0
    and @catalog.first_owed() is none
    and not @checkers.any(one => one.is_busy())
}

// Counts each listing that's overdue as late, as if its verdict came now.
pub fn Dispatcher.summary_at(self, now: MonotonicTime) -> Summary {
  // A deadline counts as missed from when it passes, whether or not the seller has had an answer.
  claim result.missed() == @summary.missed() + @catalog.count_overdue(now)
  claim result.on_time == @summary.on_time

  var summary = @summary
  for at, wait in @catalog.overdue(now) {
    invariant summary.missed() == @summary.missed() + at and summary.on_time == @summary.on_time

    summary.end_wait(:verdict, now - wait.deadline, wait.seller)
  }

  summary
}

// Takes a line that a checker wrote. Fails if the checker has broken the protocol.
pub fn Dispatcher.hear(edit self, index: Size, line: [u8], now: MonotonicTime) {
  // A report says what the checker said, about the listing that it was sent, and only if that's
  // still the latest revision.
  claim @reports == old @reports
    or (@reports.last() is some(report)
      and @reports == old @reports + [report]
      and repeats(report, wire.parse_answer(line))
      and (old self).checkers[index].owed(report.id) is some(sent)
      and sent.revision == report.revision
      and @catalog.latest(report.id) == sent)

  // It says that it's late if, and only if, the seller's deadline has passed.
  claim if @reports.get(old @reports.size) is some(report) {
    (report.late_ms is not none)
      == ((old @catalog).deadline(report.id) is some(deadline) and deadline < now)
  }

  // Each late verdict begins the pause in the rechecks afresh, and no other does.
  claim @last_late_verdict
    == if @reports.get(old @reports.size)?.late_ms is not none {
      some(now)
    } else {
      old @last_late_verdict
    }

  // And such an answer is always reported, if the listing is still out.
  claim if not line.trim().is_empty()
      and wire.parse_answer(line) returns answer
      and (old self).checkers[index].owed(answer.id) is some(sent)
      and sent.revision == answer.revision
      and (old @catalog).latest(answer.id) == sent
      and (old @catalog).is_out(answer.id) {
    succeeds and @reports.size == old @reports.size + 1 and @catalog.deadline(answer.id) is none
  }

  Checked { listing, answer } = @checkers[index].hear(line, now) else return
  purpose = @catalog.settle(listing, now + @recheck_after) else return
  @announce(listing, purpose, Outcome.of(answer.verdict), answer.reason, now)
}

fn Dispatcher.give_up_on(edit self, listing: Listing, reason: Str, now: MonotonicTime) {
  proved require @catalog.is_queued(listing.id) and @catalog.latest(listing.id) == listing
  claim @catalog.stage(listing.id) == :set_aside
  claim @catalog.latest(listing.id) == (old @catalog).latest(listing.id)
  claim @catalog.differs_only_in(listing.id, old @catalog)
  claim every id: Text {
    @recheck_answers(id) == (old self).recheck_answers(id)
      or (id == listing.id and (old @catalog).deadline(id) is none)
  }

  purpose = @catalog.set_aside(listing.id) else panic("only a queued listing is given up on")
  @announce(listing, purpose, :unchecked, reason, now)
}

fn Dispatcher.announce(
  edit self,
  listing: Listing,
  purpose: Purpose,
  outcome: Outcome,
  reason: Text?,
  now: MonotonicTime,
) {
  match purpose {
    :new(deadline) => {
      ending: Ending = if outcome == :unchecked { :unchecked } else { :verdict }
      @summary.end_wait(ending, now - deadline, listing.seller)
      @reports.push(Report.new(listing, outcome, reason, now - deadline))
      if outcome != :unchecked and now > deadline { @last_late_verdict = now }
    }
    :recheck => {
      if outcome == :unchecked { @summary.rechecks_given_up += 1 } else { @summary.rechecked += 1 }
      @reports.push(Report.of_recheck(listing, outcome, reason))
    }
  }
}

// Takes back a checker's work. It's started again once `note_exit` says that its process has gone.
pub fn Dispatcher.dismiss(edit self, index: Size, now: MonotonicTime) {
  claim @checkers.size == old @checkers.size and not @checkers[index].is_busy()
  claim every other, one in @checkers { other == index or identical(one, (old @checkers)[other]) }

  // A recheck is never given up on for a batch that held another recheck.
  claim @spares_shared((old @checkers)[index], old self)

  // A checker that's still loading may yet manage what this one can't.
  is_excused = @checkers.any(one => one.is_on_first_start)
  unanswered = @checkers[index].unanswered()
  for position, listing in unanswered {
    invariant @loses_nothing(old self) and @adds_no_verdict(old self)
    invariant @drops_no_recheck(old self)
    invariant @spares_shared(@checkers[index], old self)
    invariant if is_excused { @blames_nobody(old self) }
    invariant every done in unanswered[..position] {
      not @catalog.is_out(done.id) or @catalog.latest(done.id) != done
    }

    // Rechecks are spread over the next period, since no two of them may share a batch.
    recheck_at = now + @recheck_after / unanswered.size * (position + 1)

    // A shared batch can be a recheck's third failure, if it was removed and sent in again since.
    is_shared =
      not @catalog.is_checking(listing.id) and @checkers[index].has_recheck_besides(listing.id)
    if @catalog.put_back(listing, unanswered.size, recheck_at, is_excused) and not is_shared {
      prove @catalog.deadline(listing.id) is not none
        or every other in @checkers[index].rechecks() { other == listing.id }
      @give_up_on(listing, "checkers keep failing on it", now)
    }
  }

  @checkers[index].stop(now)
}

pub fn Dispatcher.note_exit(edit self, index: Size, now: MonotonicTime) {
  @dismiss(index, now)
  @checkers[index].end(now)
}

pub fn Dispatcher.is_hopeless(self) -> Bool { @checkers.all(one => one.is_hopeless()) }

// Finishes at once, and reports every new listing that has no verdict as unchecked.
pub fn Dispatcher.abandon(edit self, reason: Str, now: MonotonicTime) {
  // No seller is left waiting.
  claim every id: Text { @catalog.deadline(id) is none }

  @close_input(now)
  @drop_rechecks()
  for index in 0..@checkers.size {
    invariant @loses_nothing(old self) and @adds_no_verdict(old self)

    @dismiss(index, now)
  }

  waiting = @catalog.first_waiting(@catalog.waiting_count())
  for position, listing in waiting {
    invariant every one in @checkers { not one.is_busy() }
    invariant every left in waiting[position..] {
      @catalog.is_waiting(left.id) and @catalog.latest(left.id) == left
    }

    invariant every id: Text {
      if @catalog.is_waiting(id) { waiting[position..].any(left => left.id == id) }
    }

    @give_up_on(listing, reason, now)
  }
}

pub fn Dispatcher.take_reports(edit self) -> List<Report> {
  // Each report is handed over once.
  claim result == old @reports and @reports.is_empty()
  claim identical(self, Dispatcher { ..old self, reports: @reports })

  replace(edit @reports, [])
}

// Call this after any event, and again until it says to sleep.
pub fn Dispatcher.next_step(edit self, now: MonotonicTime) -> Step {
  // A batch has the limits that were asked for, and only the latest revisions.
  claim if result is :send(_, packed) {
    packed.limits == old @policy.limits
      and every listing in packed.listings { @catalog.latest(listing.id) == listing }
  }

  // A checker isn't sent several listings that it's expected to be killed over.
  claim if result is :send(index, packed) {
    (old self).may_take((old self).checkers[index], packed.listings.size)
  }

  // A listing that's sent leaves its queue, so that it isn't sent again while it's being checked.
  claim if result is :send(_, packed) {
    every listing in packed.listings { @catalog.is_out(listing.id) }
  }

  // The checker that it's for will only be believed about the listings in it.
  claim if result is :send(index, packed) {
    every id: Text {
      if @checkers[index].owed(id) is some(listing) { packed.listings.has(listing) }
    }
  }

  // A seller isn't put at risk with a checker that has just failed, if a sound one would do.
  claim if result is :send(index, _) { (old self).may_choose(index, now) }

  // A retry at the front of the queue only goes to one that has failed if no sound one is running.
  claim if result is :send(index, packed) { (old self).may_retry_on(index, packed) }

  // A recheck that a checker has failed on can't drag another down with it.
  claim if result is :send(_, packed) { (old self).keeps_apart(packed) }
  claim if result is :send(index, packed) { (old self).notes_rechecks(packed, @checkers[index]) }

  // A checker that has just failed can't get owed rechecks blamed while a sound one is running.
  claim if result is :send(index, packed) { (old self).may_finish_on(index, packed) }

  // Rechecks make no new listing late, and nor does holding back a batch that could go now.
  claim if result is :send(index, packed) {
    (old self).may_recheck(index, packed, now) or (old self).may_finish(packed)
  }

  claim if result is :sleep(until) and any one in @checkers { @could_send_to(one) } {
    until is some(time) and @may_hold(time)
  }

  // For 30 deadlines after a late verdict, no recheck joins a batch, or loses its place.
  claim if result is :send(_, packed) { (old self).respects_pause(packed, @catalog, now) }

  // While a seller is waiting, it only sleeps with no alarm if all the checkers are being killed.
  claim if result is :sleep(none) and any id: Text { @catalog.deadline(id) is not none } {
    every one in @checkers { one.is_stopping() }
  }

  // Once sellers are answered, only the pause keeps an idle checker from owed rechecks that it may
  // take.
  claim if result is :sleep(until) and @could_finish() {
    @last_late_verdict is some(late)
      and until is some(time)
      and time <= late + @policy.deadline * 30
  }

  // It never sleeps through the time when a checker that hangs has to be replaced.
  claim if result is :sleep(until) {
    every one in @checkers {
      if one.busy_since() is some(sent) {
        until is some(time) and now < time <= sent + @policy.timeout
      }
    }
  }

  // What a checker that's timed out had is taken back.
  claim if result is :time_out(index) { not @checkers[index].is_busy() }

  alarms = @checkers.map(one => one.alarm(@policy.timeout))
  if alarms.find_where(alarm => alarm is some(time) and time <= now) is some(index) {
    return @answer_alarm(index, now)
  }

  step = if @has_only_rechecks_left() { @next_recheck_batch(now) } else { @next_batch(now) }
  :sleep(until) = step else return step
  prove every at, one in @checkers { alarms[at] == one.alarm(@policy.timeout) }
  prove every one in @checkers {
    one.is_idle() or one.is_stopping() or one.alarm(@policy.timeout) is not none
  }

  prove if until is none and @catalog.queue().size > 0 and @checkers.any(one => one.is_idle()) {
    any one in @checkers { one.is_busy() }
  }

  prove every id: Text {
    if @catalog.is_out(id) {
      any one in @checkers { one.is_busy() }
    }
  }

  prove every id: Text {
    if @catalog.is_waiting(id) { @catalog.queue().size > 0 }
  }

  :sleep((alarms + [until]).filter_map(time => time).min())
}

fn Dispatcher.answer_alarm(edit self, index: Size, now: MonotonicTime) -> Step {
  if @checkers[index].is_down() {
    @checkers[index].start(now)
    return :start(index)
  }

  @checkers[index].note_timeout()
  @dismiss(index, now)
  :time_out(index)
}

fn Dispatcher.next_batch(edit self, now: MonotonicTime) -> Step {
  claim if result is :send(index, packed) {
    (old self).may_take((old self).checkers[index], packed.listings.size)
  }

  claim if result is :send(index, _) { (old self).may_choose(index, now) }
  claim if result is :send(index, packed) { (old self).may_retry_on(index, packed) }
  claim if result is :send(index, packed) { (old self).may_recheck(index, packed, now) }
  claim if result is :send(_, packed) { (old self).keeps_apart(packed) }
  claim if result is :send(index, packed) { (old self).notes_rechecks(packed, @checkers[index]) }
  claim if result is :sleep(until) and any one in @checkers { @could_send_to(one) } {
    until is some(time) and @may_hold(time)
  }

  claim if result is :send(_, packed) {
    every listing in packed.listings { @catalog.is_out(listing.id) }
  }

  claim if result is :send(_, packed) { (old self).respects_pause(packed, @catalog, now) }
  claim if result is :sleep(_) { identical(self, old self) }
  claim if result is :sleep(some(time)) { now < time }

  if @catalog.waiting_count() == 0 or not @checkers.any(one => one.is_idle()) {
    return :sleep(none)
  }

  skipped = @retries_to_skip() else return :sleep(none)
  front = @catalog.front(skipped + @policy.lookahead())
  demand = @demand(front, skipped, now)
  chosen = choice.for_new_listings(@checkers, @policy, demand.waiting, now)
  match @decide(@checkers[chosen.index], demand, front, now) {
    :wait(until) => :sleep(until)
    :send(planned) => {
      packed = pack(edit @catalog, @policy.limits, skipped, planned)
      if is_first_recheck_too_large(demand, planned, packed) { @catalog.pass_over(now) }
      @checkers[chosen.index].begin(packed, planned.rechecks, now, chosen.is_timed_afresh)
      :send(chosen.index, packed)
    }
  }
}

// Retries that have to wait for a sound checker let the listings behind them go first. Returns none
// if there's no such listing.
fn Dispatcher.retries_to_skip(self) -> Size? {
  if choice.must_failed_work_wait(@checkers) { @catalog.first_fresh() } else { 0 }
}

// What the next batch could hold. One that skips retries takes no rechecks, and doesn't wait for
// company.
fn Dispatcher.demand(self, front: [Waiting], skipped: Size, now: MonotonicTime) -> Demand {
  if skipped > 0 {
    return Demand { waiting: front[skipped..], arrival_gap: none }
  }

  is_paused = @paused_until(now) is not none
  Demand {
    waiting: front,
    arrival_gap: if @is_input_open { @arrival_gap } else { none },
    rechecks: if is_paused { [] } else { @catalog.due(@policy.limits.max_items, now) },
  }
}

// Plans a batch for an `idle` checker. But if that would make a listing late, and a busy checker
// wouldn't, the queue waits. Unlike the `demand`, the queue's `front` has any skipped retries.
fn Dispatcher.decide(
  self,
  idle: Checker,
  demand: Demand,
  front: [Waiting],
  now: MonotonicTime,
) -> Decision {
  proved require @catalog.starts_with(front)

  policy = Policy { ..@policy, limits: @limits_for(idle) }
  may_have_stalled = idle.pace.may_have_stalled(@policy.timeout)
  decision = plan.decide(policy, demand, idle.cost(), now, may_have_stalled)
  if decision is :send(planned)
      and idle.cost() is some(cost)
      and plan.is_too_slow(policy.limits, demand.waiting, planned, cost, now)
      and @rescue_time(front, now) is some(time) {
    return :wait(time)
  }

  decision
}

fn is_first_recheck_too_large(demand: Demand, planned: Plan, packed: Batch) -> Bool {
  planned.rechecks == 0
    and demand.rechecks.first() is some(bytes)
    and not packed.has_bytes_for(bytes)
}

// Whether a recheck is owed, and every new listing has its answer.
fn Dispatcher.has_only_rechecks_left(self) -> Bool {
  claim result == (@has_answered_sellers() and @catalog.first_owed() is not none)

  @catalog.waiting_count() == 0
    and @catalog.first_owed() is not none
    and not @checkers.any(one => one.owes_any(id => @catalog.is_checking(id)))
}

fn Dispatcher.next_recheck_batch(edit self, now: MonotonicTime) -> Step {
  claim if result is :send(index, packed) {
    (old self).may_take((old self).checkers[index], packed.listings.size)
  }

  claim if result is :send(index, _) { (old self).may_choose(index, now) }
  claim if result is :sleep(_) { identical(self, old self) }
  claim if result is :send(_, packed) { (old self).keeps_apart(packed) }
  claim if result is :send(index, packed) { (old self).notes_rechecks(packed, @checkers[index]) }
  claim if result is :send(index, packed) { (old self).may_finish_on(index, packed) }

  if not @checkers.any(one => one.is_idle()) { return :sleep(none) }
  if @paused_until(now) is some(time) { return :sleep(time) }

  index = choice.for_rechecks(@checkers, @policy, now)
  packed = if choice.must_failed_work_wait(@checkers) {
    pack_fresh_recheck(edit @catalog, @policy.limits) else return :sleep(none)
  } else {
    pack_owed(edit @catalog, @policy.limits, @limits_for(@checkers[index]).max_items)
  }

  @checkers[index].begin(packed, packed.listings.size, now)
  :send(index, packed)
}

// A batch that's cut to suit the timeout is full, just as if the item limit were lower.
fn Dispatcher.limits_for(self, checker: Checker) -> Limits {
  max_items = checker.pace.most_items(@policy.limits.max_items, @policy.timeout)
  Limits { ..@policy.limits, max_items }
}

// When the pause in the rechecks ends, if there's one.
fn Dispatcher.paused_until(self, now: MonotonicTime) -> MonotonicTime? {
  end = try @last_late_verdict + @policy.deadline * recheck_pause
  if now < end { end } else { none }
}
