// All of the dispatcher's state and rules. It's told what has happened and when, and says what to
// do next. It uses no ports, so tests can put it through any order of events.
//
// This file has the state, and the claims that every method keeps. Each part has one of its jobs.
part intake, steps, rescue, answers, failures, rules

import ./batch { Batch, Limits }
import ./blame { Failure }
import ./catalog { Catalog, Purpose }
import ./checker { Checked, Checker }
import ./choice
import ./cost { Cost, Span, a_larger_batch_is_never_quicker }
import ./packing { bytes_of, pack, pack_unfailed_recheck, pack_owed }
import ./plan { Decision, Demand, Plan, Policy, Waiting }
import ./report { Ending, Outcome, Report, Summary }
import ./wire { Answer, BadLine, Event, Listing }

// `share_by` is the field that has a listing's seller, if sellers take turns.
pub data Settings {
  policy: Policy,
  recheck_after: Duration,
  share_by: Text? = none,
  finish_rechecks: Bool = false,
}

// Checkers are known by their position in `checkers`. For the claims, the clock has gone back if a
// listing was ever posted at an earlier time than the one before it.
pub type Dispatcher {
  policy: Policy,
  recheck_after: Duration,
  pub readonly share_by: Text?,
  finish_rechecks: Bool,
  checkers: List<Checker>,
  catalog: Catalog = Catalog.new(),
  last_arrival: MonotonicTime? = none,
  arrival_gap: Span = 0s,
  last_late_verdict: MonotonicTime? = none,
  reports: List<Report> = [],
  pub readonly is_input_open: Bool = true,
  pub readonly summary: Summary = Summary.new(),
  last_posted: ProofOnly<MonotonicTime> = proof_only(MonotonicTime.distant_past()),
  has_clock_gone_back: ProofOnly<Bool> = proof_only(false),
}
  // A listing that has left the queues is with a checker, which has yet to answer about it.
  claim every id: Text {
    if @catalog.is_out(id) {
      any one in @checkers { one.unanswered_listing(id) == @catalog.latest(id) }
    }
  }
  // `earliest_deadline_is_first` follows from this.
  claim if @share_by is none and not @has_clock_gone_back {
    @catalog.came_in_order and @catalog.last_deadline <= @last_posted + @policy.deadline
  }
  claim every method except [receive, submit, add_older] {
    @last_posted == old @last_posted and @has_clock_gone_back == old @has_clock_gone_back
  }
  // Rechecks are only owed with --finish-rechecks, and go by the time when the input ended.
  claim if @catalog.cutoff is not none { @finish_rechecks and not @is_input_open }
  claim every method except [close_input, drop_rechecks, abandon] {
    @catalog.cutoff == old @catalog.cutoff
  }
  // The limits and times that the other claims go by never change.
  claim every method {
    @policy == old @policy
      and @share_by == old @share_by
      and @finish_rechecks == old @finish_rechecks
  }
  // Only a line of input begins a wait, or ends one with no answer. `receive` says how.
  claim every method except [receive, submit, add_older, remove, announce, take_reports] {
    @loses_nothing(old self)
  }
  // An owed recheck is only dropped by `drop_rechecks` or `abandon`. The other exceptions take a
  // line, which comes before anything is owed, or hand over reports.
  claim every method except [
    drop_rechecks,
    abandon,
    receive,
    submit,
    add_older,
    remove,
    take_reports,
  ] { @drops_no_recheck(old self) }
  // Only a checker's answer leads to a verdict of allowed or prohibited.
  claim every method except [hear, announce, take_reports] { @adds_no_verdict(old self) }
  // And only that begins a pause in the rechecks. Nothing cuts one short.
  claim every method except [hear, announce] { @last_late_verdict == old @last_late_verdict }
  // No failure is held against a listing while a checker is still loading for the first time. The
  // exceptions take a line or an answer, end the run, or hand over reports.
  claim every method except [
    receive,
    submit,
    add_older,
    remove,
    check_size,
    hear,
    give_up_on,
    announce,
    abandon,
    take_reports,
  ] {
    if (old self).awaits_a_first_start() { @blames_nobody(old self) }
  }

// Without --share-by, the front of the queue always has the earliest deadline, retries included.
pub proof fn Dispatcher.earliest_deadline_is_first(self) {
  require @share_by is none and not @has_clock_gone_back
  claim @catalog.is_earliest_first()

  @catalog.order_is_kept()
}

pub fn Dispatcher.new(settings: Settings, checker_count: Size) -> Dispatcher {
  // The claims go by the limits and times that were asked for.
  claim result.policy == settings.policy and result.share_by == settings.share_by
  claim result.finish_rechecks == settings.finish_rechecks and not result.has_clock_gone_back
  claim every one in result.checkers { one.is_on_first_start }

  Settings { policy, recheck_after, share_by, finish_rechecks } = settings
  checkers = List.filled(checker_count, Checker.new())
  Dispatcher { policy, recheck_after, share_by, finish_rechecks, checkers }
}

// Lets the run end without the rechecks that were due when its input was closed.
pub fn Dispatcher.drop_rechecks(edit self) { @catalog.set_cutoff(none) }

pub fn Dispatcher.is_finished(self) -> Bool {
  // The run doesn't end while any seller is waiting for an answer.
  claim if result {
    every id: Text { @catalog.deadline(id) is none }
  }

  // Or while a recheck is owed.
  claim if result {
    every id: Text { not @catalog.owes(id) }
  }

  not @is_input_open
    and @catalog.waiting_count() == 0
    and @catalog.first_owed() is none
    and not @checkers.any(one => one.is_busy())
}
