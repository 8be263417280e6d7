// Turns what the checkers say into reports, and counts them in the summary.
part of dispatcher

// Takes a line that a checker wrote. Fails if the checker has broken the protocol.
pub fn Dispatcher.hear(edit self, index: Size, line: [u8], now: MonotonicTime) {
  // A report says what the checker said, about the listing that it was sent, and only if that's
  // still the latest revision.
  claim @reports == old @reports
    or (@reports.last() is some(report)
      and @reports == old @reports + [report]
      and repeats(report, wire.parse_answer(line))
      and (old self).checkers[index].unanswered_listing(report.id) is some(sent)
      and sent.revision == report.revision
      and @catalog.latest(report.id) == sent)

  // It says that it's late if, and only if, the seller's deadline has passed.
  claim if @reports.get(old @reports.size) is some(report) {
    (report.late_ms is not none)
      == ((old @catalog).deadline(report.id) is some(deadline) and deadline < now)
  }

  // Each late verdict begins the pause in the rechecks afresh, and no other does.
  claim @last_late_verdict
    == if @reports.get(old @reports.size)?.late_ms is not none {
      some(now)
    } else {
      old @last_late_verdict
    }

  // And such an answer is always reported, if the listing is still out.
  claim if not line.trim().is_empty()
      and wire.parse_answer(line) returns answer
      and (old self).checkers[index].unanswered_listing(answer.id) is some(sent)
      and sent.revision == answer.revision
      and (old @catalog).latest(answer.id) == sent
      and (old @catalog).is_out(answer.id) {
    succeeds and @reports.size == old @reports.size + 1 and @catalog.deadline(answer.id) is none
  }

  Checked { listing, answer } = @checkers[index].hear(line, now) else return
  purpose = @catalog.settle(listing, now + @recheck_after) else return
  @announce(listing, purpose, Outcome.of(answer.verdict), answer.reason, now)
}

fn Dispatcher.give_up_on(edit self, listing: Listing, reason: Str, now: MonotonicTime) {
  proved require @catalog.is_queued(listing.id) and @catalog.latest(listing.id) == listing
  claim @catalog.stage(listing.id) == :set_aside
  claim @catalog.latest(listing.id) == (old @catalog).latest(listing.id)
  claim @catalog.differs_only_in(listing.id, old @catalog)
  claim every id: Text {
    @recheck_answers(id) == (old self).recheck_answers(id)
      or (id == listing.id and (old @catalog).deadline(id) is none)
  }

  purpose = @catalog.set_aside(listing.id) else panic("only a queued listing is given up on")
  @announce(listing, purpose, :unchecked, reason, now)
}

fn Dispatcher.announce(
  edit self,
  listing: Listing,
  purpose: Purpose,
  outcome: Outcome,
  reason: Text?,
  now: MonotonicTime,
) {
  match purpose {
    :new(deadline) => {
      ending: Ending = if outcome == :unchecked { :unchecked } else { :verdict }
      @summary.end_wait(ending, now - deadline, listing.seller)
      @reports.push(Report.new(listing, outcome, reason, now - deadline))
      if outcome != :unchecked and now > deadline { @last_late_verdict = now }
    }
    :recheck => {
      if outcome == :unchecked { @summary.rechecks_given_up += 1 } else { @summary.rechecked += 1 }
      @reports.push(Report.of_recheck(listing, outcome, reason))
    }
  }
}

pub fn Dispatcher.take_reports(edit self) -> List<Report> {
  // Each report is handed over once.
  claim result == old @reports and @reports.is_empty()
  claim identical(self, Dispatcher { ..old self, reports: @reports })

  replace(edit @reports, [])
}

// Counts each listing that's overdue as late, as if its verdict came now.
pub fn Dispatcher.summary_at(self, now: MonotonicTime) -> Summary {
  // A deadline counts as missed from when it passes, whether or not the seller has had an answer.
  claim result.missed() == @summary.missed() + @catalog.count_overdue(now)
  claim result.on_time == @summary.on_time

  var summary = @summary
  for at, wait in @catalog.overdue(now) {
    invariant summary.missed() == @summary.missed() + at and summary.on_time == @summary.on_time

    summary.end_wait(:verdict, now - wait.deadline, wait.seller)
  }

  summary
}
