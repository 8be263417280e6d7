// The terms in which the dispatcher's claims state the rules in NOTES.md. None of this runs, and it
// mustn't be merged with the code that it judges. `was` is the dispatcher before a call.
part of dispatcher

// Whether no listing has been lost, changed or answered twice, and no answer has gone uncounted.
spec fn Dispatcher.loses_nothing(self, was: Dispatcher) -> Bool {
  @only_adds_reports(was) and @counts_reports(was, 0) and every id: Text { @accounts_for(id, was) }
}

// How many of the reports that haven't been taken answer this listing's seller.
spec fn Dispatcher.answers(self, id: Str) -> Int {
  @reports.count(report => report.id == id and report.recheck is none)
}

// Whether this listing has the revision that it had, and its seller is either waiting for the same
// deadline, or has been given exactly one answer. A seller who wasn't waiting has been given none.
spec fn Dispatcher.accounts_for(self, id: Str, was: Dispatcher) -> Bool {
  deadline = @catalog.deadline(id)
  answers = @answers(id) - was.answers(id)
  @catalog.latest(id) == was.catalog.latest(id)
    and if deadline == was.catalog.deadline(id) {
      answers == 0
    } else {
      deadline is none and answers == 1
    }
}

// Whether each recheck that was owed still is, unless it has been given an answer.
spec fn Dispatcher.drops_no_recheck(self, was: Dispatcher) -> Bool {
  every id: Text {
    if was.catalog.owes(id) {
      @catalog.owes(id) or @recheck_answers(id) > was.recheck_answers(id)
    }
  }
}

spec fn Dispatcher.recheck_answers(self, id: Str) -> Int {
  @reports.count(report => report.id == id and report.recheck == true)
}

// Whether no recheck has had an answer, if the `failed` checker's batch held any other recheck.
spec fn Dispatcher.spares_shared(self, failed: Checker, was: Dispatcher) -> Bool {
  every id: Text {
    @recheck_answers(id) == was.recheck_answers(id)
      or every other in failed.rechecks() { other == id }
  }
}

// Whether the earlier reports are still there, and each later one names the latest revision.
spec fn Dispatcher.only_adds_reports(self, was: Dispatcher) -> Bool {
  was.reports.is_prefix_of(@reports) and every at in was.reports.size..@reports.size {
    @catalog.latest(@reports[at].id)?.revision == @reports[at].revision
  }
}

spec fn Dispatcher.adds_no_verdict(self, was: Dispatcher) -> Bool {
  every at in was.reports.size..@reports.size { @reports[at].verdict == :unchecked }
}

// Whether the summary has counted each later answer to a seller, as missed if it's late or
// unchecked, and otherwise as on time. `dropped` more have missed their deadlines with no answer.
spec fn Dispatcher.counts_reports(self, was: Dispatcher, dropped: Int) -> Bool {
  missed = @reports.count(report => is_miss(report)) - was.reports.count(report => is_miss(report))
  met = @reports.count(report => is_on_time(report))
    - was.reports.count(report => is_on_time(report))
  @summary.late + @summary.unchecked == was.summary.late + was.summary.unchecked + missed + dropped
    and @summary.on_time == was.summary.on_time + met
}

spec fn is_miss(report: Report) -> Bool { report.recheck is none and not is_on_time(report) }

spec fn is_on_time(report: Report) -> Bool {
  report.recheck is none and report.late_ms is none and report.verdict != :unchecked
}

// Whether no listing has been given up on, or has come any closer to that.
spec fn Dispatcher.blames_nobody(self, was: Dispatcher) -> Bool {
  @reports == was.reports and every id: Text { @catalog.strikes(id) == was.catalog.strikes(id) }
}

spec fn Dispatcher.awaits_a_first_start(self) -> Bool {
  any one in @checkers { one.is_on_first_start }
}

spec fn repeats(report: Report, answer: Answer) -> Bool {
  report.id == answer.id
    and report.revision == answer.revision
    and (report.verdict == :allowed) == (answer.verdict == :allowed)
    and (report.verdict == :prohibited) == (answer.verdict == :prohibited)
    and report.reason == answer.reason
}

// Whether the clock only counts as having gone back if `now` is before a time that it gave earlier.
spec fn Dispatcher.follows_clock(self, now: MonotonicTime, was: Dispatcher) -> Bool {
  (@last_posted == now or @last_posted == was.last_posted)
    and if @has_clock_gone_back { was.has_clock_gone_back or now < was.last_posted }
}

spec fn Dispatcher.fits(self, listing: Listing) -> Bool {
  listing.line.size + 2 <= @policy.limits.max_bytes
}

spec fn Dispatcher.has_given_up_on(self, listing: Listing) -> Bool {
  @catalog.latest(listing.id) == listing and @catalog.stage(listing.id) == :set_aside
}

// Whether a line brings a revision that a seller will wait for: a new listing, an edit, or another
// try at one that went unchecked.
spec fn Dispatcher.is_news(self, event: Event, listing: Listing) -> Bool {
  known = @catalog.latest(listing.id) else return event == :posted
  is_retry = event == :posted and @has_given_up_on(listing)
  event != :removed and (known.revision < listing.revision or is_retry)
}

// Whether this is now its listing's only revision, and is waiting to be sent, with the deadline of
// any revision that was waiting. If no batch could hold it, it has been answered instead.
spec fn Dispatcher.has_taken_in(
  self,
  listing: Listing,
  now: MonotonicTime,
  was: Dispatcher,
) -> Bool {
  id = listing.id
  deadline = if was.catalog.is_waiting(id) {
    was.catalog.deadline(id)
  } else {
    some(now + @policy.deadline)
  }

  @catalog.latest(id) == listing
    and if @fits(listing) {
      @catalog.is_waiting(id)
        and @catalog.is_blameless(id)
        and @catalog.deadline(id) == deadline
        and @answers(id) == was.answers(id)
    } else {
      @catalog.deadline(id) is none and @answers(id) == was.answers(id) + 1
    }
}

// What a line does to its listing. It leaves every other listing as it was.
spec fn Dispatcher.has_received(
  self,
  event: Event,
  listing: Listing,
  now: MonotonicTime,
  was: Dispatcher,
) -> Bool {
  id = listing.id
  known = was.catalog.latest(id)
  is_unanswered = @catalog.deadline(id) is none and @answers(id) == was.answers(id)
  is_removal = event == :removed and known is some(gone) and gone.revision <= listing.revision

  // Removing a listing, or editing one that a checker has, can't hide a deadline that has passed.
  ends_wait = is_removal or (was.is_news(event, listing) and not was.catalog.is_waiting(id))
  is_overdue = was.catalog.deadline(id) is some(deadline) and deadline < now
  @counts_reports(was, if ends_wait and is_overdue { 1 } else { 0 })
    and @only_adds_reports(was)
    and every other: Text { other == id or @accounts_for(other, was) }
    and if was.is_news(event, listing) {
      @has_taken_in(listing, now, was)
    } else if is_removal {
      @catalog.latest(id) is none and is_unanswered
    } else if event == :older and (known is none or was.has_given_up_on(listing)) {
      @catalog.latest(id) == listing and is_unanswered and @catalog.is_resting(id) == @fits(listing)
    } else {
      @catalog.latest(id) == known
        and @catalog.stage(id) == was.catalog.stage(id)
        and @reports == was.reports
    }
}

// Whether a checker could be sent any listing in the queue. A retry needs a sound checker, if
// there's one.
spec fn Dispatcher.could_send_to(self, one: Checker) -> Bool {
  one.is_idle() and any listing in @catalog.queue() {
    one.is_sound()
      or @catalog.retry_size(listing.id) is none
      or not @checkers.any(other => other.is_sound())
  }
}

spec fn Dispatcher.is_queue_on_time(self, done: MonotonicTime) -> Bool {
  every listing in @catalog.queue() {
    @catalog.deadline(listing.id) is some(deadline) and done <= deadline
  }
}

// Whether this checker is sound, or else no sound one is idle and could be on time for the first
// listing.
spec fn Dispatcher.may_choose(self, index: Size, now: MonotonicTime) -> Bool {
  @checkers.get(index)?.is_sound() == true or every one in @checkers {
    if one.is_sound() and one.is_idle() {
      one.cost() is some(cost)
        and @catalog.queue().first() is some(first)
        and @catalog.deadline(first.id) is some(deadline)
        and deadline < now + cost.estimate(1)
    }
  }
}

// Whether this checker is sound, or no sound one is running, or else the batch leaves out any retry
// that's at the front of the queue.
spec fn Dispatcher.may_retry_on(self, index: Size, packed: Batch) -> Bool {
  first = @catalog.queue().first() else return true
  @checkers.get(index)?.is_sound() == true
    or not @checkers.any(one => one.is_sound())
    or @catalog.retry_size(first.id) is none
    or not packed.listings.has(first)
}

// Whether a batch of this size is one listing, or should end within nine tenths of the timeout. A
// checker that hasn't been timed may take any.
spec fn Dispatcher.may_take(self, one: Checker, size: Int) -> Bool {
  takes = one.pace.expected(size, @policy.timeout) else return true
  size == 1 or takes <= @policy.timeout - @policy.timeout / 10
}

// Whether a batch has no rechecks, or else has all the new listings, and the checker's estimate has
// each of them on time, and the checker finished by the time that it would be killed.
spec fn Dispatcher.may_recheck(self, index: Size, packed: Batch, now: MonotonicTime) -> Bool {
  packed.listings.all(listing => @catalog.is_waiting(listing.id))
    or (@catalog.queue().is_prefix_of(packed.listings)
      and @checkers.get(index)?.cost() is some(cost)
      and @is_queue_on_time(now + cost.estimate(packed.listings.size))
      and cost.estimate(packed.listings.size) <= @policy.timeout)
}

spec fn Dispatcher.has_answered_sellers(self) -> Bool {
  every id: Text { @catalog.deadline(id) is none }
}

// Whether a batch has only owed rechecks, and there's no seller left for it to hold up.
spec fn Dispatcher.may_finish(self, packed: Batch) -> Bool {
  @finish_rechecks
    and not @is_input_open
    and @has_answered_sellers()
    and every listing in packed.listings { @catalog.owes(listing.id) }
}

// Whether this checker has just failed, while a sound one is running.
spec fn Dispatcher.is_in_doubt(self, one: Checker) -> Bool {
  not one.is_sound() and @checkers.any(other => other.is_sound())
}

// Whether any recheck in a batch that a checker has failed on is the only recheck in it.
spec fn Dispatcher.keeps_apart(self, packed: Batch) -> Bool {
  every one in packed.listings {
    if @catalog.is_failed_recheck(one.id) and not @catalog.is_waiting(one.id) {
      every other in packed.listings { other == one or @catalog.is_waiting(other.id) }
    }
  }
}

// Whether the checker that's `sent` a batch has noted each recheck in it.
spec fn Dispatcher.notes_rechecks(self, packed: Batch, sent: Checker) -> Bool {
  every one in packed.listings { @catalog.is_waiting(one.id) or sent.rechecks().has(one.id) }
}

// Whether a batch of only rechecks is a single one that hasn't failed, if its checker is in doubt.
spec fn Dispatcher.may_finish_on(self, index: Size, packed: Batch) -> Bool {
  if not (@has_answered_sellers() and @checkers.get(index) is some(one) and @is_in_doubt(one)) {
    return true
  }

  packed.listings.size == 1 and not @catalog.is_failed_recheck(packed.listings[0].id)
}

// Whether an owed recheck is waiting, with no seller before it, and an idle checker may take it.
spec fn Dispatcher.could_finish(self) -> Bool {
  @has_answered_sellers() and any one in @checkers {
    one.is_idle() and any id: Text {
      @catalog.owes(id)
        and @catalog.is_resting(id)
        and not (@catalog.is_failed_recheck(id) and @is_in_doubt(one))
    }
  }
}

// Whether a batch has only new listings, and leaves the rechecks in their order in `after`, if a
// verdict came out late less than 30 deadlines ago.
spec fn Dispatcher.respects_pause(self, packed: Batch, after: Catalog, now: MonotonicTime) -> Bool {
  late = @last_late_verdict else return true
  now >= late + @policy.deadline * 30
    or (packed.listings.all(listing => @catalog.is_waiting(listing.id))
      and after.recheck_queue() == @catalog.recheck_queue())
}

// Whether each listing would be on time, allowing for itself and all those before it.
spec fn Dispatcher.is_each_on_time(self, start: MonotonicTime, cost: Cost) -> Bool {
  every at, listing in @catalog.queue() {
    @catalog.deadline(listing.id) is some(deadline) and start + cost.estimate(at + 1) <= deadline
  }
}

spec fn Dispatcher.is_one_batch_for(self, one: Checker) -> Bool {
  @catalog.queue().size <= one.pace.most_items(@policy.limits.max_items, @policy.timeout)
    and bytes_of(@catalog.queue()) < @policy.limits.max_bytes
    and every listing in @catalog.queue() { @catalog.retry_size(listing.id) is none }
}

// Whether a busy checker could still get the whole queue out on time, by its own estimate, if it
// began at `time`, or as soon after that as it's expected to be free.
spec fn Dispatcher.could_rescue(self, one: Checker, time: MonotonicTime) -> Bool {
  one.cost() is some(cost)
    and one.free_at() is some(free)
    and @is_each_on_time(max(time, free), cost)
    and if @is_one_batch_for(one) {
      @is_queue_on_time(max(time, free) + cost.estimate(@catalog.queue().size))
    }
}

// Whether the queue can wait until `time`, for a busy checker, or because an idle one could still
// get all of it out on time in one batch.
spec fn Dispatcher.may_hold(self, time: MonotonicTime) -> Bool {
  size = @catalog.queue().size
  any one in @checkers {
    @could_rescue(one, time)
      or (one.cost() is some(cost)
        and size <= @policy.limits.max_items
        and @could_send_to(one)
        and @may_take(one, size)
        and @is_queue_on_time(time + cost.estimate(size)))
  }
}
