// Takes back the work of a checker that has failed, and ends a run that can't carry on.
part of dispatcher

// Takes back a checker's work. It's started again once `note_exit` says that its process has gone.
pub fn Dispatcher.dismiss(edit self, index: Size, now: MonotonicTime) {
  claim @checkers.size == old @checkers.size and not @checkers[index].is_busy()
  claim every other, one in @checkers { other == index or identical(one, (old @checkers)[other]) }

  // A recheck is never given up on for a batch that held another recheck.
  claim @spares_shared((old @checkers)[index], old self)

  is_excused = @checkers.any(one => one.is_on_first_start)
  unanswered = @checkers[index].unanswered()
  for position, listing in unanswered {
    invariant @loses_nothing(old self) and @adds_no_verdict(old self)
    invariant @drops_no_recheck(old self)
    invariant @spares_shared(@checkers[index], old self)
    invariant if is_excused { @blames_nobody(old self) }
    invariant every done in unanswered[..position] {
      not @catalog.is_out(done.id) or @catalog.latest(done.id) != done
    }

    // Rechecks are spread over the next period, since no two of them may share a batch.
    recheck_at = now + @recheck_after / unanswered.size * (position + 1)
    had_other_recheck = @checkers[index].has_recheck_besides(listing.id)
    failure = Failure { suspects: unanswered.size, is_excused, had_other_recheck }
    if @catalog.put_back(listing, failure, recheck_at) {
      prove @catalog.deadline(listing.id) is not none
        or every other in @checkers[index].rechecks() { other == listing.id }
      @give_up_on(listing, "checkers keep failing on it", now)
    }
  }

  @checkers[index].stop(now)
}

pub fn Dispatcher.note_exit(edit self, index: Size, now: MonotonicTime) {
  @dismiss(index, now)
  @checkers[index].end(now)
}

pub fn Dispatcher.is_hopeless(self) -> Bool { @checkers.all(one => one.is_hopeless()) }

// Finishes at once, and reports every new listing that has no verdict as unchecked.
pub fn Dispatcher.abandon(edit self, reason: Str, now: MonotonicTime) {
  // No seller is left waiting.
  claim every id: Text { @catalog.deadline(id) is none }

  @close_input(now)
  @drop_rechecks()
  for index in 0..@checkers.size {
    invariant @loses_nothing(old self) and @adds_no_verdict(old self)

    @dismiss(index, now)
  }

  waiting = @catalog.first_waiting(@catalog.waiting_count())
  for position, listing in waiting {
    invariant every one in @checkers { not one.is_busy() }
    invariant every left in waiting[position..] {
      @catalog.is_waiting(left.id) and @catalog.latest(left.id) == left
    }

    invariant every id: Text {
      if @catalog.is_waiting(id) { waiting[position..].any(left => left.id == id) }
    }

    @give_up_on(listing, reason, now)
  }
}
