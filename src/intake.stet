// Takes in the lines of input: new listings, edits, older listings and removals.
part of dispatcher

// Takes a line of input. If it fails, the line is counted and has no other effect.
pub fn Dispatcher.receive(edit self, line: [u8], now: MonotonicTime) {
  // A line that can be read has its effect, and is only refused if it reuses a known revision.
  claim if not line.trim().is_empty()
      and wire.parse_input(line, @share_by) returns (event, listing) {
    @has_received(event, listing, now, old self)
      and (succeeds or (old @catalog).latest(listing.id)?.revision == listing.revision)
  }

  // Whatever kind of line brought a listing, sending that line again gets it another try if it was
  // given up on.
  claim if not line.trim().is_empty()
      and wire.parse_input(line, @share_by) returns (event, listing) {
    if event != :removed and (old self).has_given_up_on(listing) and @fits(listing) {
      @catalog.is_queued(listing.id)
    }
  }

  // Any other line is blank or refused, and changes no listing.
  claim if succeeds and not line.trim().is_empty() { wire.parse_input(line, @share_by) succeeds }
  claim if fails or line.trim().is_empty() { @loses_nothing(old self) }

  claim @follows_clock(now, old self)

  if line.trim().is_empty() { return }
  {
    (event, listing) = wire.parse_input(line, @share_by)
    match event {
      :posted => @submit(listing, now)
      :older => @add_older(listing, now)
      :removed => @remove(listing, now)
    }
  } catch e {
    @summary.refused_lines += 1
    fail e
  }
}

fn Dispatcher.submit(edit self, listing: Listing, now: MonotonicTime) {
  proved require if @share_by is none { listing.seller == :market }
  claim @follows_clock(now, old self)
  claim @has_received(:posted, listing, now, old self)
  claim if fails {
    (old @catalog).latest(listing.id)?.revision == listing.revision and @loses_nothing(old self)
  }

  @has_clock_gone_back = proof_only(@has_clock_gone_back or now < @last_posted)
  @last_posted = proof_only(now)
  match @catalog.submit(listing, now + @policy.deadline) {
    :queued => @note_arrival(now)
    :overtook(wait) => {
      @summary.end_wait(:superseded, now - wait.deadline, wait.seller)
      @note_arrival(now)
    }
    :replaced => {}
    :outdated => return
    :conflict => fail BadLine { why: "that revision came before with other contents" }
  }

  @check_size(listing, now)
}

// A revision that's later than the known one is an edit, whatever its line calls it.
fn Dispatcher.add_older(edit self, listing: Listing, now: MonotonicTime) {
  proved require if @share_by is none { listing.seller == :market }
  claim @follows_clock(now, old self)
  claim succeeds and @has_received(:older, listing, now, old self)

  if @catalog.latest(listing.id) is some(known) {
    if listing.revision > known.revision { return @submit(listing, now) }
    if listing != known or not @catalog.is_set_aside(listing.id) { return }
  }

  @catalog.add_older(listing, now)
  @check_size(listing, now)
}

fn Dispatcher.remove(edit self, listing: Listing, now: MonotonicTime) {
  claim @has_received(:removed, listing, now, old self)

  known = @catalog.latest(listing.id) else return
  if known.revision > listing.revision { return }
  if @catalog.remove(listing.id) is some(wait) {
    @summary.end_wait(:superseded, now - wait.deadline, wait.seller)
  }
}

fn Dispatcher.check_size(edit self, listing: Listing, now: MonotonicTime) {
  proved require @catalog.is_queued(listing.id) and @catalog.latest(listing.id) == listing
  claim if @fits(listing) {
    identical(self, old self)
  } else {
    @catalog.stage(listing.id) == :set_aside
  }

  if not @policy.limits.allow(1, batch.bytes_for(listing)) {
    @give_up_on(listing, "it's too large for a batch", now)
  }
}

// Keeps a moving average of the time between listings. One long silence is enough to stop the
// waiting for company, and a longer one counts the same, so that it's soon forgotten.
fn Dispatcher.note_arrival(edit self, now: MonotonicTime) {
  if @last_arrival is some(last) {
    @arrival_gap += (min(now - last, @policy.deadline * 4) - @arrival_gap) / 4
  }

  @last_arrival = now
}

// No more listings will come, so those that are waiting needn't wait for company.
pub fn Dispatcher.close_input(edit self, now: MonotonicTime) {
  // With --finish-rechecks, the run now owes just the rechecks that are due.
  claim if old @is_input_open {
    every id: Text {
      @catalog.owes(id) == (@finish_rechecks and (old @catalog).is_due(id, now))
    }
  }

  if @is_input_open and @finish_rechecks { @catalog.set_cutoff(now) }
  @is_input_open = false
}
