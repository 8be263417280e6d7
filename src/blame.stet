// Decides which of the checkers' failures count against a listing, and when to give up on it.
import ./batch { Positive }

// A strike is a failure that counts against a listing.
const max_strikes = 3

// A failed batch, as it bears on one listing in it. Any of the `suspects` that were left unanswered
// may have caused it. It `is_excused` while a checker is on its first start, since that one may yet
// manage what the others can't.
pub data Failure { suspects: Positive, is_excused: Bool = false, had_other_recheck: Bool = false }

// New listings go again in halves, so they're only blamed once the one at fault is alone. A recheck
// may never be alone, so it's blamed whatever its company.
pub fn Failure.is_strike(self, is_recheck: Bool) -> Bool {
  not @is_excused and (is_recheck or @suspects == 1)
}

// Whether to give up on a listing that this failure has brought to so many `strikes`. A recheck is
// spared if the batch held another. That can only be its third if it was removed and sent in again
// while the batch was out.
pub fn Failure.is_last_strike(self, is_recheck: Bool, strikes: Int) -> Bool {
  strikes >= max_strikes and not (is_recheck and @had_other_recheck)
}
