// Takes the listings for a batch out of the catalog's queues.
import ./batch { Batch, Limits }
import ./catalog { Catalog }
import ./plan { Plan }
import ./wire { Listing }

pub spec fn bytes_of(listings: [Listing]) -> Int { listings.sum(listing => listing.line.size + 1) }

// Takes the new listings from position `skipped` in their queue, and the rechecks from the front of
// theirs.
pub fn pack(edit catalog: Catalog, limits: Limits, skipped: Size, planned: Plan) -> Batch {
  proved require skipped + planned.new <= catalog.queue().size
    and planned.rechecks <= catalog.recheck_queue().size
  proved require skipped <= catalog.count_ahead()
  proved require planned.new + planned.rechecks <= limits.max_items
  proved require bytes_of(catalog.queue()[skipped..skipped + planned.new])
      + bytes_of(catalog.recheck_queue()[..planned.rechecks])
    < limits.max_bytes
  claim never panics
  claim result.listings
    == (old catalog).queue()[skipped..skipped + planned.new]
      + (old catalog).recheck_queue()[..planned.rechecks]
  claim result.limits == limits and catalog.cutoff == (old catalog).cutoff
  claim every id: Text { catalog.strikes(id) == (old catalog).strikes(id) }
  claim every id: Text { catalog.owes(id) == (old catalog).owes(id) }
  claim catalog.recheck_queue() == (old catalog).recheck_queue()[planned.rechecks..]
  claim every listing in result.listings { catalog.is_out(listing.id) }
  claim every listing in result.listings { catalog.latest(listing.id) == listing }
  claim every id: Text {
    catalog.latest(id) == (old catalog).latest(id)
      and catalog.deadline(id) == (old catalog).deadline(id)
  }

  claim every id: Text {
    catalog.stage(id) == (old catalog).stage(id) or result.listings.any(listing => listing.id == id)
  }

  var chosen = catalog.first_waiting(skipped + planned.new)
  chosen.remove_range(0, skipped)
  for at, listing in chosen {
    invariant every done in chosen[..at] { catalog.is_out(done.id) }
    invariant every id: Text { catalog.strikes(id) == (old catalog).strikes(id) }
    invariant every id: Text { catalog.owes(id) == (old catalog).owes(id) }
    invariant every left in chosen[at..] { catalog.stage(left.id) == (old catalog).stage(left.id) }
    invariant catalog.turn_order()
      == (old catalog).turn_order()[max(skipped + at - (old catalog).count_ahead(), 0)..]
    invariant every id: Text {
      catalog.latest(id) == (old catalog).latest(id)
        and catalog.deadline(id) == (old catalog).deadline(id)
    }

    catalog.start_new(listing.id)
  }

  for count in 0..planned.rechecks {
    // The prover can do without these two, but only by a long search.
    invariant every done in chosen { catalog.is_out(done.id) }
    invariant every id: Text { catalog.strikes(id) == (old catalog).strikes(id) }

    invariant every id: Text { catalog.owes(id) == (old catalog).owes(id) }
    invariant catalog.recheck_queue() == (old catalog).recheck_queue()[count..]
    invariant chosen
      == (old catalog).queue()[skipped..skipped + planned.new]
        + (old catalog).recheck_queue()[..count]

    invariant every id: Text {
      catalog.stage(id) == (old catalog).stage(id) or chosen.any(one => one.id == id)
    }

    chosen.push(catalog.start_recheck() else panic("a plan only takes listings that are queued"))
  }

  prove bytes_of(chosen) < limits.max_bytes
  var packed = Batch.new(limits)
  for at, listing in chosen {
    invariant packed.limits == limits and packed.listings == chosen[..at]

    prove bytes_of(packed.listings) + listing.line.size + 1 == bytes_of(chosen[..at + 1])
    prove bytes_of(chosen[..at + 1]) <= bytes_of(chosen)
    if not packed.add(listing) { panic("a plan keeps to the limits") }
  }

  packed
}

// Whether these owed rechecks are now out, and no other listing has changed.
spec fn has_handed_out(catalog: Catalog, listings: [Listing], was: Catalog) -> Bool {
  catalog.cutoff == was.cutoff
    and every one in listings {
      was.owes(one.id) and catalog.is_out(one.id) and catalog.latest(one.id) == one
    }
    and every id: Text {
      catalog.latest(id) == was.latest(id)
        and catalog.deadline(id) == was.deadline(id)
        and catalog.strikes(id) == was.strikes(id)
        and catalog.owes(id) == was.owes(id)
        and (catalog.stage(id) == was.stage(id) or listings.any(one => one.id == id))
    }
}

// Takes up to `most` of the owed rechecks, as far as the first that doesn't fit. One that a
// checker has failed on goes alone.
pub fn pack_owed(edit catalog: Catalog, limits: Limits, most: Size) -> Batch {
  claim result.limits == limits and result.listings.size <= most
  claim has_handed_out(catalog, result.listings, old catalog)
  claim result.listings.size == 1
    or every one in result.listings { not (old catalog).is_failed_recheck(one.id) }

  var packed = Batch.new(limits)
  while packed.listings.size < most and catalog.first_owed() is some(listing) {
    invariant has_handed_out(catalog, packed.listings, old catalog)
    invariant every one in packed.listings { not (old catalog).is_failed_recheck(one.id) }
    invariant catalog.remembers_failures(old catalog)

    has_failed = catalog.is_failed_recheck(listing.id)
    if (has_failed and not packed.listings.is_empty()) or not packed.add(listing) { break }
    _ = catalog.start_recheck()
    if has_failed { break }
  }

  packed
}

// Takes one owed recheck that no checker has failed on, for a checker that may well fail on it.
pub fn pack_unfailed_recheck(edit catalog: Catalog, limits: Limits) -> Batch? {
  claim if result is some(packed) {
    packed.limits == limits
      and packed.listings.size == 1
      and not (old catalog).is_failed_recheck(packed.listings[0].id)
      and has_handed_out(catalog, packed.listings, old catalog)
  } else {
    identical(catalog, old catalog) and catalog.owes_only_failed()
  }

  var packed = Batch.new(limits)
  if not packed.add(try catalog.start_unfailed_recheck()) {
    panic("a queued listing fits in a batch")
  }

  packed
}
