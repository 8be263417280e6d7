// The latest revision of each listing, and where it is on its way to a verdict. The queue holds
// only ids, so a revision that's been replaced is nowhere to be sent from.
import sorted { SortedMap }
import ./batch { Positive }
import ./plan { Waiting }
import ./wire { Listing }

// A listing is given up on once it has been the only suspect in this many failures.
const max_strikes = 3

// A position in a queue: a time, and a serial number that keeps ties in order.
type Place = (MonotonicTime, Int)

// The time in a new listing's Place is its deadline.
type Stage = waiting(Place) | checking(Place) | settled

type Entry { listing: Listing, stage: Stage, retry_size: Positive? = none, strikes: Int = 0 }

pub type Catalog {
  entries: Map<Text, Entry> = Map(),
  waiting: SortedMap<Place, Text> = SortedMap.new(),
  last_serial: Int = 0,
}

pub type Admission =
  | queued
  | replaced  // It took over the place and the deadline of a revision that was waiting.
  | overtook(deadline: MonotonicTime)  // A checker has the revision before, which was due then.
  | outdated  // This revision or a later one is known already.
  | conflict  // This revision is known already, with other contents.

pub fn Catalog.new() -> Catalog { Catalog {} }

fn Catalog.next_place(edit self, time: MonotonicTime) -> Place {
  @last_serial += 1
  (time, @last_serial)
}

fn Catalog.entry(self, id: Str) -> edit Entry {
  @entries.get(id) else panic("a queued id has an entry")
}

pub fn Catalog.submit(edit self, listing: Listing, deadline: MonotonicTime) -> Admission {
  var admission = Admission.queued
  if edit @entries.get(listing.id) is some(known) {
    if listing.revision < known.listing.revision or listing == known.listing { return :outdated }
    if listing.revision == known.listing.revision { return :conflict }
    match known.stage {
      :waiting(place) => {
        known = Entry { listing, stage: :waiting(place) }
        return :replaced
      }
      :checking((missed_at, _)) => admission = :overtook(missed_at)
      :settled => {}
    }
  }

  place = @next_place(deadline)
  _ = @waiting.put(place, listing.id)
  @entries[listing.id] = Entry { listing, stage: :waiting(place) }
  admission
}

pub fn Catalog.has_waiting(self) -> Bool { not @waiting.is_empty() }

// The first `count` new listings, earliest deadline first.
pub fn Catalog.front(self, count: Int) -> List<Waiting> {
  var front = List<Waiting>()
  for (place, id) in @waiting.pairs() {
    if front.size == count { break }
    Entry { listing, retry_size, .. } = @entry(id)
    front.push(Waiting { deadline: place.0, bytes: batch.bytes_for(listing), retry_size })
  }

  front
}

pub fn Catalog.all_waiting(self) -> List<Listing> {
  @waiting.iter().map((_, id) => @entry(id).listing)
}

// Hands out the new listing with the earliest deadline, to be checked.
pub fn Catalog.start_new(edit self) -> Listing? {
  first = try @waiting.pop_first()
  edit entry = @entry(first.value)
  entry.stage = :checking(first.key)
  entry.listing
}

// Notes that a checker has answered about `checked`, and returns its deadline. Returns none if the
// verdict mustn't come out, because that's no longer the listing's latest revision.
pub fn Catalog.settle(edit self, checked: Listing) -> MonotonicTime? {
  edit entry = try @entries.get(checked.id)
  if entry.listing != checked { return none }
  :checking((deadline, _)) = entry.stage else return none
  entry.stage = :settled
  deadline
}

// Puts a listing that a checker didn't answer about back in its place, unless it has been edited.
// Any of the `suspects` that were left unanswered may have caused the failure, so they go again in
// halves, until the one at fault is alone. Returns true if it's time to give up on this one.
pub fn Catalog.put_back(edit self, sent: Listing, suspects: Positive) -> Bool {
  edit entry = @entries.get(sent.id) else return false
  if entry.listing != sent { return false }
  :checking(place) = entry.stage else return false
  entry.stage = :waiting(place)
  entry.retry_size = suspects.ceil_div(2)
  if suspects == 1 { entry.strikes += 1 }
  _ = @waiting.put(place, sent.id)
  entry.strikes >= max_strikes
}

// Gives up on a listing that's waiting, and returns its deadline.
pub fn Catalog.set_aside(edit self, id: Str) -> MonotonicTime? {
  edit entry = try @entries.get(id)
  :waiting(place) = entry.stage else return none
  _ = @waiting.remove(place)
  entry.stage = :settled
  place.0
}
