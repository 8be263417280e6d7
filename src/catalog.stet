// The latest revision of each listing, and where it is on its way to a verdict. The queues hold
// only ids, so a revision that's been replaced is nowhere to be sent from.
import sorted { SortedMap }
import ./batch { Positive }
import ./blame { Failure }
import ./plan { Waiting }
import ./turns { Place, Turns }
import ./wire { Listing, Seller }

// The time in a new listing's Place is its deadline, and in any other's when its recheck is due.
// A new listing's `turn` numbers the turn in which it was first sent, once it has had one.
pub type Stage =
  | waiting(Place, turn: Int?)
  | checking(Place, turn: Int)
  | resting(Place)
  | rechecking(Place)
  | set_aside

pub type Purpose = new(deadline: MonotonicTime) | recheck

pub spec fn Purpose.deadline(self) -> MonotonicTime? {
  if self is :new(deadline) { deadline } else { none }
}

table Stage.being_checked(self) -> Purpose? {
  :checking(place, _)                         => :new(place.0)
  :rechecking(_)                              => :recheck
  :waiting(_, _) or :resting(_) or :set_aside => none
}

spec fn Stage.place(self) -> Place? {
  match self {
    :waiting(place, _) | :checking(place, _) | :resting(place) | :rechecking(place) => place
    :set_aside => none
  }
}

spec fn Stage.turn(self) -> Int? {
  match self {
    :waiting(_, turn) => turn
    :checking(_, turn) => turn
    :resting(_) | :rechecking(_) | :set_aside => none
  }
}

spec fn Stage.deadline(self) -> MonotonicTime? {
  if self is :waiting(place, _) | :checking(place, _) { place.0 } else { none }
}

// Whether a new listing has had its turn before another, whose deadline is earlier.
spec fn Stage.has_overtaken(self, other: Stage) -> Bool {
  turn = @turn() else return false
  if other.turn() is some(others_turn) and others_turn <= turn { return false }
  @deadline() is some(deadline) and other.deadline() is some(earlier) and earlier < deadline
}

// A recheck that a checker has failed on is never in a batch with another recheck.
type FailedRecheck =
  | put_off     // It wasn't owed. Once it's due again, it may join new listings.
  | goes_alone  // It was owed, so it kept its place, and waits for a batch of its own.

// Only a new listing has a `retry_size`.
type Entry {
  listing: Listing,
  stage: Stage,
  retry_size: Positive? = none,
  failed_recheck: FailedRecheck? = none,
  strikes: Int = 0,
}

// The queue of new listings is those that are `ahead`, having had their turns, and then `turns`.
// A recheck that fell due by the `cutoff` is owed: the run has to answer it before it ends.
// No listing in the queue has an earlier deadline, or more bytes, than `hardest`.
// The new listings `came_in_order` if none had a seller, or a deadline before the one before it.
pub type Catalog {
  entries: Map<Text, Entry> = Map(),
  ahead: SortedMap<Int, Text> = SortedMap.new(),
  turns: Turns = Turns.new(),
  resting: SortedMap<Place, Text> = SortedMap.new(),
  last_serial: Int = 0,
  hardest: Waiting = Waiting { deadline: MonotonicTime.distant_past(), bytes: 1 },
  pub readonly cutoff: MonotonicTime? = none,
  pub readonly last_deadline: ProofOnly<MonotonicTime> = proof_only(MonotonicTime.distant_past()),
  pub readonly came_in_order: ProofOnly<Bool> = proof_only(true),
}
  claim every id, entry in @entries { entry.listing.id == id }
  claim @ahead.is_valid() and @resting.is_valid()
  // A listing is in the queue that its stage says, and the queues hold nothing else.
  claim every id, entry in @entries {
    if entry.stage is :waiting(_, some(turn)) { @ahead.get(turn) == id }
  }
  claim every id, entry in @entries {
    if entry.stage is :resting(place) { @resting.get(place) == id }
  }
  claim every id, entry in @entries {
    if entry.stage is :waiting(place, none) {
      @turns.get(entry.listing.seller, place) == id and entry.retry_size is none
    }
  }
  claim every seller: Seller {
    every place: Place {
      if @turns.get(seller, place) is some(id) {
        @entries.get(id) is some(entry)
          and entry.stage == :waiting(place, none)
          and entry.listing.seller == seller
      }
    }
  }
  claim every queued in @ahead.entries() {
    @entries.get(queued.value)?.stage is some(:waiting(_, turn)) and turn == queued.key
  }
  claim every queued in @resting.entries() {
    @entries.get(queued.value)?.stage == :resting(queued.key)
  }
  claim every _, entry in @entries {
    if entry.stage is :waiting(place, _) { @hardest.deadline <= place.0 }
  }
  // No place is given out twice, so a listing that's put back can't push another out of its queue.
  claim every _, entry in @entries {
    if entry.stage.place() is some(place) { place.1 <= @last_serial }
  }
  claim every id, entry in @entries {
    every other_id, other in @entries {
      if entry.stage.place() is some(place) and other.stage.place() == place { id == other_id }
    }
  }
  // Nor is a turn's number.
  claim every _, entry in @entries {
    if entry.stage.turn() is some(turn) { turn <= @turns.last_ticket }
  }
  claim every id, entry in @entries {
    every other_id, other in @entries {
      if entry.stage.turn() is some(turn) and other.stage.turn() == turn { id == other_id }
    }
  }
  // Listings that came in order have their turns in that order, so retries go by their deadlines
  // too.
  claim every _, entry in @entries {
    if @came_in_order and entry.stage.deadline() is some(deadline) {
      entry.listing.seller == :market and deadline <= @last_deadline
    }
  }
  claim every _, entry in @entries {
    every _, other in @entries {
      if @came_in_order { not entry.stage.has_overtaken(other.stage) }
    }
  }
  claim every method except [submit] {
    @came_in_order == old @came_in_order and @last_deadline == old @last_deadline
  }
  // Nothing but sending a listing uses a turn, or sends a seller who's waiting to the back.
  claim every method except [start_new] { @turns.keeps_line(old @turns) }
  claim every method except [set_cutoff] { @cutoff == old @cutoff }
  // A recheck counts as failed until it has a verdict, or a line replaces or removes it.
  claim every method except [settle, submit, replace_waiting, add_older, remove] {
    @remembers_failures(old self)
  }

// A seller who's waiting for an answer, and their deadline.
pub data Wait { seller: Seller, deadline: MonotonicTime }

pub type Admission =
  | queued
  | replaced        // It took over the place and the deadline of a revision that was waiting.
  | overtook(Wait)  // A checker has the revision before, whose wait this ends.
  | outdated        // This revision or a later one is known already.
  | conflict        // This revision is known already, with other contents.

pub fn Catalog.new() -> Catalog { Catalog {} }

pub spec fn Catalog.stage(self, id: Str) -> Stage? { @entries.get(id)?.stage }

pub spec fn Catalog.is_waiting(self, id: Str) -> Bool { @stage(id) is some(:waiting(_, _)) }
pub spec fn Catalog.is_resting(self, id: Str) -> Bool { @stage(id) is some(:resting(_)) }

pub spec fn Catalog.is_queued(self, id: Str) -> Bool { @is_waiting(id) or @is_resting(id) }

// Whether a listing has been handed out for a checker, and hasn't come back.
pub spec fn Catalog.is_out(self, id: Str) -> Bool {
  @stage(id) is some(:checking(_, _) | :rechecking(_))
}

// The deadline of a listing whose seller is waiting for an answer.
pub spec fn Catalog.deadline(self, id: Str) -> MonotonicTime? {
  if @stage(id) is some(:waiting(place, _) | :checking(place, _)) { place.0 } else { none }
}

// Whether a listing's recheck fell due by this time, and has had no answer.
pub spec fn Catalog.is_due(self, id: Str, time: MonotonicTime) -> Bool {
  @stage(id) is some(:resting(place) | :rechecking(place)) and place.0 <= time
}

pub spec fn Catalog.owes(self, id: Str) -> Bool { @cutoff is some(time) and @is_due(id, time) }

// Whether a checker has failed on each owed recheck that's waiting.
pub spec fn Catalog.owes_only_failed(self) -> Bool {
  every id: Text {
    if @owes(id) and @is_resting(id) { @is_failed_recheck(id) }
  }
}

// How many sellers are still waiting for an answer after their deadlines.
pub spec fn Catalog.count_overdue(self, now: MonotonicTime) -> Int {
  @entries.values().count(entry => {
    entry.stage is :waiting(place, _) | :checking(place, _) and place.0 < now
  })
}

spec fn Catalog.queued_ids(self) -> [Text] {
  opaque

  claim result.size == @ahead.size + @turns.size
  claim every id in result { id.size <= Size.max_items() }
  claim result[@ahead.size..] == @turns.order()
  claim every at, id in result { @has_had_turn(id) == (at < @ahead.size) } by {
    ids_are_queued(self)
  }

  claim result.all_distinct(id => id) by { ids_are_queued(self) }
  claim every id in result { @is_waiting(id) } by { ids_are_queued(self) }
  claim every id: Text {
    if @is_waiting(id) { result.has(id) }
  } by {
    ids_are_queued(self)
  }

  @ahead.entries().map(queued => queued.value) + @turns.order()
}

proof fn ids_are_queued(catalog: Catalog) {
  claim catalog.turns.order().all_distinct(id => id)
  claim every id in catalog.turns.order() { catalog.stage(id) is some(:waiting(_, none)) }
  claim every id, entry in catalog.entries {
    if entry.stage is :waiting(_, none) { catalog.turns.order().has(id) }
  }

  catalog.turns.order_repeats_no_id()
  prove every id in catalog.turns.order() { catalog.stage(id) is some(:waiting(_, none)) } by {
    catalog.turns.order_only_has(id)
  }

  prove every id, entry in catalog.entries {
    if entry.stage is :waiting(_, none) { catalog.turns.order().has(id) }
  } by {
    if entry.stage is :waiting(at, none) { catalog.turns.order_has(entry.listing.seller, at) }
  }
}

// How many at the front of the queue have had their turns.
pub spec fn Catalog.count_ahead(self) -> Size { @ahead.size }

pub spec fn Catalog.has_had_turn(self, id: Str) -> Bool { @stage(id)?.turn() is not none }

// The ids of the rest of the queue.
pub spec fn Catalog.turn_order(self) -> [Text] { @turns.order() }

// The new listings that are waiting, in the order that they'd go.
pub spec fn Catalog.queue(self) -> List<Listing> {
  claim result.size == @ahead.size + @turns.size
  claim every j in 0..result.size {
    every i in 0..j { result[i].id != result[j].id }
  }

  claim every listing in result { @is_waiting(listing.id) and @latest(listing.id) == listing }
  claim every id: Text {
    if @is_waiting(id) { result.any(listing => listing.id == id) }
  }

  claim every at, listing in result {
    @has_had_turn(listing.id) == (at < @count_ahead())
      and (at < @count_ahead() or @turn_order()[at - @count_ahead()] == listing.id)
  }

  @queued_ids().map(id => listing_in(@entries, id))
}

spec fn Catalog.is_no_later(self, id: Str, other: Str) -> Bool {
  @deadline(id) is some(deadline) and @deadline(other) is some(others) and deadline <= others
}

// Whether no new listing that's waiting, retry or not, has an earlier deadline than the first.
pub spec fn Catalog.is_earliest_first(self) -> Bool {
  every listing in @queue() { @is_no_later(@queue()[0].id, listing.id) }
}

pub proof fn Catalog.order_is_kept(self) {
  require @came_in_order
  claim @is_earliest_first()

  prove every listing in @queue() { @is_no_later(@queue()[0].id, listing.id) } by {
    if @ahead.size > 0 {
      @first_ahead_is_earliest(listing.id)
    } else {
      @first_turn_is_earliest(listing.id)
    }
  }
}

proof fn Catalog.first_ahead_is_earliest(self, id: Text) {
  require @came_in_order and @is_waiting(id) and @ahead.size > 0
  claim @is_no_later(@ahead.entries()[0].value, id)

  first = @ahead.entries()[0]
  prove if @entries[id].stage.turn() is some(turn) { first.key < turn or first.value == id }
  prove not @entries[first.value].stage.has_overtaken(@entries[id].stage)
}

proof fn Catalog.first_turn_is_earliest(self, id: Text) {
  require @came_in_order and @is_waiting(id) and @ahead.size == 0 and @turns.size > 0
  claim @is_no_later(@turns.order()[0], id)

  @turns.next_is_earliest()
  prove @stage(id) is some(:waiting(place, none)) and @turns.get(:market, place) == id
  prove @turns.next() is some((seller, at))
    and seller == :market
    and @stage(@turns.order()[0]) == :waiting(at, none)
}

spec fn listing_in(entries: Map<Text, Entry>, id: Text) -> Listing {
  if id.size <= Size.max_items() and entries.get(id) is some(entry) { return entry.listing }
  Listing { id: "", revision: 0, line: "" }
}

// The listings that are waiting for a recheck, longest due first.
pub spec fn Catalog.recheck_queue(self) -> List<Listing> {
  claim result.size == @resting.size
  claim every listing in result { @is_resting(listing.id) and @latest(listing.id) == listing }

  @resting.entries().map(queued => @entries[queued.value].listing)
}

pub fn Catalog.retry_size(self, id: Str) -> Positive? { @entries.get(id)?.retry_size }

// Whether a checker has failed on this listing's recheck, which has had no answer since.
pub fn Catalog.is_failed_recheck(self, id: Str) -> Bool {
  @entries.get(id)?.failed_recheck is not none
}

pub spec fn Catalog.remembers_failures(self, was: Catalog) -> Bool {
  every id: Text {
    if was.is_failed_recheck(id) { @is_failed_recheck(id) }
  }
}

pub spec fn Catalog.strikes(self, id: Str) -> Int? { @entries.get(id)?.strikes }

// Whether no checker's failure counts against a listing.
pub spec fn Catalog.is_blameless(self, id: Str) -> Bool {
  @entries.get(id) is some(entry)
    and entry.strikes == 0
    and entry.retry_size is none
    and entry.failed_recheck is none
}

// Whether every listing but this one has the revision and the stage that it had.
pub spec fn Catalog.differs_only_in(self, id: Str, was: Catalog) -> Bool {
  every other: Text {
    other == id or (@latest(other) == was.latest(other) and @stage(other) == was.stage(other))
  }
}

// These don't take the Catalog, since they're used while its claims are partly restored.
fn next_place(edit last_serial: Int, time: MonotonicTime) -> Place {
  last_serial += 1
  (time, last_serial)
}

fn allow_for(edit hardest: Waiting, listing: Listing, deadline: MonotonicTime) {
  hardest.deadline = min(hardest.deadline, deadline)
  hardest.bytes = max(hardest.bytes, batch.bytes_for(listing))
}

fn entry_of(entries: Map<Text, Entry>, id: Str) -> edit Entry {
  entries.get(id) else panic("a queued id has an entry")
}

// Takes a new listing out of the queue, without using a turn.
fn withdraw(edit ahead: SortedMap<Int, Text>, edit turns: Turns, entry: Entry) {
  proved require if entry.stage is :waiting(place, none) {
    turns.get(entry.listing.seller, place) is not none
  }

  match entry.stage {
    :waiting(_, some(turn)) => { _ = ahead.remove(turn) }
    :waiting(place, none) => turns.remove(entry.listing.seller, place)
    else => {}
  }
}

pub fn Catalog.submit(edit self, listing: Listing, deadline: MonotonicTime) -> Admission {
  // A later revision always becomes the latest, an earlier one never does, and no other listing
  // changes.
  claim if (old self).latest(listing.id) is some(known) and known.revision >= listing.revision {
    @latest(listing.id) == known
  } else {
    @latest(listing.id) == listing
  }

  claim @differs_only_in(listing.id, old self)

  // If it's taken, it's waiting to be sent, with the deadline of any revision that was waiting.
  claim if result is :outdated | :conflict {
    @stage(listing.id) == (old self).stage(listing.id)
  } else {
    @latest(listing.id) == listing
      and @is_waiting(listing.id)
      and @is_blameless(listing.id)
      and @deadline(listing.id)
        == if (old self).is_waiting(listing.id) {
          (old self).deadline(listing.id)
        } else {
          deadline
        }
  }

  // It's only turned away if this revision or a later one is known.
  claim (result is :outdated | :conflict)
    == ((old self).latest(listing.id) is some(known)
      and known.revision >= listing.revision
      and not (known == listing and (old self).stage(listing.id) == :set_aside))

  claim @last_deadline == deadline
  claim @came_in_order
    == (old @came_in_order and listing.seller == :market and old @last_deadline <= deadline)

  @came_in_order =
    proof_only(@came_in_order and listing.seller == :market and @last_deadline <= deadline)
  @last_deadline = proof_only(deadline)
  var admission = Admission.queued
  if edit @entries.get(listing.id) is some(known) {
    if listing.revision < known.listing.revision { return :outdated }
    if listing.revision == known.listing.revision {
      if listing != known.listing { return :conflict }
      if known.stage is not :set_aside { return :outdated }  // One that was given up on may retry.
    }

    match known.stage {
      :waiting(_, _) => {
        @replace_waiting(listing)
        return :replaced
      }
      :checking(place, _) => {
        admission = :overtook(Wait { seller: known.listing.seller, deadline: place.0 })
      }
      :resting(place) => { _ = @resting.remove(place) }
      :rechecking(_) | :set_aside => {}
    }
  }

  if @ahead.size + @turns.size == 0 { @hardest = Waiting { deadline, bytes: 1 } }
  allow_for(edit @hardest, listing, deadline)
  prove not @turns.has(listing.id)
  place = next_place(edit @last_serial, deadline)
  @turns.add(listing.seller, place, listing.id)
  @entries[listing.id] = Entry { listing, stage: :waiting(place, none) }
  admission
}

// An edit keeps its place, unless it names another seller. Then it goes among theirs.
fn Catalog.replace_waiting(edit self, listing: Listing) {
  proved require @is_waiting(listing.id) and if @came_in_order { listing.seller == :market }
  claim @latest(listing.id) == listing and @is_waiting(listing.id) and @is_blameless(listing.id)
  claim @deadline(listing.id) == (old self).deadline(listing.id)
  claim @differs_only_in(listing.id, old self)

  edit known = entry_of(edit @entries, listing.id)
  :waiting(place, _) = known.stage else panic("it's waiting")
  allow_for(edit @hardest, listing, place.0)
  if listing.seller == known.listing.seller {
    known = Entry { listing, stage: known.stage }
    return
  }

  spec before = @turns
  withdraw(edit @ahead, edit @turns, known)
  prove @turns.ticket(listing.seller) == before.ticket(listing.seller)
  prove every seller: Seller {
    every at: Place {
      if @turns.get(seller, at) is some(id) { id != listing.id and before.get(seller, at) == id }
    }
  }

  @turns.add(listing.seller, place, listing.id)
  prove every seller: Seller {
    every at: Place {
      if @turns.get(seller, at) is some(id) {
        if id == listing.id {
          seller == listing.seller and at == place
        } else {
          before.get(seller, at) == id
        }
      }
    }
  }

  known = Entry { listing, stage: :waiting(place, none) }
}

pub fn Catalog.is_set_aside(self, id: Str) -> Bool { @entries.get(id)?.stage == :set_aside }

// Whether a checker has this listing, and its seller is waiting for the answer.
pub fn Catalog.is_checking(self, id: Str) -> Bool {
  @entries.get(id)?.stage is some(:checking(_, _))
}

// Adds a listing that needs only a recheck.
pub fn Catalog.add_older(edit self, listing: Listing, now: MonotonicTime) {
  require @latest(listing.id) is none or @is_set_aside(listing.id)
  claim @latest(listing.id) == listing and @is_resting(listing.id)
  claim @differs_only_in(listing.id, old self)

  @entries[listing.id] = Entry { listing, stage: :set_aside }
  @rest(listing.id, now)
}

pub fn Catalog.latest(self, id: Str) -> read Listing? { @entries.get(id)?.listing }

// Forgets a listing. Returns the wait that this ends, if its seller was still waiting.
pub fn Catalog.remove(edit self, id: Str) -> Wait? {
  claim result?.deadline == (old self).deadline(id)
  claim if result is some(wait) { wait.seller == (old self).latest(id)?.seller }
  claim @latest(id) is none and @differs_only_in(id, old self)

  entry = try @entries.swap_remove(id)
  match entry.stage {
    :waiting(place, _) => {
      withdraw(edit @ahead, edit @turns, entry)
      Wait { seller: entry.listing.seller, deadline: place.0 }
    }
    :checking(place, _) => Wait { seller: entry.listing.seller, deadline: place.0 }
    :resting(place) => {
      _ = @resting.remove(place)
      none
    }
    :rechecking(_) | :set_aside => none
  }
}

pub fn Catalog.waiting_count(self) -> Size {
  claim result == @queue().size

  @ahead.size + @turns.size
}

// The sellers who are still waiting after their deadlines, once for each listing.
pub fn Catalog.overdue(self, now: MonotonicTime) -> List<Wait> {
  claim result.size == @count_overdue(now)
  claim every wait in result { wait.deadline < now }

  @entries.filter_map((_, entry) => match entry.stage {
    :waiting((deadline, _), _) | :checking((deadline, _), _) if deadline < now => {
      some(Wait { seller: entry.listing.seller, deadline })
    }
    else => none
  })
}

// The ids of the first `count` new listings.
fn Catalog.first_ids(self, count: Size) -> List<Str> {
  claim never panics
  claim result == @queued_ids()[..min(count, @queued_ids().size)]

  var ids = List<Str>()
  for (_, id) in @ahead.pairs() {
    invariant ids.size <= @ahead.size and ids.size <= count
    invariant _rest.remaining() == @ahead.entries()[ids.size..].map(one => (one.key, one.value))
    invariant ids == @ahead.entries()[..ids.size].map(one => one.value)

    if ids.size == count { break }
    ids.push(id)
  }

  ids + @turns.first(count - ids.size)
}

// Whether these describe the first new listings.
pub spec fn Catalog.starts_with(self, front: [Waiting]) -> Bool {
  front.size <= @queue().size and every at, waiting in front {
    listing = @queue()[at]
    waiting.deadline == @deadline(listing.id)
      and waiting.bytes == listing.line.size + 1
      and waiting.retry_size == @retry_size(listing.id)
  }
}

// What a plan needs to know about the first `count` new listings.
pub fn Catalog.front(self, count: Size) -> List<Waiting> {
  claim never panics
  claim result.size == min(count, @queue().size) and @starts_with(result)

  @first_ids(count).map(id => {
    Entry { listing, stage, retry_size, .. } = entry_of(@entries, id)
    :waiting(place, _) = stage else panic("the queue only has waiting listings")
    Waiting { deadline: place.0, bytes: batch.bytes_for(listing), retry_size }
  })
}

// A listing that's at least as urgent and as large as any in the queue. It's none if there may be
// retries, which need smaller batches.
pub fn Catalog.worst_case(self) -> Waiting? {
  claim if result is some(worst) {
    every listing in @queue() {
      @deadline(listing.id) is some(deadline) and worst.deadline <= deadline
    }
  }

  if @ahead.is_empty() { @hardest } else { none }
}

// The position in the queue of the first new listing that isn't a retry.
pub fn Catalog.first_non_retry(self) -> Size? {
  claim never panics
  claim if result is some(at) { at < @queue().size and @retry_size(@queue()[at].id) is none }
  claim if result is some(at) { at <= @count_ahead() }
  claim every at in 0..(result else @queue().size) { @retry_size(@queue()[at].id) is not none }

  prove every at, queued in @ahead.entries() { @queue()[at].id == queued.value } by {
    unfold @queued_ids()
  }

  for at, (_, id) in @ahead.pairs() {
    invariant every done in 0..at { @retry_size(@queue()[done].id) is not none }
    invariant at <= @ahead.size
    invariant _rest.remaining() == @ahead.entries()[at..].map(one => (one.key, one.value))

    if entry_of(@entries, id).retry_size is none { return at }
  }

  if @turns.size > 0 { @ahead.size } else { none }
}

// The first `count` new listings, in the order that they'd go.
pub fn Catalog.first_waiting(self, count: Size) -> List<Listing> {
  claim never panics
  claim result == @queue()[..min(count, @queue().size)]

  @first_ids(count).map(id => copy entry_of(@entries, id).listing)
}

// Takes a new listing out of the queue, to be checked. Unless it has had its turn, it has to be
// next.
pub fn Catalog.start_new(edit self, id: Str) {
  proved require @is_waiting(id) and (@has_had_turn(id) or @turn_order().first() == id)
  claim @turn_order()
    == if (old self).has_had_turn(id) {
      (old self).turn_order()
    } else {
      (old self).turn_order()[1..]
    }

  claim never panics

  // A listing that's sent for the first time uses its seller's turn, and a retry uses none.
  claim if (old self).has_had_turn(id) {
    identical(@turns, old @turns)
  } else {
    @latest(id) is some(listing) and @turns.gave_turn_to(listing.seller, old @turns)
  }

  claim @is_out(id) and @differs_only_in(id, old self)
  claim @latest(id) == (old self).latest(id) and @deadline(id) == (old self).deadline(id)
  claim @recheck_queue() == (old self).recheck_queue()
  claim every other: Text { @strikes(other) == (old self).strikes(other) }

  edit entry = entry_of(edit @entries, id)
  :waiting(place, earlier) = entry.stage else panic("only a waiting listing is started")
  if earlier is some(turn) {
    _ = @ahead.remove(turn)
    entry.stage = :checking(place, turn)
  } else {
    entry.stage = :checking(place, @turns.take_turn())
  }
}

// The bytes of the first `count` listings that are due for a recheck, longest due first. They stop
// at one that has to go alone, and a failed one is never among others.
pub fn Catalog.due(self, count: Int, now: MonotonicTime) -> List<Size> {
  claim never panics
  claim result.size <= @recheck_queue().size
  claim every at, bytes in result { bytes == @recheck_queue()[at].line.size + 1 }
  claim result.size == 1
    or every at in 0..result.size { not @is_failed_recheck(@recheck_queue()[at].id) }

  var sizes = List<Size>()
  for (place, id) in @resting.pairs() {
    invariant sizes.size <= @resting.size
    invariant _rest.remaining() == @resting.entries()[sizes.size..].map(one => (one.key, one.value))
    invariant every at in 0..sizes.size { not @is_failed_recheck(@recheck_queue()[at].id) }

    if sizes.size == count or place.0 > now { break }
    entry = entry_of(@entries, id)
    bytes = batch.bytes_for(entry.listing)
    match entry.failed_recheck {
      none => sizes.push(bytes)
      some(:put_off) if sizes.is_empty() => return [bytes]
      some(:put_off | :goes_alone) => break
    }
  }

  sizes
}

pub fn Catalog.set_cutoff(edit self, cutoff: MonotonicTime?) { @cutoff = cutoff }

fn is_owed(place: Place, cutoff: MonotonicTime?) -> Bool {
  cutoff is some(time) and place.0 <= time
}

// The listing that's first in line for a recheck, if that's owed.
pub fn Catalog.first_owed(self) -> read Listing? {
  claim if result is some(listing) { @recheck_queue().first() == listing and @owes(listing.id) }
  claim if result is none {
    every id: Text { not (@owes(id) and @is_resting(id)) }
  }

  first = try @resting.first()
  if not is_owed(first.key, @cutoff) { return none }
  entry_of(@entries, first.value).listing
}

// Hands out the listing that's first in line for a recheck.
pub fn Catalog.start_recheck(edit self) -> Listing? {
  claim never panics
  claim result == (old self).recheck_queue().first()
  claim @queue() == (old self).queue() by {
    unfold @queued_ids()
    unfold (old self).queued_ids()
    prove @queued_ids() == (old self).queued_ids()
    prove every id in @queued_ids() { listing_in(@entries, id) == listing_in(old @entries, id) }
  }

  claim if result is not none { @recheck_queue() == (old self).recheck_queue()[1..] }
  claim if result is some(listing) {
    (old self).latest(listing.id) == listing and @is_out(listing.id)
  }

  claim every id: Text {
    @latest(id) == (old self).latest(id)
      and @deadline(id) == (old self).deadline(id)
      and (@stage(id) == (old self).stage(id) or result?.id == id)
  }

  claim every id: Text { @strikes(id) == (old self).strikes(id) }
  claim every id: Text { @owes(id) == (old self).owes(id) }

  first = try @resting.pop_first()
  edit entry = entry_of(edit @entries, first.value)
  entry.stage = :rechecking(first.key)
  entry.listing
}

// Hands out the first owed recheck that no checker has failed on.
pub fn Catalog.start_unfailed_recheck(edit self) -> Listing? {
  claim if result is some(listing) {
    (old self).owes(listing.id)
      and not (old self).is_failed_recheck(listing.id)
      and @latest(listing.id) == listing
      and @is_out(listing.id)
      and @differs_only_in(listing.id, old self)
  } else {
    identical(self, old self) and @owes_only_failed()
  }

  claim every id: Text {
    @latest(id) == (old self).latest(id)
      and @strikes(id) == (old self).strikes(id)
      and @owes(id) == (old self).owes(id)
  }

  place = try @first_unfailed_recheck()
  id = @resting.remove(place) else panic("it was just found")
  edit entry = entry_of(edit @entries, id)
  entry.stage = :rechecking(place)
  entry.listing
}

fn Catalog.first_unfailed_recheck(self) -> Place? {
  claim if result is some(place) {
    is_owed(place, @cutoff) and @resting.get(place) is some(id) and not @is_failed_recheck(id)
  } else {
    @owes_only_failed()
  }

  for at, (place, id) in @resting.pairs() {
    invariant at <= @resting.size
    invariant _rest.remaining() == @resting.entries()[at..].map(one => (one.key, one.value))
    invariant every done in @resting.entries()[..at] { @is_failed_recheck(done.value) }

    if not is_owed(place, @cutoff) { break }
    if not @is_failed_recheck(id) { return place }
  }

  prove every queued in @resting.entries() {
    if is_owed(queued.key, @cutoff) { @is_failed_recheck(queued.value) }
  }

  none
}

// Sends the first recheck to the back of those that are due, so that it can't hold up the rest.
// One that's owed only goes to the back of those that are owed, or it would be dropped.
pub fn Catalog.pass_over(edit self, now: MonotonicTime) {
  claim every id: Text {
    @latest(id) == (old self).latest(id)
      and (@stage(id) == (old self).stage(id) or (@is_resting(id) and (old self).is_resting(id)))
  }

  claim every id: Text { @strikes(id) == (old self).strikes(id) }
  claim every id: Text {
    if (old self).owes(id) { @owes(id) }
  }

  first = @resting.first() else return
  @rest(
    first.value,
    if @cutoff is some(cutoff) and is_owed(first.key, cutoff) { cutoff } else { now },
  )
}

fn Catalog.rest(edit self, id: Str, until: MonotonicTime) {
  proved require @entries.get(id) is some(entry) and entry.stage is not :waiting(_, _)

  edit entry = entry_of(edit @entries, id)
  if entry.stage is :resting(earlier) { _ = @resting.remove(earlier) }
  place = next_place(edit @last_serial, until)
  _ = @resting.put(place, id)
  entry.stage = :resting(place)
}

// Notes that a checker has answered about `checked`, and says why it was asked. Returns none if the
// verdict mustn't come out, because that's no longer the listing's latest revision.
pub fn Catalog.settle(edit self, checked: Listing, recheck_at: MonotonicTime) -> Purpose? {
  claim if result is not none { (old self).latest(checked.id) == checked }
  claim every id: Text { @latest(id) == (old self).latest(id) }

  // The latest revision's verdict always counts if it was out, and then the seller's wait is over.
  claim (result is not none) == ((old self).is_out(checked.id) and @latest(checked.id) == checked)
  claim if result is some(purpose) {
    @is_resting(checked.id) and purpose.deadline() == (old self).deadline(checked.id)
  } else {
    @stage(checked.id) == (old self).stage(checked.id)
  }

  claim @differs_only_in(checked.id, old self)

  edit entry = try @entries.get(checked.id)
  if entry.listing != checked { return none }
  purpose = try entry.stage.being_checked()
  entry.retry_size = none
  entry.failed_recheck = none
  entry.strikes = 0
  @rest(checked.id, recheck_at)
  purpose
}

// Takes back a listing that a checker didn't answer about, unless it has been edited. New ones go
// again in halves. A recheck is put off until `recheck_at`, but one that's owed goes back to its
// place, to go alone. Returns true if it's time to give up on the listing.
pub fn Catalog.put_back(
  edit self,
  sent: Listing,
  failure: Failure,
  recheck_at: MonotonicTime,
) -> Bool {
  // A failure never brings back a revision that has been replaced.
  claim every id: Text { @latest(id) == (old self).latest(id) }

  // The latest revision goes back in its queue, and a seller's deadline stays as it was.
  claim @differs_only_in(sent.id, old self) and @deadline(sent.id) == (old self).deadline(sent.id)
  claim if @is_out(sent.id) { (old self).is_out(sent.id) and @latest(sent.id) != sent }
  claim if result { @latest(sent.id) == sent and @is_queued(sent.id) }
  claim if (old self).owes(sent.id) { @owes(sent.id) }
  claim if failure.is_excused {
    not result and every id: Text { @strikes(id) == (old self).strikes(id) }
  }

  claim if result and failure.had_other_recheck { @deadline(sent.id) is not none }

  // Any failure marks a recheck, even one that's excused.
  claim if @latest(sent.id) == sent and (old self).stage(sent.id) is some(:rechecking(_)) {
    @is_failed_recheck(sent.id)
  }

  entry = @entries.get(sent.id) else return false
  if entry.listing != sent { return false }
  purpose = entry.stage.being_checked() else return false
  is_recheck = purpose == :recheck
  @requeue(sent.id, failure.suspects, recheck_at)
  if not failure.is_strike(is_recheck) { return false }
  edit blamed = entry_of(edit @entries, sent.id)
  blamed.strikes += 1
  failure.is_last_strike(is_recheck, blamed.strikes)
}

fn Catalog.requeue(edit self, id: Str, suspects: Positive, recheck_at: MonotonicTime) {
  proved require @is_out(id)
  claim @is_queued(id) and @differs_only_in(id, old self)
  claim @latest(id) == (old self).latest(id) and @deadline(id) == (old self).deadline(id)
  claim if (old self).owes(id) { @owes(id) }
  claim every other: Text { @strikes(other) == (old self).strikes(other) }

  edit entry = entry_of(edit @entries, id)
  match entry.stage {
    :checking(place, turn) => {
      entry.stage = :waiting(place, turn)
      entry.retry_size = suspects.ceil_div(2)
      _ = @ahead.put(turn, id)
      allow_for(edit @hardest, entry.listing, place.0)
    }
    :rechecking(place) if is_owed(place, @cutoff) => {
      entry.stage = :resting(place)
      entry.failed_recheck = :goes_alone
      _ = @resting.put(place, id)
    }
    :rechecking(_) => {
      entry.failed_recheck = :put_off
      @rest(id, recheck_at)
    }
    :waiting(_, _) | :resting(_) | :set_aside => panic("it's out")
  }
}

// Gives up on a listing that's in one of the queues, and says which.
pub fn Catalog.set_aside(edit self, id: Str) -> Purpose? {
  claim (result is not none) == (old self).is_queued(id)
  claim if result is some(purpose) {
    @stage(id) == :set_aside and purpose.deadline() == (old self).deadline(id)
  }

  claim @latest(id) == (old self).latest(id) and @differs_only_in(id, old self)

  edit entry = try @entries.get(id)
  match entry.stage {
    :waiting(place, _) => {
      withdraw(edit @ahead, edit @turns, entry)
      entry.stage = :set_aside
      :new(place.0)
    }
    :resting(place) => {
      entry.stage = :set_aside
      _ = @resting.remove(place)
      :recheck
    }
    :checking(_, _) | :rechecking(_) | :set_aside => none
  }
}
