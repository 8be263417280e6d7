// The line of sellers whose listings are waiting to be sent for the first time. The seller at the
// front has the next turn, which is one listing, and then goes to the back.
import sorted { Pairs, SortedMap }
import ./wire { Seller }

// A position in a queue: a time, and a serial number that keeps ties in order.
pub type Place = (MonotonicTime, Int)

// The ids of one seller's listings, earliest deadline first.
type Lane { seller: Seller, ids: SortedMap<Place, Text> }

// A seller draws the next ticket on joining the line, and again after each turn.
pub type Turns {
  line: SortedMap<Int, Lane> = SortedMap.new(),
  tickets: Map<Seller, Int> = Map(),
  last_ticket: Int = 0,
  pub readonly size: Size = 0,  // How many listings are waiting.
}

pub fn Turns.new() -> Turns { Turns {} }

// A seller who isn't in the line joins it at the back.
pub fn Turns.add(edit self, seller: Seller, place: Place, id: Str) {
  if @tickets.get(seller) is some(ticket) {
    edit lane = @line.get(ticket) else panic("a seller with a ticket is in the line")
    _ = lane.ids.put(place, id)
  } else {
    var lane = Lane { seller, ids: SortedMap.new() }
    _ = lane.ids.put(place, id)
    @last_ticket += 1
    @tickets[seller] = @last_ticket
    _ = @line.put(@last_ticket, lane)
  }

  @size += 1
}

// This uses no turn, but a seller who has nothing else waiting leaves the line.
pub fn Turns.remove(edit self, seller: Seller, place: Place) {
  ticket = @tickets.get(seller) else panic("a seller with a listing has a ticket")
  edit lane = @line.get(ticket) else panic("a seller with a ticket is in the line")
  _ = lane.ids.remove(place)
  if lane.ids.is_empty() {
    _ = @line.remove(ticket)
    _ = @tickets.swap_remove(seller)
  }

  @size -= 1
}

// Takes out the next listing. Its seller goes to the back, or leaves if they have no more.
pub fn Turns.take_turn(edit self) {
  front = @line.pop_first() else panic("a seller is waiting")
  var lane = take front.value
  _ = lane.ids.pop_first()
  if lane.ids.is_empty() {
    _ = @tickets.swap_remove(lane.seller)
  } else {
    @last_ticket += 1
    @tickets[lane.seller] = @last_ticket
    _ = @line.put(@last_ticket, lane)
  }

  @size -= 1
}

// What one seller has left, in a look ahead.
type Cursor { rest: Pairs<Place, Text>, left: Size }

// The ids that the next `count` turns would take, if nothing changed in between.
pub fn Turns.first(self, count: Size) -> List<Str> {
  var ids = List<Str>(), back = Deque<Cursor>()
  for (_, lane) in @line.pairs() {
    if ids.size == count { return ids }
    preview_turn(Cursor { rest: lane.ids.pairs(), left: lane.ids.size }, edit ids, edit back)
  }

  while ids.size < count and back.pop_front() is some(cursor) {
    preview_turn(cursor, edit ids, edit back)
  }

  ids
}

fn preview_turn(take cursor: Cursor, edit ids: List<Str>, edit back: Deque<Cursor>) {
  (_, id) = cursor.rest.next() else panic("a seller in the line has a listing")
  ids.push(id)
  cursor.left -= 1
  if cursor.left > 0 { back.push_back(cursor) }
}
