// The line of sellers whose listings are waiting to be sent for the first time. The seller at the
// front has the next turn, which is one listing, and then goes to the back.
import sorted { Pairs, SortedMap }
import ./wire { Seller }

// A position in a queue: a time, and a serial number that keeps ties in order.
pub type Place = (MonotonicTime, Int)

// The ids of one seller's listings, earliest deadline first.
type Lane { ticket: Int, ids: SortedMap<Place, Text> }

// A seller draws the next ticket on joining the line, and again after each turn.
pub type Turns {
  lanes: Map<Seller, Lane> = Map(),
  line: SortedMap<Int, Seller> = SortedMap.new(),
  last_ticket: Int = 0,
  pub readonly size: Size = 0,  // How many listings are waiting.
}

pub fn Turns.new() -> Turns { Turns {} }

fn lane_of(lanes: Map<Seller, Lane>, seller: Seller) -> edit Lane {
  lanes.get(seller) else panic("a seller with a listing has a lane")
}

// A seller who isn't in the line joins it at the back.
pub fn Turns.add(edit self, seller: Seller, place: Place, id: Str) {
  if edit @lanes.get(seller) is some(lane) {
    _ = lane.ids.put(place, id)
  } else {
    @last_ticket += 1
    var lane = Lane { ticket: @last_ticket, ids: SortedMap.new() }
    _ = lane.ids.put(place, id)
    @lanes[seller] = lane
    _ = @line.put(@last_ticket, seller)
  }

  @size += 1
}

// This uses no turn, but a seller who has nothing else waiting leaves the line.
pub fn Turns.remove(edit self, seller: Seller, place: Place) {
  edit lane = lane_of(edit @lanes, seller)
  _ = lane.ids.remove(place)
  if lane.ids.is_empty() {
    _ = @line.remove(lane.ticket)
    _ = @lanes.swap_remove(seller)
  }

  @size -= 1
}

// Takes out the next listing. Its seller goes to the back, or leaves if they have no more.
pub fn Turns.take_turn(edit self) {
  front = @line.pop_first() else panic("a seller is waiting")
  edit lane = lane_of(edit @lanes, front.value)
  _ = lane.ids.pop_first()
  if lane.ids.is_empty() {
    _ = @lanes.swap_remove(front.value)
  } else {
    @last_ticket += 1
    lane.ticket = @last_ticket
    _ = @line.put(@last_ticket, front.value)
  }

  @size -= 1
}

// What one seller has left, in a look ahead.
type Cursor { rest: Pairs<Place, Text>, left: Size }

// The ids that the next `count` turns would take, if nothing changed in between.
pub fn Turns.first(self, count: Size) -> List<Str> {
  var ids = List<Str>(), back = Deque<Cursor>()
  for (_, seller) in @line.pairs() {
    if ids.size == count { return ids }
    lane = lane_of(@lanes, seller)
    preview_turn(Cursor { rest: lane.ids.pairs(), left: lane.ids.size }, edit ids, edit back)
  }

  while ids.size < count and back.pop_front() is some(cursor) {
    preview_turn(cursor, edit ids, edit back)
  }

  ids
}

fn preview_turn(take cursor: Cursor, edit ids: List<Str>, edit back: Deque<Cursor>) {
  (_, id) = cursor.rest.next() else panic("a seller in the line has a listing")
  ids.push(id)
  cursor.left -= 1
  if cursor.left > 0 { back.push_back(cursor) }
}
