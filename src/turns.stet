// The line of sellers whose listings are waiting to be sent for the first time. The seller at the
// front has the next turn, which is one listing, and then goes to the back.
part turn_order

import sorted { Pairs, SortedMap }
import ./wire { Seller }

// A position in a queue: a time, and a serial number that keeps ties in order.
pub type Place = (MonotonicTime, Int)

// The ids of one seller's listings, earliest deadline first.
type Lane { ticket: Int, ids: SortedMap<Place, Text> }

pub data Turn { seller: Seller, ticket: Int }

// A seller draws the next ticket on joining the line, and again at each turn. `size` counts the
// listings, and there's a ticket left for each. `history` has every turn so far, for the claims.
pub type Turns {
  lanes: Map<Seller, Lane> = Map(),
  line: SortedMap<Int, Seller> = SortedMap.new(),
  pub readonly last_ticket: Int = 0,
  pub readonly size: Size = 0,
  pub readonly history: ProofOnly<List<Turn>> = proof_only([]),
} where last_ticket <= Int.max_value() - size
  // Tickets are drawn in order, so this says that nobody has had two turns since any waiting seller
  // joined the line, or had their own last turn.
  claim every _, lane in @lanes {
    every j, later in @history {
      every i in 0..j {
        @history[i].seller != later.seller or @history[i].ticket < lane.ticket
      }
    }
  }
  claim every turn in @history {
    turn.ticket <= @last_ticket
      and if @lanes.get(turn.seller) is some(lane) { turn.ticket <= lane.ticket }
  }
  // The line has exactly the sellers with a listing waiting.
  claim @line.is_valid()
  claim every seller, lane in @lanes {
    lane.ids.is_valid()
      and lane.ids.size > 0
      and lane.ticket <= @last_ticket
      and @line.get(lane.ticket) == seller
  }
  claim every standing in @line.entries() { @lanes.get(standing.value)?.ticket == standing.key }
  claim @size == @lanes.values().sum(lane => lane.ids.size)

pub fn Turns.new() -> Turns { Turns {} }

pub spec fn Turns.get(self, seller: Seller, place: Place) -> Text? {
  (try @lanes.get(seller)).ids.get(place)
}

pub spec fn Turns.has(self, id: Str) -> Bool {
  any seller: Seller {
    any place: Place { @get(seller, place) == id }
  }
}

// Whether it has the listings that it had, but for this one.
pub spec fn Turns.differs_only_at(self, seller: Seller, place: Place, was: Turns) -> Bool {
  every other: Seller {
    every elsewhere: Place {
      (other == seller and elsewhere == place)
        or @get(other, elsewhere) == was.get(other, elsewhere)
    }
  }
}

pub spec fn Turns.ticket(self, seller: Seller) -> Int? { @lanes.get(seller)?.ticket }

// Whether this seller has the ticket that they had, unless they've joined at the back, or left.
pub spec fn Turns.keeps_place(self, seller: Seller, was: Turns) -> Bool {
  ticket = @ticket(seller) else return true
  if was.ticket(seller) is some(earlier) { ticket == earlier } else { ticket > was.last_ticket }
}

// Whether no turn has been taken, and nobody has lost or gained a place in the line.
pub spec fn Turns.keeps_line(self, was: Turns) -> Bool {
  @history == was.history and every seller: Seller { @keeps_place(seller, was) }
}

// Whether this seller has had one turn, and nobody else has lost or gained a place in the line.
pub spec fn Turns.gave_turn_to(self, seller: Seller, was: Turns) -> Bool {
  @history == was.history + [Turn { seller, ticket: @last_ticket }]
    and @last_ticket > was.last_ticket
    and every other: Seller { other == seller or @ticket(other) == was.ticket(other) }
}

fn lane_of(lanes: Map<Seller, Lane>, seller: Seller) -> edit Lane {
  lanes.get(seller) else panic("a seller with a listing has a lane")
}

fn go_to_back(edit line: SortedMap<Int, Seller>, ticket: Int, take seller: Seller) {
  require line.size < Size.max_items()
  proved require line.is_valid() and every standing in line.entries() { standing.key < ticket }
  claim never panics
  claim line.entries() == (old line).entries() + [sorted.Entry { key: ticket, value: old seller }]

  prove sorted.count_below(line.entries(), ticket) == line.entries().size
  prove sorted.count_up_to(line.entries(), ticket) == line.entries().size
  _ = line.put(ticket, seller)
}

// A seller who isn't in the line joins it at the back.
pub fn Turns.add(edit self, seller: Seller, place: Place, id: Str) {
  proved require @get(seller, place) is none
  claim @get(seller, place) == id and @differs_only_at(seller, place, old self)
  claim @last_ticket >= old @last_ticket and @keeps_line(old self)

  if edit @lanes.get(seller) is some(lane) {
    _ = lane.ids.put(place, id)
  } else {
    @last_ticket += 1
    var lane = Lane { ticket: @last_ticket, ids: SortedMap.new() }
    _ = lane.ids.put(place, id)
    @lanes[seller] = lane
    go_to_back(edit @line, @last_ticket, seller)
  }

  @size += 1
}

// This uses no turn, but a seller who has nothing else waiting leaves the line.
pub fn Turns.remove(edit self, seller: Seller, place: Place) {
  proved require @get(seller, place) is not none
  claim @get(seller, place) is none and @differs_only_at(seller, place, old self)
  claim @last_ticket == old @last_ticket and @keeps_line(old self)

  edit lane = lane_of(edit @lanes, seller)
  _ = lane.ids.remove(place)
  if lane.ids.is_empty() {
    _ = @line.remove(lane.ticket)
    _ = @lanes.swap_remove(seller)
  }

  @size -= 1
}

// Takes out the next listing. Its seller goes to the back, or leaves if they have no more. Returns
// the ticket that they drew, which numbers the turn.
pub fn Turns.take_turn(edit self) -> Int {
  proved require @size > 0
  claim never panics
  claim result == @last_ticket and result > old @last_ticket
  claim @order() == (old self).order()[1..]
  claim (old self).next() is some((seller, place))
    and (old self).get(seller, place) == (old self).order()[0]
    and @get(seller, place) is none
    and @differs_only_at(seller, place, old self)
    and @gave_turn_to(seller, old self)

  // A turn goes to its seller's earliest deadline, or to the listing that was read first on a tie.
  claim (old self).next() is some((seller, place))
    and every other: Place { @get(seller, other) is none or place < other }

  spec hands = @hands()
  spec others = @line.entries()[1..]
  spec were = @lanes
  @size -= 1
  @last_ticket += 1
  front = @line.pop_first() else panic("a seller is waiting")
  spec seller = front.value
  @history = proof_only(@history + [Turn { seller, ticket: @last_ticket }])
  edit lane = lane_of(edit @lanes, front.value)
  prove @line.entries() == others
  prove every standing in others {
    standing.value != front.value and standing.key < @last_ticket
  }

  _ = lane.ids.pop_first()
  prove lane.ids.entries().map(waiting => waiting.value) == hands[0][1..]
  if lane.ids.is_empty() {
    _ = @lanes.swap_remove(front.value)
    prove every standing in others {
      hand_of(@lanes, standing.value) == hand_of(were, standing.value)
    }

    prove hands_in(@line, @lanes) == hands[1..]
  } else {
    lane.ticket = @last_ticket
    prove @line.size < Size.max_items()
    go_to_back(edit @line, @last_ticket, front.value)
    prove @line.entries() == others + [sorted.Entry { key: @last_ticket, value: seller }]
    prove every standing in others {
      hand_of(@lanes, standing.value) == hand_of(were, standing.value)
    }

    prove hands_in(@line, @lanes) == hands[1..] + [hands[0][1..]]
  }

  @last_ticket
}

// What one seller has left, in a look ahead.
type Cursor { rest: Pairs<Place, Text>, left: Size }

// The ids that the next `count` turns would take, if nothing changed in between.
pub fn Turns.first(self, count: Size) -> List<Str> {
  claim never panics
  claim result == @order()[..min(count, @size)]

  var ids = List<Str>(), back = Deque<Cursor>()
  for at, (_, seller) in @line.pairs() {
    invariant at <= @line.size and ids.size == at and back.size <= at and at <= count
    invariant _rest.remaining() == @line.entries()[at..].map(one => (one.key, one.value))
    invariant every cursor in back { cursor.is_valid() }
    invariant ids + deal(@hands()[at..] + hands_of(back)) == @order()

    if ids.size == count { return ids }
    lane = lane_of(@lanes, seller)
    cursor = Cursor { rest: lane.ids.pairs(), left: lane.ids.size }
    prove @hands()[at..] + hands_of(back) == [cursor.hand()] + @hands()[at + 1..] + hands_of(back)
    proof deal_one(cursor.hand(), @hands()[at + 1..], hands_of(back))
    preview_turn(cursor, edit ids, edit back)
  }

  while ids.size < count and not back.is_empty() {
    invariant ids.size <= count and back.size <= ids.size
    invariant every one in back { one.is_valid() }
    invariant ids + deal(hands_of(back)) == @order()

    spec before = hands_of(back)
    cursor = back.pop_front() else panic("it isn't empty")
    prove before == [cursor.hand()] + hands_of(back)
    proof deal_one(cursor.hand(), [], hands_of(back))
    preview_turn(cursor, edit ids, edit back)
  }

  ids
}

fn preview_turn(take cursor: Cursor, edit ids: List<Str>, edit back: Deque<Cursor>) {
  proved require cursor.is_valid() and every one in back { one.is_valid() }
  proved require back.size <= ids.size
  claim never panics
  claim ids == old ids + [(old cursor).hand()[0]] and back.size <= ids.size
  claim every one in back { one.is_valid() }
  claim hands_of(back)
    == if (old cursor).left == 1 {
      hands_of(old back)
    } else {
      hands_of(old back) + [(old cursor).hand()[1..]]
    }

  (_, id) = cursor.rest.next() else panic("a seller in the line has a listing")
  ids.push(id)
  cursor.left -= 1
  if cursor.left > 0 { back.push_back(cursor) }
}
