// The order of the turns, as the claims state it. None of this runs, and it mustn't be merged with
// the code that it judges. A hand is the ids that one seller has waiting.
part of turns

// The first hand gives one id, and goes to the back if it has more.
spec fn deal(hands: [[Text]]) -> [Text] {
  decreases hands.sum(hand => hand.size + 1)
  claim result.size == hands.sum(hand => hand.size)
  claim if hands.all(hand => hand.all(id => id.size <= Size.max_items())) {
    every id in result { id.size <= Size.max_items() }
  }

  first = hands.first() else return []
  if first.size <= 1 { return first + deal(hands[1..]) }
  [first[0]] + deal(hands[1..] + [first[1..]])
}

proof fn deal_one(first: [Text], middle: [[Text]], back: [[Text]]) {
  require first.size > 0
  claim deal([first] + middle + back)
    == [first[0]] + deal(middle + if first.size == 1 { back } else { back + [first[1..]] })
}

proof fn dealing_keeps_ids(hands: [[Text]], id: Text) {
  decreases hands.sum(hand => hand.size + 1)
  claim deal(hands).has(id) == hands.any(hand => hand.has(id))

  first = hands.first() else return
  dealing_keeps_ids(if first.size <= 1 { hands[1..] } else { hands[1..] + [first[1..]] }, id)
}

spec fn are_apart(hands: [[Text]]) -> Bool {
  every a, one in hands {
    every b, other in hands {
      every i, id in one {
        every j, same in other { id != same or (a == b and i == j) }
      }
    }
  }
}

proof fn dealing_repeats_no_id(hands: [[Text]]) {
  require are_apart(hands)
  decreases hands.sum(hand => hand.size + 1)
  claim deal(hands).all_distinct(id => id)

  first = hands.first() else return
  rest = if first.size <= 1 { hands[1..] } else { hands[1..] + [first[1..]] }
  dealing_repeats_no_id(rest)
  if first.size > 0 { dealing_keeps_ids(rest, first[0]) }
}

spec fn hand_of(lanes: Map<Seller, Lane>, seller: Seller) -> [Text] {
  lane = lanes.get(seller) else return []
  lane.ids.entries().map(waiting => waiting.value)
}

spec fn hands_in(line: SortedMap<Int, Seller>, lanes: Map<Seller, Lane>) -> [[Text]] {
  line.entries().map(standing => hand_of(lanes, standing.value))
}

spec fn Turns.hands(self) -> [[Text]] { hands_in(@line, @lanes) }

// The ids of all the waiting listings, in the order that they'd go.
pub spec fn Turns.order(self) -> [Text] {
  opaque

  claim result.size == @size by { sizes_agree(self) }
  claim every id in result { id.size <= Size.max_items() }

  deal(@hands())
}

// Whose turn is next, and for which listing.
pub spec fn Turns.next(self) -> (Seller, Place)? { @spot(0, 0) }

pub proof fn Turns.next_is_earliest(self) {
  require @size > 0
  claim @next() is some((seller, place))
    and @get(seller, place) == @order()[0]
    and every other: Place { @get(seller, other) is none or place <= other }
}

proof fn counts_once(sellers: [Seller], seller: Seller) {
  require sellers.all_distinct(one => one)
  claim sellers.count_of(seller) == if sellers.has(seller) { 1 } else { 0 }
}

proof fn sizes_agree(turns: Turns) {
  claim turns.hands().sum(hand => hand.size) == turns.size

  standing = turns.line.entries().map(one => one.value)
  known = turns.lanes.entry_list().map(one => one.key)
  prove standing.all_distinct(one => one)
  prove known.all_distinct(one => one)
  prove every seller in standing { known.has(seller) }
  prove every seller in known { standing.has(seller) }
  prove every seller in standing + known {
    standing.count_of(seller) == known.count_of(seller)
  } by {
    counts_once(standing, seller)
    counts_once(known, seller)
  }

  permutation_sum(standing, known, seller => hand_of(turns.lanes, seller).size)
  prove every one in turns.lanes.entry_list() {
    hand_of(turns.lanes, one.key).size == one.value.ids.size
  }
}

// Whose id is at this position of this hand, and where.
spec fn Turns.spot(self, hand: Int, at: Int) -> (Seller, Place)? {
  seller = (try @line.entries().get(hand)).value
  (seller, (try (try @lanes.get(seller)).ids.entries().get(at)).key)
}

proof fn Turns.hands_are_waiting(self) {
  claim every a, hand in @hands() {
    every i, id in hand {
      @spot(a, i) is some((seller, place)) and @get(seller, place) == id
    }
  }
}

pub proof fn Turns.order_has(self, seller: Seller, place: Place) {
  claim if @get(seller, place) is some(id) { @order().has(id) }

  id = @get(seller, place) else return
  prove hand_of(@lanes, seller).has(id)
  dealing_keeps_ids(@hands(), id)
}

pub proof fn Turns.order_only_has(self, id: Text) {
  require @order().has(id)
  claim @has(id)

  dealing_keeps_ids(@hands(), id)
  @hands_are_waiting()
}

pub spec fn Turns.has_each_id_once(self) -> Bool {
  every seller: Seller {
    every place: Place {
      every other: Seller {
        every elsewhere: Place {
          if @get(seller, place) is some(id) and @get(other, elsewhere) == id {
            seller == other and place == elsewhere
          }
        }
      }
    }
  }
}

pub proof fn Turns.order_repeats_no_id(self) {
  require @has_each_id_once()
  claim @order().all_distinct(id => id)

  @hands_are_waiting()
  prove every a, one in @hands() {
    every b, other in @hands() {
      every i, id in one {
        every j, same in other {
          if id == same { @spot(a, i) == @spot(b, j) and a == b and i == j }
        }
      }
    }
  }

  dealing_repeats_no_id(@hands())
}

spec fn Cursor.hand(self) -> [Text] { @rest.remaining().map(pair => pair.1) }
spec fn Cursor.is_valid(self) -> Bool { @rest.is_valid() and 0 < @left == @hand().size }

spec fn hands_of(cursors: Deque<Cursor>) -> [[Text]] {
  range_list(0, cursors.size).map(at => cursors[at].hand())
}
