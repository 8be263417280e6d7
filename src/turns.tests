import ./helpers { at }

// A listing's id is its seller's initial, and the second of its deadline.
fn turns_of(listings: [(Str, Int)]) -> Turns {
  var turns = Turns.new()
  for (name, second) in listings { turns.add(:named(name), due(second), "{name}{second}") }
  turns
}

fn due(second: Int) -> Place { (at(1s * second), 0) }
fn Turns.shown(self) -> Text { @first(@size).join(" ") }

test "sellers take turns, each with their earliest deadline" {
  turns = turns_of([("s", 2), ("s", 3), ("s", 1), ("s", 4), ("a", 5), ("b", 6), ("a", 7)])
  expect turns.shown() == "s1 a5 b6 s2 a7 s3 s4"
  count = each(0..9)
  expect turns.first(count) == turns.first(7).first_items(count)
}

test "the line carries on, and a newcomer joins behind a seller who has just had a turn" {
  var turns = turns_of([("s", 1), ("s", 2), ("s", 3), ("a", 4)])
  _ = turns.take_turn()
  turns.add(:named("b"), due(5), "b5")
  expect turns.shown() == "a4 s2 b5 s3"
  _ = turns.take_turn()
  turns.add(:named("a"), due(6), "a6")
  expect turns.shown() == "s2 b5 a6 s3"
}

test "a removal only costs a seller their place if they have nothing else waiting" {
  var turns = turns_of([("a", 1), ("a", 2), ("b", 3)])
  turns.remove(:named("a"), due(1))
  expect turns.shown() == "a2 b3"
  turns.remove(:named("a"), due(2))
  turns.add(:named("a"), due(4), "a4")
  expect turns.shown() == "b3 a4"
}

type Initials = List<u8> where it.size <= 40

test "the turns go as the look ahead said" (initials: Initials) {
  var turns = turns_of(List.filled_by(initials.size, n => (["a", "b", "c"][initials[n] % 3], n)))
  foreseen = turns.first(turns.size).map(id => copy id)
  expect Set.of(foreseen).size == initials.size
  for id in foreseen {
    expect turns.first(1) == [id]
    _ = turns.take_turn()
  }

  expect turns.size == 0 and turns.line.is_empty() and turns.lanes.is_empty()
}
