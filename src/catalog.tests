import ./helpers { at }

fn revision(id: Str, number: Int) -> Listing {
  Listing { id, revision: number, line: "{id}{number}" }
}

fn Catalog.start_first(edit self) -> Listing? {
  [first] = @first_waiting(1) else return none
  @start_new(first.id)
  first
}

test "listings go out in the order that they came" {
  var catalog = Catalog.new()
  for id in ["c", "a", "b"] { expect catalog.submit(revision(id, 1), at(2s)) == :queued }
  expect catalog.front(2) == List.filled(2, Waiting { deadline: at(2s), bytes: 3 })
  for id in ["c", "a", "b"] { expect catalog.start_first() == revision(id, 1) }
  expect catalog.start_first() is none
}

test "an edit takes over the place and the deadline of a waiting revision" {
  var catalog = Catalog.new()
  _ = catalog.submit(revision("a", 1), at(2s))
  _ = catalog.submit(revision("b", 1), at(3s))
  expect catalog.submit(revision("a", 10), at(4s)) == :replaced
  expect catalog.front(9)[0] == Waiting { deadline: at(2s), bytes: 4 }
  expect catalog.start_first() == revision("a", 10) and catalog.start_first() == revision("b", 1)
  expect catalog.waiting_count() == 0
}

test "a verdict on a revision that was edited meanwhile doesn't count, whichever comes first" {
  var catalog = Catalog.new()
  _ = catalog.submit(revision("a", 1), at(2s))
  _ = catalog.start_first()
  expect catalog.submit(revision("a", 2), at(3s))
    == :overtook(Wait { seller: :market, deadline: at(2s) })
  expect catalog.settle(revision("a", 1), at(1h)) is none
  expect catalog.start_first() == revision("a", 2)
  expect catalog.settle(revision("a", 1), at(1h)) is none
  expect catalog.settle(revision("a", 2), at(1h)) == :new(at(3s))
  expect catalog.settle(revision("a", 1), at(1h)) is none
    and catalog.settle(revision("a", 2), at(1h)) is none
}

test "only a later revision is an edit" {
  var catalog = Catalog.new()
  _ = catalog.submit(revision("a", 2), at(2s))
  expect catalog.submit(revision("a", each(1, 2)), at(3s)) == :outdated
  expect catalog.submit(Listing { ..revision("a", 2), line: "other" }, at(3s)) == :conflict
  expect catalog.start_first() == revision("a", 2) and catalog.waiting_count() == 0
}

test "a listing that's set aside isn't sent until it's edited or posted again" {
  var catalog = Catalog.new()
  _ = catalog.submit(revision("a", 1), at(2s))
  expect catalog.set_aside("a") == :new(at(2s)) and catalog.waiting_count() == 0
  expect catalog.submit(revision("a", each(1, 2)), at(3s)) == :queued
}

// "a" was checked, and is due again at 1h. So is "bb", at 2h.
fn two_resting() -> Catalog {
  var catalog = Catalog.new()
  for (id, due) in [("bb", 2h), ("a", 1h)] {
    _ = catalog.submit(revision(id, 1), at(2s))
    _ = catalog.start_first()
    _ = catalog.settle(revision(id, 1), at(due))
  }

  catalog
}

test "listings come due for a recheck in order, and again after it" {
  var catalog = two_resting()
  expect catalog.due(9, at(59m)) == [] and catalog.due(9, at(1h)) == [3]
  expect catalog.due(9, at(2h)) == [3, 4] and catalog.due(1, at(2h)) == [3]
  expect catalog.start_recheck() == revision("a", 1)
  expect catalog.settle(revision("a", 1), at(3h)) == :recheck
  expect catalog.due(9, at(3h)) == [4, 3]
}

test "an edit cancels a recheck, even one that's under way" {
  var catalog = two_resting()
  if each(false, true) { _ = catalog.start_recheck() }
  expect catalog.submit(revision("a", 2), at(3h)) == :queued
  expect catalog.settle(revision("a", 1), at(4h)) is none and catalog.due(9, at(9h)) == [4]
}

test "a recheck that fails is put off, and given up on the third time" {
  var catalog = two_resting()
  for attempt in 1..=3 {
    expect catalog.start_recheck() == revision("a", 1)
    expect catalog.put_back(revision("a", 1), Failure { suspects: 5 }, at(90m)) == (attempt == 3)
    expect catalog.due(9, at(1h)) == [] and catalog.waiting_count() == 0
  }

  expect catalog.set_aside("a") == :recheck and catalog.due(9, at(9h)) == [4]
}

test "a recheck whose failure is excused is put off, and still has its three tries" {
  var catalog = two_resting()
  for attempt in 1..=8 {
    expect catalog.start_recheck() == revision("a", 1)
    expect catalog.put_back(
      revision("a", 1),
      Failure { suspects: 5, is_excused: attempt <= 5 },
      at(90m),
    ) == (attempt == 8)
  }
}

test "a verdict clears a listing's earlier failures" {
  var catalog = two_resting()
  for _ in 0..3 {
    expect catalog.start_recheck() == revision("a", 1)
    expect not catalog.put_back(revision("a", 1), Failure { suspects: 5 }, at(90m))
    expect catalog.start_recheck() == revision("a", 1)
    expect catalog.settle(revision("a", 1), at(90m)) == :recheck
  }
}
