// With --share-by, sellers take turns.
import server/scenarios
import ./fake_checker { Fake, always_hangs, numbers_batches }
import ./harness { batches_for, books, by, lines, post, run_tool, send, start_tool }
import /src/helpers { allowed, line_for, older, padding, pause, removal, unchecked }
import /src/main { with_tool }

fn furniture() -> List<Text> {
  [line_for("chair", 1, by("ann")), line_for("lamp", 1, by("bob")), line_for("rug", 1, by("ann"))]
}

test "sellers take turns, but only with --share-by" with scenarios {
  with_tool(() => {
    expect batches_for("--share-by seller --max-items 4", books(6) + furniture())
      == ["book1 chair lamp book2", "rug book3 book4 book5", "book6"]
    expect batches_for("--max-items 4", books(6) + furniture())
      == ["book1 book2 book3 book4", "book5 book6 chair lamp", "rug"]
  })
}

test "a number is the same seller as its text, and each nameless listing is its own"
    with scenarios {
  with_tool(() => {
    input = [
      line_for("book1", 1, `,"user":7`),
      line_for("book2", 1, `,"user":"7"`),
      line_for("book3", 1, `,"user":7`),
      line_for("cup", 1, `,"user":null`),
      line_for("jug", 1, `,"user":null`),
      line_for("pan", 1, by("ann")),
      line_for("pot", 1, by("ann")),
      line_for("fan", 1, `,"user":[7]`),
      line_for("chair", 1, `,"user":8`),
      line_for("rug", 1, `,"user":8`),
    ]

    expect batches_for("--share-by user --max-items 1", input)
      == ["book1", "cup", "jug", "pan", "pot", "fan", "chair", "book2", "rug", "book3"]
  })
}

test "an edit keeps its place or moves to its new seller, and a removal can cost a place"
    with scenarios {
  with_tool(() => {
    input = books(3) + [
      line_for("chair", 1, by("ann")),
      line_for("lamp", 1, by("bob")),
      line_for("vase", 1, by("cat")),
      line_for("book1", 2, by("shop")),
      removal("chair"),
      line_for("rug", 1, by("ann")),
      line_for("book2", 2, by("bob")),
    ]

    expect batches_for("--share-by seller --max-items 3", input)
      == ["book1@2 book2@2 vase", "rug book3 lamp"]
  })
}

test "retries go ahead of the line, in halves, in the order that they first went" with scenarios {
  with_tool(() => {
    checker = Fake { ..numbers_batches, fault: :exits_on_first_batch }
    expect batches_for("--share-by seller --max-items 4", books(4) + furniture(), checker)
      == ["book1 chair", "lamp book2", "rug book3 book4"]
  })
}

test "a seller whose listing doesn't fit stays at the front, and a recheck uses no turn"
    with scenarios {
  with_tool(() => {
    vase = older("vase", 1, by("bob"))
    piano = line_for("piano", 1, by("bob") + padding(120))
    options = "--share-by seller --max-items 4 --max-bytes 200"
    expect batches_for(options, [vase] + books(3) + [piano])
      == ["book1", "piano", "book2 book3 vase (recheck)"]
  })
}

test "with --share-by, the summary says whose deadlines were missed" with scenarios {
  with_tool(() => {
    sellers = ["fay", "shop", "eve", "shop", "bob"].map(name => by(name))
      + [`,"seller":7`, "", by("Zed"), by("shop"), by("fay")]
    ids = ["a", "b", "c", "d", "e", "f", "g", "h", "i", "j"]
    too_large = List.filled_by(10, n => line_for(ids[n], 1, sellers[n] + padding(40)))
    input = lines(too_large + [line_for("chair", 1, by("ann"))])
    run = run_tool([Fake {}], "--share-by seller --deadline 30s --max-bytes 60", input)
    reason = "it's too large for a batch"
    expect run.stdout == lines(ids.map(id => unchecked(id, 1, reason)) + [allowed("chair", 1)])
    expect run.exit_code == 1 and run.stderr.ends_with(lines([
      "refused lines: 0",
      `missed by seller "shop": 3`,
      `missed by seller "fay": 2`,
      `missed by seller "7": 1`,
      `missed by seller "Zed": 1`,
      `missed by seller "bob": 1`,
      "missed by others: 2",
    ]))
  })
}

test "a miss belongs to the seller of the revision that missed, also on SIGUSR1" with scenarios {
  with_tool(() => {
    process = start_tool([always_hangs], "--share-by seller --max-items 2")
    for id in ["edited", "sent", "removed", "moved"] { post(process, id, 1, by(id)) }
    post(process, "nameless")
    pause(3s)
    for id in ["edited", "moved"] { post(process, id, 2, by(`new\n\u202e`)) }
    send(process, [removal("removed", 1, by("other"))])
    pause(1s)

    // Asking twice counts nothing twice.
    for _ in 0..2 {
      process.signal(:usr1)
      pause(100ms)
      expect process.stderr().lines().last_items(9)[0].starts_with("missed deadlines: 5 of 5 ")
      expect process.stderr().ends_with(lines([
        `missed by seller "edited": 1`,
        `missed by seller "new\n\u202e": 1`,
        `missed by seller "removed": 1`,
        `missed by seller "sent": 1`,
        "missed by others: 1",
      ]))
    }
  })
}
