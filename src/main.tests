// These tests run the real main on a simulated machine, with simulated checkers and time. So do
// those in end_to_end/, which has a file for each subject.
import json
import server/scenarios { CommandResult, run_command }
import ./end_to_end/fake_checker {
  Fake, always_crashes, always_hangs, never_starts, numbers_batches, tells_batch_size,
}
import ./end_to_end/harness {
  batches_for, books, by, finish, lines, older_lines, post, reasons, run_tool, send, start_tool,
}
import ./helpers { allowed, line_for, older, padding, pause, removal, unchecked }
import ./report { Report }

pub fn with_tool(scene: fn()) {
  scenarios.run(
    main,
    autostart: false,
    other_programs: _ => fake_checker.run_from_command_line(),
    scene,
  )
}

test "each listing gets a verdict, and a summary follows" with scenarios {
  with_tool(() => {
    // The last line has no line end.
    input = lines([line_for("a", 1), ""]) + line_for("b", 2, `,"text":"ivory"`)
    expect run_tool([Fake {}], input: input) == CommandResult {
      stdout: lines([allowed("a", 1), line_for("b", 2, `,"verdict":"prohibited"`)]),
      stderr: lines([
        "missed deadlines: 0 of 2 (0 late, 0 unchecked)",
        "superseded before their deadline: 0",
        "rechecks: 0 done, 0 given up",
        "refused lines: 0",
      ]),
    }
  })
}

test "it finds out that there's room for rechecks, in a market that's always quiet" with scenarios {
  with_tool(() => {
    process = start_tool([Fake {}], "--deadline 700ms")
    for n in 0..5 { send(process, [older("old{n}")]) }
    for n in 0..5 {
      pause(10s)
      post(process, "new{n}")
    }

    expect finish(process) == 0 and process.stderr().starts_with("missed deadlines: 0 of 5 ")
    expect process.stderr().contains("rechecks: 5 done")
  })
}

test "a wrong command line exits with 2" with scenarios {
  with_tool(() => {
    for arguments in ["", "''", `"a 'b"`, "--max-items 0 checker", "--deadline 0s checker"] {
      expect run_command(arguments).exit_code == 2
    }
  })
}

test "the field to share by needs a name" with scenarios {
  with_tool(() => {
    run = run_command("--share-by '' checker")
    expect run.exit_code == 2 and run.stdout == "" and run.stderr.contains("can't be empty")
  })
}

test "it stops with 3 if nobody reads the verdicts" with scenarios {
  with_tool(() => {
    process = start_tool([Fake {}])
    process.close_output()
    post(process, "a")
    expect process.wait_for_exit(1m) == 3
  })
}

test "if the verdicts can't be written, the summary still counts what was left" with scenarios {
  with_tool(() => {
    process = start_tool([Fake {}], "--max-items 1 --deadline 300ms")
    process.close_output()
    for id in ["a", "b", "c"] { post(process, id) }
    expect process.wait_for_exit(1m) == 3
    expect process.stderr().contains("missed deadlines: 2 of 3 (0 late, 2 unchecked)")
  })
}

test "an older listing is rechecked along with a new one, once it's due" with scenarios {
  with_tool(() => {
    process = start_tool([Fake {}], "--recheck-after 1m")
    for id in ["a", "b", "c"] {
      post(process, id)
      pause(45s)
    }

    expect finish(process) == 0
    recheck = line_for("a", 1, `,"verdict":"allowed","recheck":true`)
    expect process.stdout() == lines([allowed("a", 1), allowed("b", 1), allowed("c", 1), recheck])
    expect process.stderr().contains("rechecks: 1 done, 0 given up")
  })
}

test "a recheck that crashes its checker gets no other given up on" with scenarios {
  with_tool(() => {
    process = start_tool([Fake {}], "--recheck-after 2s")
    send(process, List.filled_by(20, n => line_for("item{n}", 1)))
    pause(3s)
    for n in 0..11 {
      send(process, [older(if n == 5 { "poison" } else { "old{n}" })])
    }

    for n in 0..80 {
      post(process, "new{n}")
      pause(3s)
    }

    expect finish(process) == 1
    reports = process.stdout().lines().map(line => json.decode<Report>(line))
    expect reports.filter(one => one.verdict == :unchecked).map(one => one.id) == ["poison"]
  })
}

test "rechecks that a checker fails on are put off, and the new listing goes again" with scenarios {
  with_tool(() => {
    input = lines(older_lines(["poison", "a"]) + ["w", "x", "y", "z"].map(id => line_for(id, 1)))
    run = run_tool([tells_batch_size], "--deadline 30s --max-items 3", input)
    expect reasons(run.stdout) == ["w: one of 3", "x: one of 3", "y: one of 3", "z: one of 1"]
    expect run.exit_code == 0 and run.stderr.contains("rechecks: 0 done, 0 given up")
  })
}

test "after a late verdict, rechecks stand aside for 30 deadlines" with scenarios {
  with_tool(() => {
    // The last of these is answered after about 1.4 s.
    process = start_tool([Fake {}], "--deadline 1s")
    send(process, List.filled_by(100, n => line_for("burst{n}", 1)))
    pause(2s)
    expect process.stdout().contains("late_ms")

    send(process, [older("old")])
    for n in 0..14 {
      post(process, "new{n}")
      pause(2s)
    }

    expect not process.stdout().contains("recheck")
    pause(2s)
    post(process, "last")
    expect finish(process) == 0 and process.stderr().contains("rechecks: 1 done")
  })
}

test "an older listing that's read first is rechecked with the last new one" with scenarios {
  with_tool(() => {
    ids = ["chair", "lamp", "rug"]
    input = lines([older("vase")] + ids.map(id => line_for(id, 1)))
    run = run_tool([Fake {}], "--deadline 30s --max-items 2", input)
    recheck = line_for("vase", 1, `,"verdict":"allowed","recheck":true`)
    expect run.stdout == lines(ids.map(id => allowed(id, 1)) + [recheck])
    expect run.exit_code == 0 and run.stderr.contains("rechecks: 1 done")
  })
}

test "rechecks don't make a batch so long that its checker is killed" with scenarios {
  with_tool(() => {
    process = start_tool([Fake {}], "--deadline 10s --timeout 700ms")
    for n in 0..200 { send(process, [older("old{n}")]) }
    for n in 0..12 {
      post(process, "new{n}")
      pause(20s)
    }

    expect finish(process) == 0 and process.stderr().starts_with("missed deadlines: 0 of 12 ")
    expect process.stderr().contains("rechecks: 200 done, 0 given up")
  })
}

fn furniture() -> List<Text> {
  [line_for("chair", 1, by("ann")), line_for("lamp", 1, by("bob")), line_for("rug", 1, by("ann"))]
}

test "sellers take turns, but only with --share-by" with scenarios {
  with_tool(() => {
    expect batches_for("--share-by seller --max-items 4", books(6) + furniture())
      == ["book1 chair lamp book2", "rug book3 book4 book5", "book6"]
    expect batches_for("--max-items 4", books(6) + furniture())
      == ["book1 book2 book3 book4", "book5 book6 chair lamp", "rug"]
  })
}

test "a number is the same seller as its text, and each nameless listing is its own"
    with scenarios {
  with_tool(() => {
    input = [
      line_for("book1", 1, `,"user":7`),
      line_for("book2", 1, `,"user":"7"`),
      line_for("book3", 1, `,"user":7`),
      line_for("cup", 1, `,"user":null`),
      line_for("jug", 1, `,"user":null`),
      line_for("pan", 1, by("ann")),
      line_for("pot", 1, by("ann")),
      line_for("fan", 1, `,"user":[7]`),
      line_for("chair", 1, `,"user":8`),
      line_for("rug", 1, `,"user":8`),
    ]

    expect batches_for("--share-by user --max-items 1", input)
      == ["book1", "cup", "jug", "pan", "pot", "fan", "chair", "book2", "rug", "book3"]
  })
}

test "an edit keeps its place or moves to its new seller, and a removal can cost a place"
    with scenarios {
  with_tool(() => {
    input = books(3) + [
      line_for("chair", 1, by("ann")),
      line_for("lamp", 1, by("bob")),
      line_for("vase", 1, by("cat")),
      line_for("book1", 2, by("shop")),
      removal("chair"),
      line_for("rug", 1, by("ann")),
      line_for("book2", 2, by("bob")),
    ]

    expect batches_for("--share-by seller --max-items 3", input)
      == ["book1@2 book2@2 vase", "rug book3 lamp"]
  })
}

test "retries go ahead of the line, in halves, in the order that they first went" with scenarios {
  with_tool(() => {
    checker = Fake { ..numbers_batches, fault: :exits_on_first_batch }
    expect batches_for("--share-by seller --max-items 4", books(4) + furniture(), checker)
      == ["book1 chair", "lamp book2", "rug book3 book4"]
  })
}

test "a seller whose listing doesn't fit stays at the front, and a recheck uses no turn"
    with scenarios {
  with_tool(() => {
    vase = older("vase", 1, by("bob"))
    piano = line_for("piano", 1, by("bob") + padding(120))
    options = "--share-by seller --max-items 4 --max-bytes 200"
    expect batches_for(options, [vase] + books(3) + [piano])
      == ["book1", "piano", "book2 book3 vase (recheck)"]
  })
}

test "with --share-by, the summary says whose deadlines were missed" with scenarios {
  with_tool(() => {
    sellers = ["fay", "shop", "eve", "shop", "bob"].map(name => by(name))
      + [`,"seller":7`, "", by("Zed"), by("shop"), by("fay")]
    ids = ["a", "b", "c", "d", "e", "f", "g", "h", "i", "j"]
    too_large = List.filled_by(10, n => line_for(ids[n], 1, sellers[n] + padding(40)))
    input = lines(too_large + [line_for("chair", 1, by("ann"))])
    run = run_tool([Fake {}], "--share-by seller --deadline 30s --max-bytes 60", input)
    reason = "it's too large for a batch"
    expect run.stdout == lines(ids.map(id => unchecked(id, 1, reason)) + [allowed("chair", 1)])
    expect run.exit_code == 1 and run.stderr.ends_with(lines([
      "refused lines: 0",
      `missed by seller "shop": 3`,
      `missed by seller "fay": 2`,
      `missed by seller "7": 1`,
      `missed by seller "Zed": 1`,
      `missed by seller "bob": 1`,
      "missed by others: 2",
    ]))
  })
}

test "a miss belongs to the seller of the revision that missed, also on SIGUSR1" with scenarios {
  with_tool(() => {
    process = start_tool([always_hangs], "--share-by seller --max-items 2")
    for id in ["edited", "sent", "removed", "moved"] { post(process, id, 1, by(id)) }
    post(process, "nameless")
    pause(3s)
    for id in ["edited", "moved"] { post(process, id, 2, by(`new\n\u202e`)) }
    send(process, [removal("removed", 1, by("other"))])
    pause(1s)

    // Asking twice counts nothing twice.
    for _ in 0..2 {
      process.signal(:usr1)
      pause(100ms)
      expect process.stderr().lines().last_items(9)[0].starts_with("missed deadlines: 5 of 5 ")
      expect process.stderr().ends_with(lines([
        `missed by seller "edited": 1`,
        `missed by seller "new\n\u202e": 1`,
        `missed by seller "removed": 1`,
        `missed by seller "sent": 1`,
        "missed by others: 1",
      ]))
    }
  })
}

test "the rechecks that are due at the end are finished, but only with --finish-rechecks"
    with scenarios {
  with_tool(() => {
    input = older_lines(["a", "b", "c", "d", "e"])
    expect batches_for("--finish-rechecks --max-items 2", input)
      == ["a (recheck) b (recheck)", "c (recheck) d (recheck)", "e (recheck)"]
    expect batches_for("--max-items 2", input) == []
    expect batches_for("--finish-rechecks", []) == []
  })
}

test "owed rechecks still join the last batch of new listings" with scenarios {
  with_tool(() => {
    input = older_lines(["a", "b", "c", "d"]) + ["x", "y", "z"].map(id => line_for(id, 1))
    expect batches_for("--finish-rechecks --max-items 2", input)
      == ["x y", "z a (recheck)", "b (recheck) c (recheck)", "d (recheck)"]
  })
}

test "a recheck that falls due after the input's end isn't owed" with scenarios {
  with_tool(() => {
    input = older_lines(["a", "b", "c"]) + [line_for("x", 1)]
    expect batches_for("--finish-rechecks --max-items 2 --recheck-after 1ms", input)
      == ["x", "a (recheck) b (recheck)", "c (recheck)"]
  })
}

test "a batch of owed rechecks ends at the first that doesn't fit" with scenarios {
  with_tool(() => {
    input = older_lines(["a"]) + older_lines(["big"], padding(30)) + older_lines(["b", "c"])
    expect batches_for("--finish-rechecks --max-bytes 100", input)
      == ["a (recheck)", "big (recheck)", "b (recheck) c (recheck)"]
  })
}

test "owed rechecks take no turns, and an edit or a removal cancels one" with scenarios {
  with_tool(() => {
    input = older_lines(["a", "b", "c", "d"], by("shop"))
      + older_lines(["e"], by("ann"))
      + [removal("a"), line_for("b", 2, by("shop"))]
    expect batches_for("--finish-rechecks --share-by seller --max-items 2", input)
      == ["b@2", "c (recheck) d (recheck)", "e (recheck)"]
  })
}

test "a batch of owed rechecks may take longer than the deadline" with scenarios {
  with_tool(() => {
    input = lines(older_lines(["a", "b", "c", "d"]))
    checker = Fake { fixed: 500ms, per_item: 0s, logs_batch_size: true }
    run = run_tool([checker], "--finish-rechecks --deadline 20ms --max-items 2", input)
    expect run.stderr.starts_with("batch of 2\n".repeat(2) + "missed deadlines: 0 of 0 ")
    expect run.exit_code == 0 and run.stderr.contains("rechecks: 4 done, 0 given up")
  })
}

test "an owed recheck that crashes every checker is left unchecked, and only that one"
    with scenarios {
  with_tool(() => {
    input = lines(older_lines(["a", "poison", "ivory", "d", "e"]))
    run = run_tool([tells_batch_size], "--finish-rechecks --max-items 3", input)
    expect run.stdout == lines([
      line_for("a", 1, `,"verdict":"allowed","reason":"one of 1","recheck":true`),
      line_for(
        "poison",
        1,
        `,"verdict":"unchecked","reason":"checkers keep failing on it","recheck":true`,
      ),
      line_for("ivory", 1, `,"verdict":"prohibited","reason":"one of 1","recheck":true`),
      line_for("d", 1, `,"verdict":"allowed","reason":"one of 2","recheck":true`),
      line_for("e", 1, `,"verdict":"allowed","reason":"one of 2","recheck":true`),
    ])

    expect run.exit_code == 1 and run.stderr.contains("rechecks: 4 done, 1 given up")
  })
}

test "an owed recheck isn't given up on while a good checker is loading" with scenarios {
  with_tool(() => {
    good = Fake { load_time: 2s }
    run = run_tool([always_crashes, good], "--finish-rechecks", lines(older_lines(["vase"])))
    expect run.exit_code == 0 and run.stderr.contains("rechecks: 1 done, 0 given up")
  })
}

test "a broken checker gets no recheck given up on while a good one is busy" with scenarios {
  with_tool(() => {
    ids = List.filled_by(66, n => "old{n}")
    input = lines(older_lines(ids.map(id => id[..])))
    slow = Fake { ..tells_batch_size, fixed: 1s, per_item: 20ms }
    many = run_tool([slow, always_crashes], "--finish-rechecks", input)
    expect many.exit_code == 0 and many.stderr.contains("rechecks: 66 done, 0 given up")

    checkers = [slow, Fake { ..always_crashes, load_time: 500ms }]
    few = run_tool(checkers, "--finish-rechecks --max-items 2", lines(older_lines(["a", "b", "c"])))
    expect reasons(few.stdout) == ["a: one of 2", "b: one of 2", "c: one of 1"]
    expect few.exit_code == 0 and few.stderr.contains("rechecks: 3 done, 0 given up")
  })
}

test "a checker that has just failed takes rechecks singly, until it finishes one" with scenarios {
  with_tool(() => {
    input = lines(older_lines(["a", "b", "c", "d", "e", "f", "g"]))
    slow = Fake { fixed: 3s, per_item: 1ms }
    fails_once = Fake { ..tells_batch_size, load_time: 500ms, fault: :exits_on_first_batch }
    run = run_tool([slow, fails_once], "--finish-rechecks --max-items 2", input)
    expect reasons(run.stdout)
      == ["e: one of 1", "c: one of 1", "d: one of 1", "f: one of 2", "g: one of 2", "a: ", "b: "]
    expect run.exit_code == 0 and run.stderr.contains("rechecks: 7 done, 0 given up")
  })
}

test "a recheck is still given up on once every checker has failed on it" with scenarios {
  with_tool(() => {
    run = run_tool(
      [tells_batch_size, tells_batch_size],
      "--finish-rechecks --max-items 2",
      lines(older_lines(["poison"])),
    )
    expect reasons(run.stdout) == ["poison: checkers keep failing on it"]
    expect run.exit_code == 1 and run.stderr.contains("rechecks: 0 done, 1 given up")
  })
}

test "it gives up with 3 if no checker starts for the owed rechecks" with scenarios {
  with_tool(() => {
    run = run_tool([never_starts], "--finish-rechecks", lines(older_lines(["a"])))
    expect run.exit_code == 3 and run.stdout == "" and run.stderr.contains("no checker would start")
  })
}
