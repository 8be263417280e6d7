// Checkers that crash, hang, write nonsense or won't start.
import json
import server/scenarios
import ./fake_checker { Fake, Slip, always_crashes, always_hangs, never_starts, tells_batch_size }
import ./harness { finish, lines, post, run_tool, start_tool }
import /src/helpers { allowed, line_for, pause, unchecked }
import /src/main { with_tool }
import /src/report { Report }

test "a checker that goes wrong is replaced, and each listing gets one verdict" with scenarios {
  (slip, message): (Slip, Str) = each(
    (:exits, "checker 1 exited with 1"),
    (:hangs, "since it took too long"),
    (:writes_junk, "since it wrote a bad line"),
    (:names_revision_9, "a revision that it wasn't asked about"),
    (:never_ends_line, "a line that's too long"),
  )

  with_tool(() => {
    input = lines(["a", "b", "c"].map(id => line_for(id, 1)))
    run = run_tool([Fake { fault: :once_at_b(slip) }], "--deadline 1m", input)
    expect run.stdout == lines(["a", "b", "c"].map(id => allowed(id, 1)))
    expect run.exit_code == 0 and run.stderr.contains(message)
  })
}

test "a verdict on another revision doesn't let a prohibited listing through" with scenarios {
  with_tool(() => {
    checker = Fake { fault: :once_at_b(:names_revision_9) }
    run = run_tool([checker], "--deadline 30s", line_for("b", 10, `,"text":"ivory"`))
    expect run.stdout == lines([line_for("b", 10, `,"verdict":"prohibited"`)])
    expect run.exit_code == 0 and run.stderr.contains("a revision that it wasn't asked about")
  })
}

test "half an answer from a checker that died isn't held against its replacement" with scenarios {
  with_tool(() => {
    checker = Fake { fault: :once_at_b(:exits_mid_answer) }
    run = run_tool([checker], "--deadline 1m", line_for("b", 1))
    expect run.stdout == lines([allowed("b", 1)]) and not run.stderr.contains("bad line")
  })
}

test "answers that come in pieces from two checkers at once aren't mixed up" with scenarios {
  with_tool(() => {
    ids = List.filled_by(8, index => "item{index}")
    halting = Fake { pauses_mid_answer: true }
    run = run_tool([halting, halting], "--max-items 4", lines(ids.map(id => line_for(id, 1))))
    expect run.stdout.lines().sorted().join("\n") == ids.map(id => allowed(id, 1)).join("\n")
    expect run.stderr.starts_with("missed deadlines: 0 of 8 ")
  })
}

test "a checker that keeps hanging isn't chosen while one that works is idle" with scenarios {
  with_tool(() => {
    process = start_tool([always_hangs, Fake {}], "--timeout 3s")
    for id in ["a", "b", "c", "d", "e"] {
      pause(10s)
      post(process, id)
    }

    expect finish(process) == 0 and process.stderr().contains("missed deadlines: 1 of 5 ")
  })
}

test "a failed batch goes again in halves, until the listing at fault is alone" with scenarios {
  with_tool(() => {
    input = lines(["a", "poison", "ivory", "d"].map(id => line_for(id, 1)))
    run = run_tool([tells_batch_size], "--deadline 30s --max-items 4", input)
    expect run.stdout == lines([
      line_for("a", 1, `,"verdict":"allowed","reason":"one of 1"`),
      unchecked("poison", 1, "checkers keep failing on it"),
      line_for("ivory", 1, `,"verdict":"prohibited","reason":"one of 2"`),
      line_for("d", 1, `,"verdict":"allowed","reason":"one of 2"`),
    ])

    expect run.stderr.contains("missed deadlines: 1 of 4 (0 late, 1 unchecked)")
    expect run.exit_code == 1
  })
}

test "a listing that crashes every checker is left unchecked, and only that one" with scenarios {
  checkers = List.filled(each(1, 2), Fake {})
  with_tool(() => {
    ids = List.filled_by(20, index => if index == 12 { "poison" } else { "item{index}" })
    run = run_tool(checkers, "--deadline 1m", lines(ids.map(id => line_for(id, 1))))
    reason = "checkers keep failing on it"
    expected = ids.map(id => if id == "poison" { unchecked(id, 1, reason) } else { allowed(id, 1) })
    expect lines(run.stdout.lines().sorted().map(line => copy line)) == lines(expected.sorted())
    expect run.exit_code == 1
  })
}

test "a listing isn't given up on while a good checker is loading" with scenarios {
  with_tool(() => {
    good = Fake { load_time: 2s }
    run = run_tool([always_crashes, good], "--deadline 30s", line_for("chair", 1))
    expect run.exit_code == 0 and run.stdout == lines([allowed("chair", 1)])
    expect run.stderr.contains("missed deadlines: 0 of 1 ")
  })
}

test "once no checker is on its first start, a listing is given up on" with scenarios {
  (others, options, ids): (List<Fake>, Str, List<Text>) = each(
    ([Fake { load_time: 24h }], "--timeout 1s", ["chair"]),
    ([], "", ["chair", "lamp"]),
    ([Fake { ..always_crashes, load_time: 500ms }], "", ["chair"]),
    ([never_starts], "", ["chair"]),
  )

  with_tool(() => {
    input = lines(ids.map(id => line_for(id, 1)))
    run = run_tool([always_crashes] + others, "--deadline 30s {options}", input)
    reason = "checkers keep failing on it"
    expect run.exit_code == 1 and run.stdout == lines(ids.map(id => unchecked(id, 1, reason)))
  })
}

test "it carries on while any checker starts" with scenarios {
  with_tool(() => {
    process = start_tool([never_starts, Fake {}])
    pause(1m)
    post(process, "a")
    expect finish(process) == 0 and process.stdout() == lines([allowed("a", 1)])
  })
}

test "if a checker never says that it's ready, every listing is still answered" with scenarios {
  with_tool(() => {
    ids = List.filled_by(300, index => "item{index}")
    process = start_tool([Fake { load_time: 24h }], "--timeout 1s")
    for id in ids { post(process, id) }
    expect process.wait_for_exit(10s) == 3
    reports = process.stdout().lines().map(line => json.decode<Report>(line))
    expect reports.map(one => one.id) == ids and reports.all(one => one.verdict == :unchecked)
    expect process.stderr().contains("missed deadlines: 300 of 300 ")
  })
}

test "it gives up with 3 if no checker starts" with scenarios {
  with_tool(() => {
    process = start_tool([never_starts, never_starts])
    post(process, "a")
    expect process.wait_for_exit(1m) == 3
    expect process.stdout() == lines([unchecked("a", 1, "no checker would start")])
    expect process.stderr().contains("missed deadlines: 1 of 1 (0 late, 1 unchecked)")
  })
}

test "it gives up with 3 if no checker starts, after the input has ended too" with scenarios {
  with_tool(() => {
    run = run_tool([never_starts], "--deadline 30s", line_for("chair", 1))
    expect run.stdout == lines([unchecked("chair", 1, "no checker would start")])
    expect run.stderr.contains("missed deadlines: 1 of 1 (0 late, 1 unchecked)")
    expect run.exit_code == 3
  })
}
