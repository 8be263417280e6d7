// With --finish-rechecks, the run owes the rechecks that are due when its input ends.
import server/scenarios
import ./fake_checker { Fake, always_crashes, never_starts, tells_batch_size }
import ./harness { batches_for, by, lines, older_lines, reasons, run_tool }
import /src/helpers { line_for, padding, removal }
import /src/main { with_tool }

test "the rechecks that are due at the end are finished, but only with --finish-rechecks"
    with scenarios {
  with_tool(() => {
    input = older_lines(["a", "b", "c", "d", "e"])
    expect batches_for("--finish-rechecks --max-items 2", input)
      == ["a (recheck) b (recheck)", "c (recheck) d (recheck)", "e (recheck)"]
    expect batches_for("--max-items 2", input) == []
    expect batches_for("--finish-rechecks", []) == []
  })
}

test "owed rechecks still join the last batch of new listings" with scenarios {
  with_tool(() => {
    input = older_lines(["a", "b", "c", "d"]) + ["x", "y", "z"].map(id => line_for(id, 1))
    expect batches_for("--finish-rechecks --max-items 2", input)
      == ["x y", "z a (recheck)", "b (recheck) c (recheck)", "d (recheck)"]
  })
}

test "a recheck that falls due after the input's end isn't owed" with scenarios {
  with_tool(() => {
    input = older_lines(["a", "b", "c"]) + [line_for("x", 1)]
    expect batches_for("--finish-rechecks --max-items 2 --recheck-after 1ms", input)
      == ["x", "a (recheck) b (recheck)", "c (recheck)"]
  })
}

test "a batch of owed rechecks ends at the first that doesn't fit" with scenarios {
  with_tool(() => {
    input = older_lines(["a"]) + older_lines(["big"], padding(30)) + older_lines(["b", "c"])
    expect batches_for("--finish-rechecks --max-bytes 100", input)
      == ["a (recheck)", "big (recheck)", "b (recheck) c (recheck)"]
  })
}

test "owed rechecks take no turns, and an edit or a removal cancels one" with scenarios {
  with_tool(() => {
    input = older_lines(["a", "b", "c", "d"], by("shop"))
      + older_lines(["e"], by("ann"))
      + [removal("a"), line_for("b", 2, by("shop"))]
    expect batches_for("--finish-rechecks --share-by seller --max-items 2", input)
      == ["b@2", "c (recheck) d (recheck)", "e (recheck)"]
  })
}

test "a batch of owed rechecks may take longer than the deadline" with scenarios {
  with_tool(() => {
    input = lines(older_lines(["a", "b", "c", "d"]))
    checker = Fake { fixed: 500ms, per_item: 0s, logs_batch_size: true }
    run = run_tool([checker], "--finish-rechecks --deadline 20ms --max-items 2", input)
    expect run.stderr.starts_with("batch of 2\n".repeat(2) + "missed deadlines: 0 of 0 ")
    expect run.exit_code == 0 and run.stderr.contains("rechecks: 4 done, 0 given up")
  })
}

test "an owed recheck that crashes every checker is left unchecked, and only that one"
    with scenarios {
  with_tool(() => {
    input = lines(older_lines(["a", "poison", "ivory", "d", "e"]))
    run = run_tool([tells_batch_size], "--finish-rechecks --max-items 3", input)
    expect run.stdout == lines([
      line_for("a", 1, `,"verdict":"allowed","reason":"one of 1","recheck":true`),
      line_for(
        "poison",
        1,
        `,"verdict":"unchecked","reason":"checkers keep failing on it","recheck":true`,
      ),
      line_for("ivory", 1, `,"verdict":"prohibited","reason":"one of 1","recheck":true`),
      line_for("d", 1, `,"verdict":"allowed","reason":"one of 2","recheck":true`),
      line_for("e", 1, `,"verdict":"allowed","reason":"one of 2","recheck":true`),
    ])

    expect run.exit_code == 1 and run.stderr.contains("rechecks: 4 done, 1 given up")
  })
}

test "an owed recheck isn't given up on while a good checker is loading" with scenarios {
  with_tool(() => {
    good = Fake { load_time: 2s }
    run = run_tool([always_crashes, good], "--finish-rechecks", lines(older_lines(["vase"])))
    expect run.exit_code == 0 and run.stderr.contains("rechecks: 1 done, 0 given up")
  })
}

test "a broken checker gets no recheck given up on while a good one is busy" with scenarios {
  with_tool(() => {
    ids = List.filled_by(66, n => "old{n}")
    input = lines(older_lines(ids.map(id => id[..])))
    slow = Fake { ..tells_batch_size, fixed: 1s, per_item: 20ms }
    many = run_tool([slow, always_crashes], "--finish-rechecks", input)
    expect many.exit_code == 0 and many.stderr.contains("rechecks: 66 done, 0 given up")

    checkers = [slow, Fake { ..always_crashes, load_time: 500ms }]
    few = run_tool(checkers, "--finish-rechecks --max-items 2", lines(older_lines(["a", "b", "c"])))
    expect reasons(few.stdout) == ["a: one of 2", "b: one of 2", "c: one of 1"]
    expect few.exit_code == 0 and few.stderr.contains("rechecks: 3 done, 0 given up")
  })
}

test "a checker that has just failed takes rechecks singly, until it finishes one" with scenarios {
  with_tool(() => {
    input = lines(older_lines(["a", "b", "c", "d", "e", "f", "g"]))
    slow = Fake { fixed: 3s, per_item: 1ms }
    fails_once = Fake { ..tells_batch_size, load_time: 500ms, fault: :exits_on_first_batch }
    run = run_tool([slow, fails_once], "--finish-rechecks --max-items 2", input)
    expect reasons(run.stdout)
      == ["e: one of 1", "c: one of 1", "d: one of 1", "f: one of 2", "g: one of 2", "a: ", "b: "]
    expect run.exit_code == 0 and run.stderr.contains("rechecks: 7 done, 0 given up")
  })
}

test "a recheck is still given up on once every checker has failed on it" with scenarios {
  with_tool(() => {
    run = run_tool(
      [tells_batch_size, tells_batch_size],
      "--finish-rechecks --max-items 2",
      lines(older_lines(["poison"])),
    )
    expect reasons(run.stdout) == ["poison: checkers keep failing on it"]
    expect run.exit_code == 1 and run.stderr.contains("rechecks: 0 done, 1 given up")
  })
}

test "it gives up with 3 if no checker starts for the owed rechecks" with scenarios {
  with_tool(() => {
    run = run_tool([never_starts], "--finish-rechecks", lines(older_lines(["a"])))
    expect run.exit_code == 3 and run.stdout == "" and run.stderr.contains("no checker would start")
  })
}
