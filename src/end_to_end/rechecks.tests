// Rechecks that fill the spare room in batches of new listings.
import json
import server/scenarios
import ./fake_checker { Fake, tells_batch_size }
import ./harness { finish, lines, older_lines, post, reasons, run_tool, send, start_tool }
import /src/helpers { allowed, line_for, older, pause }
import /src/main { with_tool }
import /src/report { Report }

test "an older listing is rechecked along with a new one, once it's due" with scenarios {
  with_tool(() => {
    process = start_tool([Fake {}], "--recheck-after 1m")
    for id in ["a", "b", "c"] {
      post(process, id)
      pause(45s)
    }

    expect finish(process) == 0
    recheck = line_for("a", 1, `,"verdict":"allowed","recheck":true`)
    expect process.stdout() == lines([allowed("a", 1), allowed("b", 1), allowed("c", 1), recheck])
    expect process.stderr().contains("rechecks: 1 done, 0 given up")
  })
}

test "an older listing that's read first is rechecked with the last new one" with scenarios {
  with_tool(() => {
    ids = ["chair", "lamp", "rug"]
    input = lines([older("vase")] + ids.map(id => line_for(id, 1)))
    run = run_tool([Fake {}], "--deadline 30s --max-items 2", input)
    recheck = line_for("vase", 1, `,"verdict":"allowed","recheck":true`)
    expect run.stdout == lines(ids.map(id => allowed(id, 1)) + [recheck])
    expect run.exit_code == 0 and run.stderr.contains("rechecks: 1 done")
  })
}

test "it finds out that there's room for rechecks, in a market that's always quiet" with scenarios {
  with_tool(() => {
    process = start_tool([Fake {}], "--deadline 700ms")
    for n in 0..5 { send(process, [older("old{n}")]) }
    for n in 0..5 {
      pause(10s)
      post(process, "new{n}")
    }

    expect finish(process) == 0 and process.stderr().starts_with("missed deadlines: 0 of 5 ")
    expect process.stderr().contains("rechecks: 5 done")
  })
}

test "rechecks don't make a batch so long that its checker is killed" with scenarios {
  with_tool(() => {
    process = start_tool([Fake {}], "--deadline 10s --timeout 700ms")
    for n in 0..200 { send(process, [older("old{n}")]) }
    for n in 0..12 {
      post(process, "new{n}")
      pause(20s)
    }

    expect finish(process) == 0 and process.stderr().starts_with("missed deadlines: 0 of 12 ")
    expect process.stderr().contains("rechecks: 200 done, 0 given up")
  })
}

test "after a late verdict, rechecks stand aside for 30 deadlines" with scenarios {
  with_tool(() => {
    // The last of these is answered after about 1.4 s.
    process = start_tool([Fake {}], "--deadline 1s")
    send(process, List.filled_by(100, n => line_for("burst{n}", 1)))
    pause(2s)
    expect process.stdout().contains("late_ms")

    send(process, [older("old")])
    for n in 0..14 {
      post(process, "new{n}")
      pause(2s)
    }

    expect not process.stdout().contains("recheck")
    pause(2s)
    post(process, "last")
    expect finish(process) == 0 and process.stderr().contains("rechecks: 1 done")
  })
}

test "a recheck that crashes its checker gets no other given up on" with scenarios {
  with_tool(() => {
    process = start_tool([Fake {}], "--recheck-after 2s")
    send(process, List.filled_by(20, n => line_for("item{n}", 1)))
    pause(3s)
    for n in 0..11 {
      send(process, [older(if n == 5 { "poison" } else { "old{n}" })])
    }

    for n in 0..80 {
      post(process, "new{n}")
      pause(3s)
    }

    expect finish(process) == 1
    reports = process.stdout().lines().map(line => json.decode<Report>(line))
    expect reports.filter(one => one.verdict == :unchecked).map(one => one.id) == ["poison"]
  })
}

test "rechecks that a checker fails on are put off, and the new listing goes again" with scenarios {
  with_tool(() => {
    input = lines(older_lines(["poison", "a"]) + ["w", "x", "y", "z"].map(id => line_for(id, 1)))
    run = run_tool([tells_batch_size], "--deadline 30s --max-items 3", input)
    expect reasons(run.stdout) == ["w: one of 3", "x: one of 3", "y: one of 3", "z: one of 1"]
    expect run.exit_code == 0 and run.stderr.contains("rechecks: 0 done, 0 given up")
  })
}
