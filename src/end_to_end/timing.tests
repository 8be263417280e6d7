// When a batch goes, how large it is, and which checker gets it.
import json
import server/scenarios
import ./fake_checker { Fake, tells_batch_size }
import ./harness { books, finish, lines, post, run_tool, send, start_tool }
import /src/helpers { allowed, line_for, pause }
import /src/main { with_tool }

test "a listing waits for company, and is still on time" with scenarios {
  with_tool(() => {
    process = start_tool([Fake {}])
    post(process, "first")
    pause(300ms)
    expect process.stdout() == lines([allowed("first", 1)])
    post(process, "a")
    pause(500ms)
    post(process, "b")
    pause(400ms)
    expect process.stdout().lines().size == 1
    pause(1.1s)
    expect process.stdout() == lines([allowed("first", 1), allowed("a", 1), allowed("b", 1)])
    expect finish(process) == 0
  })
}

test "it finds out that a pair takes little longer than one listing" with scenarios {
  with_tool(() => {
    // One listing takes 210 ms, so two batches in a row are late.
    process = start_tool([Fake {}], "--deadline 400ms")
    post(process, "first")
    for n in 0..5 {
      pause(10s)
      send(process, [line_for("a{n}", 1), line_for("b{n}", 1)])
    }

    expect finish(process) == 0 and process.stderr().starts_with("missed deadlines: 0 of 11 ")
  })
}

test "a deadline that can't be met is reported" with scenarios {
  with_tool(() => {
    run = run_tool([Fake {}], "--deadline 150ms", line_for("a", 1))
    late_ms = json.parse(run.stdout).at("late_ms").int()
    expect 60 <= late_ms < 70  // The batch takes 210 ms, and the simulated machine adds a few.
    expect run.stderr.starts_with("missed deadlines: 1 of 1 (1 late by up to {late_ms} ms, ")
    expect run.exit_code == 0
  })
}

test "a quick checker is used again after one slow batch, in a quiet market" with scenarios {
  with_tool(() => {
    quick = Fake { first_batch_delay: 4s }
    slow = Fake { fixed: 2.5s, per_item: 0s }
    process = start_tool([quick, slow])
    for n in 0..50 {
      pause(3s)
      post(process, "item{n}")
    }

    expect finish(process) == 0 and process.stdout().count("late_ms") == 5
  })
}

test "a burst isn't given to a checker that's known to be too slow" with scenarios {
  count = each(128, 129, 200, 500)
  with_tool(() => {
    quick = Fake { fixed: 50ms, per_item: 1ms }
    slow = Fake { fixed: 3s, per_item: 1ms }
    process = start_tool([quick, slow])
    for (name, size) in [("warm", 128), ("burst", count)] {
      pause(4s)
      send(process, List.filled_by(size, n => line_for("{name}{n}", 1)))
    }

    expect finish(process) == 0
    burst = process.stdout().lines().filter(line => line.contains("burst"))
    expect burst.size == count and burst.count(line => line.contains("late_ms")) == 0
  })
}

test "a slow checker only helps with a backlog while it can be on time" with scenarios {
  options = each("", "--share-by seller")
  with_tool(() => {
    slow = Fake { fixed: 3s, per_item: 1ms }
    run = run_tool(
      [tells_batch_size, slow],
      "{options} --deadline 5s --max-items 1",
      lines(books(18)),
    )
    expect run.exit_code == 0 and run.stderr.starts_with("missed deadlines: 0 of 18 ")
    expect run.stdout.count("one of 1") == 17
  })
}

test "a healthy checker isn't killed again once it has been timed" with scenarios {
  (checker, options, count) = each(
    (Fake { fixed: 50ms, per_item: 20ms }, "", 300),
    (Fake { fixed: 0s, per_item: 160ms }, "--max-items 8", 16),
  )

  with_tool(() => {
    ids = List.filled_by(count, index => "item{index}")
    input = lines(ids.map(id => line_for(id, 1)))
    run = run_tool([checker], "--deadline 30s --timeout 1s {options}", input)
    expect run.exit_code == 0 and run.stdout == lines(ids.map(id => allowed(id, 1)))
    expect run.stderr.count("it took too long") == 1
  })
}

test "a checker whose full batches end in good time keeps getting them" with scenarios {
  with_tool(() => {
    input = lines(List.filled_by(12, index => line_for("item{index}", 1)))
    checker = Fake { fixed: 500ms, per_item: 0s, logs_batch_size: true }
    run = run_tool([checker], "--deadline 30s --timeout 1s --max-items 4", input)
    expect run.exit_code == 0 and run.stderr.starts_with("batch of 4\n".repeat(3) + "missed ")
  })
}
