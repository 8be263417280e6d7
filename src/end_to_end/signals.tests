// What signals do to a run.
import tasks
import unix
import server/scenarios
import ./fake_checker { Fake, always_hangs }
import ./harness { finish, lines, older_lines, post, send, start_tool }
import /src/helpers { allowed, line_for, pause, unchecked }
import /src/main { with_tool }

test "a signal stops the input, and what has been read is sent at once" with scenarios {
  signal: unix.SignalKind = each(:int, :term, :hup)
  with_tool(() => {
    process = start_tool([Fake {}], "--deadline 1h")
    for id in ["a", "b"] {
      post(process, id)
      pause(1s)
    }

    expect process.stdout() == lines([allowed("a", 1)])
    process.signal(signal)
    expect process.wait_for_exit(1s) == 0
    expect process.stdout() == lines([allowed("a", 1), allowed("b", 1)])
  })
}

test "a second signal reports what's left as unchecked" with scenarios {
  with_tool(() => {
    hangs_once = Fake { fault: :once_at_b(:hangs) }
    process = start_tool([hangs_once], "--deadline 1m")
    post(process, "b")
    for _ in 0..2 {
      pause(1s)
      process.signal(:term)
    }

    expect process.wait_for_exit(5s) == 3
    reason = "the dispatcher was interrupted"
    expect process.stdout() == lines([unchecked("b", 1, reason)])
    expect process.stderr().contains("missed deadlines: 1 of 1 (0 late, 1 unchecked)")
  })
}

test "a listing that's read in the same moment as a signal isn't lost" with scenarios {
  signal: unix.SignalKind = each(:usr1, :term)
  with_tool(() => {
    process = start_tool([Fake {}])
    process.type_text(`{"id":"a",`)
    pause(1s)
    process.signal(:stop)
    process.type_text(`"revision":1}` + "\n")
    process.signal(signal)
    process.signal(:cont)
    pause(1s)
    expect finish(process) == 0 and process.stdout() == lines([allowed("a", 1)])
  })
}

test "a line that a signal cuts short is refused" with scenarios {
  with_tool(() => {
    process = start_tool([Fake {}])
    process.type_text(`{"id":"a","revision":1`)
    pause(1s)
    process.signal(:term)
    expect process.wait_for_exit(1s) == 1 and process.stdout() == ""
    expect process.stderr().contains("refused lines: 1\n")
  })
}

test "SIGUSR1 prints the summary so far" with scenarios {
  with_tool(() => {
    process = start_tool([Fake {}])
    post(process, "a")
    pause(1s)
    process.signal(:usr1)
    pause(1s)
    expect process.stderr().starts_with("missed deadlines: 0 of 1 ")
    post(process, "b")
    expect finish(process) == 0 and process.stderr().contains("missed deadlines: 0 of 2 ")
  })
}

test "the summary so far counts listings that are overdue and still waiting" with scenarios {
  with_tool(() => {
    process = start_tool([always_hangs])
    for id in ["sent", "queued", "recent"] {
      pause(3s)
      post(process, id)
    }

    pause(1s)
    process.signal(:usr1)
    pause(1s)
    expect process.stderr().starts_with("missed deadlines: 2 of 2 (2 late by up to 5")
  })
}

test "no batch of only rechecks begins after a signal, other than SIGUSR1" with scenarios {
  signal: unix.SignalKind = each(:usr1, :int, :term, :hup)
  has_input_ended = each(false, true)
  with_tool(() => {
    checker = Fake { fixed: 500ms, per_item: 0s, logs_batch_size: true }
    process = start_tool([checker], "--finish-rechecks --max-items 2")
    send(process, older_lines(["a", "b", "c", "d", "e"]))
    if has_input_ended { process.close_input() }
    pause(250ms)
    process.signal(signal)
    pause(100ms)
    done = if signal == :usr1 { 5 } else if has_input_ended { 2 } else { 0 }
    expect finish(process) == 0 and process.stdout().lines().size == done
    expect process.stderr().contains("rechecks: {done} done, 0 given up")
  })
}

test "a signal ends a run that's waiting out the pause in the rechecks" with scenarios {
  with_tool(() => {
    checker = Fake { fixed: 500ms, per_item: 0s, logs_batch_size: true }
    process = start_tool([checker], "--finish-rechecks --deadline 400ms")
    send(process, older_lines(["old"]) + [line_for("late", 1)])
    process.close_input()
    expect process.wait_for_exit(5s) is none
    process.signal(:term)
    expect process.wait_for_exit(1s) == 0 and process.stderr().contains("rechecks: 0 done")
  })
}

type Instant = Int where 50 <= it <= 3000

// The moment may be in a check, in a wait for company, or while the checker is being closed.
test "whenever one signal comes, every verdict and the summary still come out" (
  close_ms: Instant,
  signal_ms: Instant,
) with scenarios {
  signal: unix.SignalKind = each(:usr1, :int, :term, :hup)
  with_tool(() => {
    process = start_tool([Fake { exit_time: 24h }], "--max-items 2")
    for id in ["a", "b", "c"] { post(process, id) }
    _ = tasks.all(
      () => {
        pause(1ms * close_ms)
        process.close_input()
      },
      () => {
        pause(1ms * signal_ms)
        process.signal(signal)
      },
    )

    expect process.wait_for_exit(1m) == 0
    expect process.stdout() == lines(["a", "b", "c"].map(id => allowed(id, 1)))
    expect process.stderr().lines().last_items(4)[0].starts_with("missed deadlines: 0 of 3 ")
  })
}
