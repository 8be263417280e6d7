// What each kind of line does: edits, removals, repeats and lines that are refused.
import json
import sim
import tasks
import server/scenarios
import ./fake_checker { Fake, numbers_batches }
import ./harness { finish, lines, post, run_tool, start_tool }
import /src/helpers { allowed, line_for, older, pause, removal, unchecked }
import /src/main { with_tool }
import /src/report { Outcome, Report }

// The line for a listing that `numbers_batches` allowed in this batch.
fn allowed_in(batch: Int, id: Str, revision: Int, rest: Str = "") -> Text {
  line_for(id, revision, ",\"verdict\":\"allowed\",\"reason\":\"batch {batch}\"{rest}")
}

test "a bad line is refused, and the rest are checked" with scenarios {
  with_tool(() => {
    run = run_tool([Fake {}], input: lines([`{"id":"a"}`, line_for("b", 1)]))
    expect run.exit_code == 1 and run.stdout == lines([allowed("b", 1)])
    expect run.stderr.starts_with("timely: line 1 is refused: ")
    expect run.stderr.contains("refused lines: 1\n")
  })
}

test "each kind of bad line is refused, and a blank one is ignored" with scenarios {
  with_tool(() => {
    input = lines([
      line_for("chair", 1, `,"text":"oak"`),
      "not JSON",
      "",
      line_for("chair", 1, `,"text":"ivory"`),
      line_for("rug", 1, `,"event":"sold"`),
      `{"id":"vase"}`,
    ])

    run = run_tool([numbers_batches], "--deadline 30s", input + line_for("lamp", 1))
    expect run.stdout == lines([allowed_in(1, "chair", 1), allowed_in(1, "lamp", 1)])
    expect run.exit_code == 1 and run.stderr.contains("refused lines: 4\n")
  })
}

test "an edit goes in its revision's place, and an earlier or repeated line is ignored"
    with scenarios {
  with_tool(() => {
    posts = [("chair", 1), ("comb", 1), ("lamp", 1), ("comb", 3), ("comb", 2), ("chair", 1)]
    input = lines(posts.map(((id, revision)) => line_for(id, revision)))
    run = run_tool([numbers_batches], "--deadline 30s --max-items 2", input)
    expect run.stdout
      == lines([allowed_in(1, "chair", 1), allowed_in(1, "comb", 3), allowed_in(2, "lamp", 1)])
    expect run.exit_code == 0 and run.stderr.starts_with(lines([
      "missed deadlines: 0 of 3 (0 late, 0 unchecked)",
      "superseded before their deadline: 0",
    ]))
  })
}

test "an edit that's read in the same moment as a verdict withholds it" with scenarios {
  with_tool(() => {
    process = start_tool([Fake {}])
    post(process, "a", 1)
    pause(100ms)

    // The edit and the checker's answer are both there when the dispatcher next looks.
    process.signal(:stop)
    pause(200ms)
    post(process, "a", 2, `,"text":"ivory"`)
    process.signal(:cont)
    expect finish(process) == 0
    expect process.stdout() == lines([line_for("a", 2, `,"verdict":"prohibited"`)])
  })
}

test "a removal is ignored if a later revision is known, and after one any revision is new"
    with scenarios {
  with_tool(() => {
    removals = [("chair", 1), ("lamp", 2), ("rug", 5), ("ghost", 1)]
    input = [line_for("lamp", 2), line_for("chair", 2), line_for("rug", 1)]
      + removals.map(((id, revision)) => removal(id, revision))
      + [line_for("lamp", 1)]
    run = run_tool([numbers_batches], "--deadline 30s", lines(input))
    expect run.stdout == lines([allowed_in(1, "chair", 2), allowed_in(1, "lamp", 1)])
    expect run.exit_code == 0 and run.stderr.starts_with(lines([
      "missed deadlines: 0 of 2 (0 late, 0 unchecked)",
      "superseded before their deadline: 2",
    ]))
  })
}

test "a listing may fill a batch to its last byte, and a larger one goes unchecked" with scenarios {
  with_tool(() => {
    input = ["chair", "chairs", "lamp"].map(id => line_for(id, 1))
      + [line_for("lamp", 2, `,"text":"brass"`)]
    run = run_tool([numbers_batches], "--deadline 30s --max-bytes 29", lines(input))
    reason = "it's too large for a batch"
    expect run.stdout == lines([
      unchecked("chairs", 1, reason),
      unchecked("lamp", 2, reason),
      allowed_in(1, "chair", 1),
    ])

    expect run.stderr.starts_with("missed deadlines: 2 of 3 (0 late, 2 unchecked)")
    expect run.exit_code == 1
  })
}

test "an older line for a known listing is ignored, unless it's an edit" with scenarios {
  with_tool(() => {
    input = lines([
      older("vase", 1, `,"text":"clay"`),
      older("vase", 1, `,"text":"glass"`),
      older("comb"),
      older("comb", 2),
    ])

    run = run_tool([numbers_batches], "--finish-rechecks --deadline 30s", input)
    expect run.stdout
      == lines([allowed_in(1, "comb", 2), allowed_in(2, "vase", 1, `,"recheck":true`)])
    expect run.stderr.ends_with("rechecks: 1 done, 0 given up\nrefused lines: 0\n")
    expect run.exit_code == 0
  })
}

type Goods = chair | ivory | poison
type Delay = Int where 0 <= it <= 600
data Edit { after_ms: Delay, goods: Goods }
type Edits = List<Edit> where 1 <= it.size <= 5

table Goods.verdict(self) -> Outcome {
  :chair  => :allowed
  :ivory  => :prohibited
  :poison => :unchecked
}

// Each seller's revisions are numbered from 0. A recheck can be given up on for a neighbor's
// poison.
test "sellers who edit at once, while checkers fail, each get one answer that fits" (
  sellers: [Edits; 3],
) with scenarios {
  // A simulation can hold up the fake checker's file operations for longer than the timeout. That
  // would be a checker that hangs on a good listing every time, which does leave it unchecked.
  sim.set_max_delay(100ms)
  ids = ["a", "b", "c"]
  with_tool(() => {
    halting = Fake { pauses_mid_answer: true }
    hangs_once = Fake { fault: :once_at_b(:hangs) }
    process =
      start_tool([halting, hangs_once], "--deadline 600ms --timeout 2s --recheck-after 300ms")
    exit_code = simulate(only: [], () => {
      _ = tasks.map_index(
        3,
        seller => for revision, change in sellers[seller] {
          pause(1ms * change.after_ms)
          post(process, ids[seller], revision, ",\"text\":\"{change.goods.name}\"")
        },
      )

      finish(process)
    })

    reports = process.stdout().lines().map(line => json.decode<Report>(line))
    for seller, edits in sellers {
      own = reports.filter(one => one.id == ids[seller])
      expect own.map(one => one.revision).is_sorted()
      for one in own {
        expect one.verdict == edits[one.revision].goods.verdict()
          or (one.recheck == true and one.verdict == :unchecked)
      }

      answered = own.filter(one => one.recheck is none).map(one => one.revision)
      expect answered.last() == edits.size - 1 and Set.of(answered).size == answered.size
    }

    expect exit_code == if reports.any(one => one.verdict == :unchecked) { 1 } else { 0 }
  })
}
