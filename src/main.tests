// These tests run the real main on a simulated machine, with simulated checkers and time. So do
// those in end_to_end/, which has a file for each subject.
import server/scenarios { CommandResult, run_command }
import ./end_to_end/fake_checker { Fake }
import ./end_to_end/harness { lines, post, run_tool, start_tool }
import ./helpers { allowed, line_for }

pub fn with_tool(scene: fn()) {
  scenarios.run(
    main,
    autostart: false,
    other_programs: _ => fake_checker.run_from_command_line(),
    scene,
  )
}

test "each listing gets a verdict, and a summary follows" with scenarios {
  with_tool(() => {
    // The last line has no line end.
    input = lines([line_for("a", 1), ""]) + line_for("b", 2, `,"text":"ivory"`)
    expect run_tool([Fake {}], input: input) == CommandResult {
      stdout: lines([allowed("a", 1), line_for("b", 2, `,"verdict":"prohibited"`)]),
      stderr: lines([
        "missed deadlines: 0 of 2 (0 late, 0 unchecked)",
        "superseded before their deadline: 0",
        "rechecks: 0 done, 0 given up",
        "refused lines: 0",
      ]),
    }
  })
}

test "a wrong command line exits with 2" with scenarios {
  with_tool(() => {
    for arguments in ["", "''", `"a 'b"`, "--max-items 0 checker", "--deadline 0s checker"] {
      expect run_command(arguments).exit_code == 2
    }
  })
}

test "the field to share by needs a name" with scenarios {
  with_tool(() => {
    run = run_command("--share-by '' checker")
    expect run.exit_code == 2 and run.stdout == "" and run.stderr.contains("can't be empty")
  })
}

test "it stops with 3 if nobody reads the verdicts" with scenarios {
  with_tool(() => {
    process = start_tool([Fake {}])
    process.close_output()
    post(process, "a")
    expect process.wait_for_exit(1m) == 3
  })
}

test "if the verdicts can't be written, the summary still counts what was left" with scenarios {
  with_tool(() => {
    process = start_tool([Fake {}], "--max-items 1 --deadline 300ms")
    process.close_output()
    for id in ["a", "b", "c"] { post(process, id) }
    expect process.wait_for_exit(1m) == 3
    expect process.stderr().contains("missed deadlines: 2 of 3 (0 late, 2 unchecked)")
  })
}
