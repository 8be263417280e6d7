// Helpers for running timely inside main.tests' `with_tool`, writing its input and reading its
// output.
import json
import server/scenarios { CommandResult, HostProcess, run_command, start_command }
import ./fake_checker { Fake, numbers_batches }
import /src/helpers { line_for, older }
import /src/report { Report }

fn command_line(checkers: [Fake], options: Str) -> Text {
  "{options} {checkers.map(checker => checker.operand()).join(" ")}"
}

pub fn run_tool(checkers: [Fake], options: Str = "", input: Str = "") -> CommandResult {
  run_command(command_line(checkers, options), input: input)
}

pub fn start_tool(checkers: [Fake], options: Str = "") -> HostProcess {
  start_command(command_line(checkers, options))
}

pub fn send(process: HostProcess, input: [Text]) { process.type_text(lines(input)) }

pub fn post(process: HostProcess, id: Str, revision: Int = 1, rest: Str = "") {
  send(process, [line_for(id, revision, rest)])
}

pub fn finish(process: HostProcess) -> Int? {
  process.close_input()
  process.wait_for_exit(1h)
}

pub fn lines(texts: [Text]) -> Text { texts.map(text => "{text}\n").join("") }

pub fn older_lines(ids: [Str], rest: Str = "") -> List<Text> { ids.map(id => older(id, 1, rest)) }

pub fn by(seller: Str) -> Text { ",\"seller\":\"{seller}\"" }

pub fn books(count: Size) -> List<Text> {
  List.filled_by(count, n => line_for("book{n + 1}", 1, by("shop")))
}

// Each verdict's id and reason.
pub fn reasons(output: Str) -> List<Text> {
  reports = output.lines().map(line => json.decode<Report>(line))
  reports.map(one => "{one.id}: {one.reason else ""}")
}

// The ids in each batch, with any revision after the first. The checker has to number its batches.
pub fn batches_for(options: Str, input: [Text], checker: Fake = numbers_batches) -> List<Text> {
  run = run_tool([checker], "--deadline 30s {options}", lines(input))
  expect run.exit_code == 0
  expect run.stderr.ends_with(
    "refused lines: 0\n" + if options.contains("--share-by") { "missed by others: 0\n" } else { "" }
  )

  var batches = Map<Text, List<Text>>()
  for line in run.stdout.lines() {
    one = json.decode<Report>(line)
    expect one.verdict == :allowed and one.late_ms is none
    revision = if one.revision > 1 { "@{one.revision}" } else { "" }
    recheck = if one.recheck == true { " (recheck)" } else { "" }
    batches.get_or_insert(one.reason else "", []).push("{one.id}{revision}{recheck}")
  }

  expect batches.keys() == List.filled_by(batches.size, n => "batch {n + 1}")
  batches.values().map(ids => ids.join(" "))
}
