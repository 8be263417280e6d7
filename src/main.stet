// timely [OPTIONS] CHECKER...
//
// Reads listings from standard input, has the checkers judge them in batches, and writes a verdict
// for each to standard output. README.md describes the lines.
import cli
import io
import shlex
import sockets
import system
import ./batch { Limits, Positive }
import ./dispatcher { Settings }
import ./plan { Policy }
import ./runner { Runner, Words }

// Groups listings from standard input into batches, and sends each to a checker in time.
data Options {
  checkers: Checkers,               // a checker's command line, as one argument for each checker
  deadline: Period = 2s,            // how long a new listing may wait for its verdict
  max_items: Positive = 64,         // the most listings in a batch
  max_bytes: Positive = 1_048_576,  // the most bytes in a batch
  timeout: Period = 30s,            // how long a checker may take to start, or over a batch
  recheck_after: Period = 1h,       // how long after its verdict a listing is due for a recheck
  share_by: FieldName?,             // the field with a listing's seller, so that sellers take turns
  finish_rechecks: Bool,            // finish the rechecks that are due when the input ends
}

Options is cli.Cli { checkers as "CHECKER", share_by as "--share-by FIELD" }

type Checkers = List<cli.Setting> where it.size > 0
type Period = Duration where it > 0s, "has to be more than 0s"
type FieldName = Text where not it.is_empty(), "can't be empty"

fn split_command(checker: cli.Setting) -> Words {
  if shlex.split(checker.text()) is some(words) and words.size > 0 { return words }
  fail cli.invalid("timely", "a CHECKER is empty, or has a quote that isn't closed")
}

fn main() -> u8 {
  options = cli.read<Options>("timely") catch e { return cli.report(e) }
  commands = options.checkers.map(checker => split_command(checker)) catch e {
    return cli.report(e)
  }

  limits = Limits { max_items: options.max_items, max_bytes: options.max_bytes }
  settings = Settings {
    policy: Policy { limits, deadline: options.deadline, timeout: options.timeout },
    recheck_after: options.recheck_after,
    share_by: options.share_by,
    finish_rechecks: options.finish_rechecks,
  }

  // Signals are caught until the summary is out, so that none can end the program before then.
  sockets.receive_signals([:int, :term, :hup, :usr1], signals => run(settings, commands, signals))
}

fn run(settings: Settings, commands: [Words], signals: sockets.SignalQueue) -> u8 {
  var runner = Runner.new(settings, commands)
  runner.run(signals) catch e {
    runner.print_summary()
    return io.report(3, "timely: verdicts were lost: {e}")
  }

  runner.print_summary()
  if runner.trouble is some(trouble) {
    return io.report(3, "timely: {system.unquoted_line(trouble.message)}")
  }

  if runner.has_gaps() { 1 } else { 0 }
}
