// The event loop. It waits for the input, the checkers, signals and the clock at once, and passes
// on what happens to the Dispatcher.
import children { Children }
import exec
import io
import queue
import sockets { SignalQueue }
import streams { LineReader }
import system
import tasks
import unix
import ./dispatcher { Dispatcher, Settings }
import ./wire { BadLine }

// A program and its arguments.
pub type Words = List<Text> where it.size > 0

// How long a checker has to exit once its input is closed.
const exit_time = 2s

// An answer repeats an id from its batch, and may add a reason. A checker that goes on for this
// much longer than a whole batch without ending its line is broken.
const answer_room = 1 << 20

// Linux's PIPE_BUF. A pipe takes a write of up to this size whole or not at all, so nothing that
// shares the pipe can land in the middle of it.
const atomic_write_bytes = 4096

// Checkers are numbered from 0 here, and from 1 in messages.
pub type Runner {
  commands: List<Words>,
  dispatcher: Dispatcher,
  processes: Children<Size>,
  input_lines: LineReader,
  max_answer_bytes: Size,
  answer_lines: Map<Size, LineReader> = Map(),
  was_asked_to_stop: Bool = false,
  pub readonly trouble: Trouble? = none,
}

// Why a run ended before its work was done.
pub table Trouble | message: Str {
  no_checker      | "no checker would start"
  input_failed    | "the input couldn't be read"
  interrupted     | "the dispatcher was interrupted"
}

pub fn Runner.new(settings: Settings, commands: [Words]) -> Runner {
  max_bytes = settings.policy.limits.max_bytes
  Runner {
    commands,
    dispatcher: Dispatcher.new(settings, commands.size),
    processes: Children<Size>.new(max_queued_bytes: max_bytes),
    input_lines: LineReader.new(system.no_limit),
    max_answer_bytes: min(max_bytes + answer_room, system.no_limit),
  }
}

pub fn Runner.print_summary(self) {
  summary = @dispatcher.summary_at(Clock.monotonic())
  var lines = summary.lines()
  if @dispatcher.share_by is not none { lines += summary.seller_lines() }
  wait_for_line_end()
  io.print_error(lines.join("\n"))
}

pub fn Runner.has_gaps(self) -> Bool { @dispatcher.summary.has_gaps() }

// Verdicts are written by a task of their own, so that a slow reader can't hold up the batches or
// spoil their timing. Fails if they weren't all written.
pub fn Runner.run(edit self, signals: SignalQueue) {
  // A message that went any other way could cut a verdict on a terminal.
  claim never uses Log except [say, Runner.print_summary]

  (_, failure) = queue.Queue<Text>.new(system.no_limit).with_handle(
    output => tasks.race(
      () => {
        @dispatch(signals, text => { _ = queue.put(output, text) })
        queue.close(output)
        tasks.uncanceled(forever, () => @close_checkers())
        @wait_for_reader(signals)
      },
      () => write_all(() => queue.pop(output)),
    )
  )

  if failure is some(e) { fail e }
}

fn write_all(next: fn() -> tasks.Next<Text>) -> io.Error? {
  loop {
    match next() {
      :ok(text) => io.write_stdout(text) catch e { return e }
      :done => return none
      :not_yet => return io.error("standard output", :canceled)
    }
  }
}

// Joins lines into writes that no message can cut. A line that's too long for one goes by itself.
fn gather(lines: [Text]) -> List<Text> {
  var writes = List<Text>()
  for line in lines {
    if edit writes.last() is some(last) and last.size + line.size <= atomic_write_bytes {
      last.add(line)
    } else {
      writes.push(line)
    }
  }

  writes
}

fn say(message: LogLine) {
  wait_for_line_end()
  Log.line(message)
}

// Unlike a pipe, a terminal may take part of any write, so a message that shares one has to wait
// for the rest. Writes take turns, so an empty one does that. `write_all` reports any failure.
fn wait_for_line_end() {
  if Terminal.is_terminal(:output) and Terminal.is_terminal(:error) {
    io.write_stdout("") catch _ {}
  }
}

// Returns once the verdicts have all been written, or at a signal that says to give up on them.
fn Runner.wait_for_reader(edit self, signals: SignalQueue) {
  while signals.next() is some(signal) {
    if signal != :usr1 and @was_asked_to_stop { return }
    @handle_signal(signal, Clock.monotonic())
  }
}

fn Runner.dispatch(edit self, signals: SignalQueue, print: fn(take Text)) {
  while not tasks.is_canceled() {
    if @dispatcher.is_hopeless() { @give_up(:no_checker) }
    wake_at = @take_steps()
    for text in take gather(@dispatcher.take_reports().map(one => one.line())) { print(text) }
    if @dispatcher.is_finished() { return }
    @handle_events(signals, wake_at)
  }

  // The output has failed. No more verdicts can go out, but the summary still has to count them.
  @give_up(:interrupted)
}

fn Runner.give_up(edit self, trouble: Trouble) {
  @trouble = trouble
  @dispatcher.abandon(trouble.message, Clock.monotonic())
}

// Returns the time of the next step, if no event comes first.
fn Runner.take_steps(edit self) -> MonotonicTime? {
  while not @dispatcher.is_finished() {
    match @dispatcher.next_step(Clock.monotonic()) {
      :send(index, batch) => if @processes.send(index, batch.encode()) is not :queued {
        @kill(index, "it isn't reading its input")
      }
      :start(index) => @start_checker(index)
      :time_out(index) => @kill(index, "it took too long")
      :sleep(until) => return until
    }
  }

  none
}

fn Runner.handle_events(edit self, signals: SignalQueue, wake_at: MonotonicTime?) {
  is_reading = @dispatcher.is_input_open
  (_, input, signal, _) = tasks.race(
    () => @processes.wait(),
    () => read_input(is_reading),
    () => signals.next(),
    () => tasks.sleep(if wake_at is some(time) { time - Clock.monotonic() } else { forever }),
  )

  // The input goes first, so that an edit is known before a verdict that came at the same time.
  now = Clock.monotonic()
  match take input {
    :ok(bytes) => @receive(bytes, false, now)
    :closed => @end_input(now)
    :failed(_) | :malformed => {
      @trouble = :input_failed
      @end_input(now)
    }
    :timed_out | :canceled => {}
  }

  while @processes.next() is some(event) {
    match take event {
      :output(index, bytes) => @hear(index, bytes, now)
      :exited(index, result) => {
        if describe(result.status) is some(how) { say("timely: checker {index + 1} {how}") }
        @dispatcher.note_exit(index, now)
      }
      :error(_, _) | :writable(_) => {}
    }
  }

  if signal is some(kind) { @handle_signal(kind, now) }
}

fn Runner.handle_signal(edit self, signal: unix.SignalKind, now: MonotonicTime) {
  if signal == :usr1 {
    @print_summary()
  } else if @was_asked_to_stop {
    @give_up(:interrupted)
  } else {
    say("timely: finishing the listings that have been read. Another signal gives up on them.")
    @was_asked_to_stop = true
    if @dispatcher.is_input_open { @end_input(now) }
    @dispatcher.drop_rechecks()
  }
}

fn Runner.end_input(edit self, now: MonotonicTime) {
  @receive([], true, now)
  @dispatcher.close_input(now)
}

fn read_input(is_open: Bool) -> Stdin.read {
  if is_open { return Stdin.read(64 << 10) }
  _ = tasks.sleep(forever)
  :canceled
}

fn Runner.receive(edit self, take bytes: List<u8>, is_last: Bool, now: MonotonicTime) {
  while @input_lines.next_from_buffer(edit bytes, is_last) catch _ { panic("there's no limit") } {
    @dispatcher.receive(@input_lines.line(), now) catch e {
      say("timely: line {@input_lines.number} is refused: {system.unquoted_line(e.why)}")
    }
  }
}

fn Runner.hear(edit self, index: Size, take bytes: List<u8>, now: MonotonicTime) {
  edit lines = @answer_lines.get(index) else return  // It's being killed.
  {
    while lines.next_from_buffer(edit bytes, false) { @dispatcher.hear(index, lines.line(), now) }
  } catch e {
    match e {
      BadLine(bad) => @kill(index, "it wrote a bad line: {system.unquoted_line(bad.why)}")
      streams.LineTooLong(_) => @kill(index, "it wrote a line that's too long")
    }
  }
}

fn Runner.kill(edit self, index: Size, why: LogLine) {
  say("timely: stopping checker {index + 1}, since {why}")
  @dispatcher.dismiss(index, Clock.monotonic())
  _ = @answer_lines.swap_remove(index)
  @processes.stop(index)
}

// Returns none if `kill` ended it, and so has said why.
table describe(status: exec.ExitStatus) -> LogLine? {
  :exited(code)                         => "exited with {code}"
  :killed(signal)                       => "was killed by signal {signal}"
  :not_runnable                         => "isn't a program that can be run"
  :failed(cause)                        => "didn't start: {cause}"
  :needs_terminal                       => "tried to use the terminal"
  :canceled or :timed_out or :too_large => none
}

fn Runner.start_checker(edit self, index: Size) {
  options = exec.Start {
    input: :pipe,
    output: :pipe,
    error: :inherit,
    // Whatever it starts ends with it, and none of that gets the terminal's Ctrl-C.
    group: :tree(0s),
    input_permit: exec.any_input(),
  }

  words = @commands[index]
  started = exec.start(exec.any_program(words[0], words[1..]), options)
  if not @processes.add(index, started) { panic("a checker only starts after it has ended") }
  @answer_lines[index] = LineReader.new_fail_fast(@max_answer_bytes)
}

fn Runner.close_checkers(edit self) {
  for index in 0..@commands.size {
    @processes.close(index)
    @processes.set_time_limit(index, exit_time)
  }

  while not @processes.is_empty() {
    @processes.wait()
    while @processes.next() is not none {}
  }
}
