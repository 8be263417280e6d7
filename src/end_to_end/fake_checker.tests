// A checker for the simulated machine. It prohibits ivory, and crashes on any batch with poison. A
// Fake says how else it behaves, and reaches it on its command line.
import bytes { Bytes }
import codec
import error
import io
import /src/helpers { allowed, line_for, pause }
import /src/wire { Listing }

pub data Fake {
  load_time: Duration = 0s,
  fixed: Duration = 200ms,
  per_item: Duration = 10ms,
  first_batch_delay: Duration = 0s,
  exit_time: Duration = 0s,  // How long it goes on once its input has ended.
  pauses_mid_answer: Bool = false,
  logs_batch_size: Bool = false,  // It prints "batch of 4" on standard error.
  reason: Reason? = none,
  fault: Fault? = none,
}

Fake is Bytes

// What it gives as the reason for each verdict.
pub type Reason =
  | batch_number  // "batch 2"
  | batch_size    // "one of 4"

pub type Fault =
  | exits_at_start
  | exits_on_every_batch
  | exits_on_first_batch  // It works once it has been restarted.
  | once_at_b(Slip)       // It slips the first time that it comes to answer about the listing "b".

pub type Slip = exits | exits_mid_answer | hangs | writes_junk | names_revision_9 | never_ends_line

// It loads for long enough that all of a short input is read before its first batch.
pub const numbers_batches = Fake { load_time: 200ms, reason: :batch_number }

pub const tells_batch_size = Fake { reason: :batch_size }
pub const never_starts = Fake { fault: :exits_at_start }
pub const always_crashes = Fake { fault: :exits_on_every_batch }
pub const always_hangs = Fake { fixed: 24h }

// The operand that has timely start this checker.
pub fn Fake.operand(self) -> Text { "'checker {codec.hex(bytes.encode(self))}'" }

pub fn run_from_command_line() -> u8 {
  [argument] = Env.args() else panic("a checker is started by its operand")
  encoded = codec.from_hex(argument) else panic("an operand is in hex")
  fake = bytes.try_decode<Fake>(encoded) else panic("an operand holds a Fake")
  if fake.fault == :exits_at_start { return 7 }
  fake.serve() catch _ { return 1 }
  0
}

fn Fake.serve(self) {
  pause(@load_time)
  io.write_stdout("ready\n")
  var listings = List<Listing>(), batches = 0
  io.each_stdin_line(line => {
    if line.is_empty() {
      batches += 1
      @check(replace(edit listings, []), batches)
    } else {
      listings.push(wire.parse_input(line).1)
    }
  })

  pause(@exit_time)
}

fn Fake.check(self, listings: [Listing], batch_number: Int) {
  if @fault == :exits_on_every_batch { crash() }
  if @fault == :exits_on_first_batch and is_first_fault() { crash() }
  if @logs_batch_size { io.print_error("batch of {listings.size}") }
  if batch_number == 1 { pause(@first_batch_delay) }
  pause(@fixed + @per_item * listings.size)
  if listings.any(listing => listing.line.contains("poison")) { crash() }

  reason = match @reason {
    some(:batch_number) => ",\"reason\":\"batch {batch_number}\""
    some(:batch_size) => ",\"reason\":\"one of {listings.size}\""
    none => ""
  }

  for listing in listings { @answer(listing, reason) }
}

fn Fake.answer(self, listing: Listing, reason: Str) {
  if @fault is some(:once_at_b(slip)) and listing.id == "b" and is_first_fault() { slip.make() }
  verdict = if listing.line.contains("ivory") { "prohibited" } else { "allowed" }
  line = line_for(listing.id, listing.revision, ",\"verdict\":\"{verdict}\"{reason}") + "\n"
  if @pauses_mid_answer {
    io.write_stdout(line[..9])
    pause(5ms)
    io.write_stdout(line[9..])
  } else {
    io.write_stdout(line)
  }
}

fn Slip.make(self) {
  match self {
    :exits => crash()
    :exits_mid_answer => {
      io.write_stdout(`{"id":"b",`)
      crash()
    }
    :hangs => pause(24h)
    :writes_junk => io.write_stdout("oops\n")
    :names_revision_9 => io.write_stdout(allowed("b", 9) + "\n")
    :never_ends_line => io.write_stdout("x".repeat(3 << 20))
  }
}

fn crash() { fail error.other("crashed") }

// True once in a scene. It leaves a file, so that a restarted checker knows.
fn is_first_fault() -> Bool {
  if io.exists("faulted") { return false }
  io.save("faulted", "")
  true
}
