// What comes out: a line of JSON for each listing, and a summary of the missed deadlines.
import json { Json }
import sorted
import ./wire { Listing, Seller, Verdict }

// The summary names this many of the sellers with the most missed deadlines.
const sellers_named = 5

// `unchecked` means that the dispatcher gave up, and no checker has judged the revision.
pub type Outcome = allowed | prohibited | unchecked

pub table Outcome.of(verdict: Verdict) -> Outcome {
  :allowed    => :allowed
  :prohibited => :prohibited
}

// `late_ms` is left out unless a deadline had passed, and `recheck` unless it's true.
pub data Report {
  id: Text,
  revision: Int,
  verdict: Outcome,
  reason: Text?,
  late_ms: Int? = none,
  recheck: Bool? = none,
}

pub Report is Json

// `overdue` is the time since the deadline, which is negative before it.
pub fn Report.new(listing: Listing, verdict: Outcome, reason: Text?, overdue: Duration) -> Report {
  late_ms = if overdue > 0s { some(whole_ms(overdue)) } else { none }
  Report { id: listing.id, revision: listing.revision, verdict, reason, late_ms }
}

pub fn Report.of_recheck(listing: Listing, verdict: Outcome, reason: Text?) -> Report {
  Report { id: listing.id, revision: listing.revision, verdict, reason, recheck: true }
}

pub fn Report.line(self) -> Text { "{json.encode(self)}\n" }

// Rounds up, so that a miss is never shown as 0.
fn whole_ms(time: Duration) -> Int { time.micros().ceil_div(1000) }

// How a new listing's wait ended. It's `superseded` if it was removed, or an edit began
// another wait.
pub type Ending = verdict | unchecked | superseded

// Each wait is counted in just one of the first four fields.
pub type Summary {
  pub readonly on_time: Int = 0,
  pub readonly late: Int = 0,
  pub readonly unchecked: Int = 0,
  pub readonly superseded: Int = 0,
  pub readonly worst_delay: Duration = 0s,
  pub rechecked: Int = 0,
  pub rechecks_given_up: Int = 0,
  pub refused_lines: Int = 0,
  pub readonly misses_by_name: Map<Text, Int> = Map(),
}
  // No miss is put down to two sellers, and only a seller who has one is listed.
  claim @misses_by_name.values().sum() <= @late + @unchecked
  claim every _, misses in @misses_by_name { misses > 0 }

pub fn Summary.new() -> Summary { Summary {} }

pub fn Summary.missed(self) -> Int { @late + @unchecked }

// Whether a line or a listing went without a check, however late.
pub fn Summary.has_gaps(self) -> Bool { @unchecked + @rechecks_given_up + @refused_lines > 0 }

pub fn Summary.end_wait(edit self, ending: Ending, overdue: Duration, seller: Seller) {
  // An edit can't hide a deadline that had already passed.
  claim @missed() == old @missed() + if overdue > 0s or ending == :unchecked { 1 } else { 0 }
  claim @on_time == old @on_time + if overdue <= 0s and ending == :verdict { 1 } else { 0 }

  // A miss goes to this seller, and to no other.
  claim every name: Text {
    (@misses_by_name.get(name) else 0) - ((old @misses_by_name).get(name) else 0)
      == if seller == :named(name) { @missed() - old @missed() } else { 0 }
  }

  if seller is :named(name) and (ending == :unchecked or overdue > 0s) {
    @misses_by_name.get_or_insert(name, 0) += 1
  }

  match ending {
    :unchecked => @unchecked += 1
    :verdict | :superseded if overdue > 0s => {
      @late += 1
      @worst_delay = max(@worst_delay, overdue)
    }
    :verdict => @on_time += 1
    :superseded => @superseded += 1
  }
}

pub fn Summary.lines(self) -> List<Text> {
  worst = if @late > 0 { " by up to {whole_ms(@worst_delay)} ms" } else { "" }
  causes = "{@late} late{worst}, {@unchecked} unchecked"
  [
    "missed deadlines: {@missed()} of {@missed() + @on_time} ({causes})",
    "superseded before their deadline: {@superseded}",
    "rechecks: {@rechecked} done, {@rechecks_given_up} given up",
    "refused lines: {@refused_lines}",
  ]
}

// Whose deadlines were missed. These lines add up to `missed()`.
pub fn Summary.seller_lines(self) -> List<Text> {
  worst = sorted.smallest(@misses_by_name.entry_list(), sellers_named, (a, b) => {
    a.value > b.value or (a.value == b.value and a.key < b.key)
  })

  others = @missed() - worst.sum(one => one.value)
  worst.map(one => "missed by seller {quote(one.key)}: {one.value}")
    + ["missed by others: {others}"]
}

// JSON text with nothing in it that a terminal would act on. Standard error would escape such a
// character in a way that JSON doesn't have.
fn quote(name: Str) -> Text {
  var quoted = ""
  for char in json.quote(name).chars {
    code = Int(char)
    if not char.is_unsafe_to_print() {
      quoted.push_char(char)
    } else if code < 0x10000 {
      quoted.add("\\u{code.hex(4)}")
    } else {
      pair = code - 0x10000
      quoted.add("\\u{(0xd800 + pair / 0x400).hex(4)}\\u{(0xdc00 + pair % 0x400).hex(4)}")
    }
  }

  quoted
}
