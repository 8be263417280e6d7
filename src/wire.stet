// The lines of JSON that come in from the marketplace and from the checkers.
import json { Json }

// Whose a listing is. A nameless one is a seller of its own. Without --share-by, the whole `market`
// counts as one seller.
pub type Seller = market | named(Text) | nameless(id: Text)

// One revision of a listing. `line` is the input line, which a checker gets as it is, so the
// marketplace and the checker can agree on any other fields.
pub data Listing { id: Text, revision: Int, line: Text, seller: Seller = :market }

// `older` is a listing that was checked before this run, and is due for a recheck.
pub type Event = posted | older | removed

pub type Verdict = allowed | prohibited

// What a checker says about one listing of its batch.
pub data Answer { id: Text, revision: Int, verdict: Verdict, reason: Text? = none }

pub Answer is Json

pub data BadLine { why: Text }

type Id = Text where not it.is_empty(), "can't be empty"
data Header { id: Id, revision: Int, event: Event = :posted }

Header is Json

// `share_by` is the field that has the seller, if there's one.
pub fn parse_input(line: [u8], share_by: Str? = none) -> (Event, Listing) {
  claim if succeeds { result.1.line.bytes == line }
  claim if succeeds and share_by is none { result.1.seller == :market }

  text = line.utf8() else fail BadLine { why: "it isn't UTF-8" }
  header = json.decode<Header>(text) catch e { fail BadLine { why: "{e}" } }

  // Half a surrogate pair is read as U+FFFD, so two such ids could pass for one.
  if header.id.contains("\u{fffd}") and json.has_lone_surrogate(line) {
    fail BadLine { why: "its id has half a surrogate pair" }
  }

  seller = if share_by is some(field) { seller_of(line, field, header.id) } else { :market }
  (header.event, Listing { id: header.id, revision: header.revision, line: text, seller })
}

fn seller_of(line: [u8], field: Str, id: Str) -> Seller {
  if name_in(line, field) is some(name) { :named(name) } else { :nameless(id) }
}

// No line is refused over its seller, so this takes whatever the header's reader skips over.
fn name_in(line: [u8], field: Str) -> Text? {
  options = json.Options { max_depth: 1, keep_deeper_raw: true, allow_duplicates: true }
  doc = json.parse_with(line, options) catch _ { return none }
  match doc.at(field).value() {
    :text(name) => name
    :number(written) => whole_number(written)
    :missing | :null | :bool(_) | :list(_) | :object(_) | :raw => none
  }
}

// A whole number of any size, in plain digits.
fn whole_number(written: Str) -> Text? {
  if is_plain(written) and written != "-0" { return written }
  normal = json.normalize(written) catch _ { return none }
  if is_plain(normal) { normal } else { none }
}

fn is_plain(number: Str) -> Bool { number.trim_prefix("-").bytes.all(byte => byte.is_digit()) }

pub fn parse_answer(line: [u8]) -> Answer {
  json.decode<Answer>(line) catch e { fail BadLine { why: "{e}" } }
}
