// The lines of JSON that come in from the marketplace and from the checkers.
import json { Json }

// One revision of a listing. `line` is the input line, which a checker gets as it is, so the
// marketplace and the checker can agree on any other fields.
pub data Listing { id: Text, revision: Int, line: Text }

// `older` is a listing that was checked before this run, and is due for a recheck.
pub type Event = posted | older | removed

pub type Verdict = allowed | prohibited

// What a checker says about one listing of its batch.
pub data Answer { id: Text, revision: Int, verdict: Verdict, reason: Text? = none }

pub Answer is Json

pub data BadLine { why: Text }

type Id = Text where not it.is_empty(), "can't be empty"
data Header { id: Id, revision: Int, event: Event = :posted }

Header is Json

pub fn parse_input(line: [u8]) -> (Event, Listing) {
  claim if succeeds { result.1.line.bytes == line }

  text = line.utf8() else fail BadLine { why: "it isn't UTF-8" }
  header = json.decode<Header>(text) catch e { fail BadLine { why: "{e}" } }

  // Half a surrogate pair is read as U+FFFD, so two such ids could pass for one.
  if header.id.contains("\u{fffd}") and json.has_lone_surrogate(line) {
    fail BadLine { why: "its id has half a surrogate pair" }
  }

  (header.event, Listing { id: header.id, revision: header.revision, line: text })
}

pub fn parse_answer(line: [u8]) -> Answer {
  json.decode<Answer>(line) catch e { fail BadLine { why: "{e}" } }
}
