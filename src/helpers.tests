// Lines and times for the tests.
import tasks

pub fn at(time: Duration) -> MonotonicTime { MonotonicTime.distant_past() + 1h + time }

pub fn pause(time: Duration) { _ = tasks.sleep(time) }

// `rest` is any further members, with a comma before each.
pub fn line_for(id: Str, revision: Int, rest: Str = "") -> Text {
  "\{\"id\":\"{id}\",\"revision\":{revision}{rest}}"
}

pub fn allowed(id: Str, revision: Int) -> Text { line_for(id, revision, `,"verdict":"allowed"`) }

pub fn unchecked(id: Str, revision: Int, reason: Str) -> Text {
  line_for(id, revision, ",\"verdict\":\"unchecked\",\"reason\":\"{reason}\"")
}

pub fn older(id: Str, revision: Int = 1, rest: Str = "") -> Text {
  line_for(id, revision, `,"event":"older"` + rest)
}

pub fn removal(id: Str, revision: Int = 1, rest: Str = "") -> Text {
  line_for(id, revision, `,"event":"removed"` + rest)
}

// A member for `rest`, with a text of this many bytes.
pub fn padding(bytes: Size) -> Text { ",\"text\":\"{"x".repeat(bytes)}\"" }
