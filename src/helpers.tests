// Lines and times for the tests.
import tasks

pub fn at(time: Duration) -> MonotonicTime { MonotonicTime.distant_past() + 1h + time }

pub fn pause(time: Duration) { _ = tasks.sleep(time) }

// `rest` is any further members, with a comma before each.
pub fn line_for(id: Str, revision: Int, rest: Str = "") -> Text {
  "\{\"id\":\"{id}\",\"revision\":{revision}{rest}}"
}

pub fn allowed(id: Str, revision: Int) -> Text { line_for(id, revision, `,"verdict":"allowed"`) }
