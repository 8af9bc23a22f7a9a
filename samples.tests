// Helpers that the tests share.
import json
import time { Date }
import ./calendar { Span }
import ./course { Course, Visit }
import ./studio { Studio }

pub const studio_json: [u8] = embed "examples/studio.json"
pub const bride_json: [u8] = embed "examples/bride.json"

pub fn date(text: Str) -> Date { Date.read(text) else panic("that's a date") }

pub fn span(text: Str) -> Span { Span.read(text) else panic("that's a span") }

pub fn seoul_studio() -> Studio { json.decode_strict<Studio>(studio_json) }

pub fn bride() -> Course { json.decode_strict<Course>(bride_json) }

pub fn visit(kind: Str, day: Str) -> Visit { Visit { date: date(day), kind } }

// A package that's bought on Monday, 4 January 2027.
pub fn course_of(sessions: [(Text, Size)]) -> Course {
  Course { bought_on: date("2027-01-04"), sessions: Map.of_pairs(copy sessions) }
}

pub fn lines_starting(text: Str, start: Str) -> List<Text> {
  text.lines().filter(line => line.starts_with(start)).map(line => copy line)
}
