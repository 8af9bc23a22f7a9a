// Helpers that the tests share.
import json
import time { Date }
import ./calendar { Span }
import ./studio { Studio }

pub const studio_json: [u8] = embed "../examples/studio.json"

pub fn date(text: Str) -> Date { Date.read(text) else panic("that's a date") }

pub fn span(text: Str) -> Span { Span.read(text) else panic("that's a span") }

pub fn seoul_studio() -> Studio { json.decode_strict<Studio>(studio_json) }
