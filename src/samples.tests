// Short ways to write a test's input.

import ./stretches { Stretch }
import ./studies { Annotator, Span }

pub fn span(start: Int, end: Int, label: Str = "x") -> Span { Span { start, end, label } }

pub fn stretch(start: Int, end: Int) -> Stretch { Stretch { start, end } }

// Someone who reviewed everything.
pub fn person(name: Str, spans: [Span]) -> Annotator { Annotator { name, spans } }

// Someone who reviewed only from start to end.
pub fn person_within(name: Str, start: Int, end: Int, spans: [Span]) -> Annotator {
  Annotator { name, spans, reviewed: [stretch(start, end)] }
}
