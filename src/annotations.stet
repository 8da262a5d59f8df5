// What the caller passes in for one text, and the terms that claims use about it.

import ./stretches { Stretch, is_covered }

// A label on the positions from start up to, but not including, end.
pub data Span { start: Int, end: Int, label: Text }

// One person's work. The spans may be in any order, and may overlap. If reviewed is none, the
// person looked at everything.
pub data Annotator { name: Text, spans: List<Span>, reviewed: List<Stretch>? = none }

pub spec fn has_reviewed(annotator: Annotator, position: Int) -> Bool {
  regions = annotator.reviewed else return true
  is_covered(regions, position)
}

// Whether someone reviewed a position, and has no span there with the label.
pub spec fn has_left_out(annotator: Annotator, label: Str, position: Int) -> Bool {
  has_reviewed(annotator, position) and not any span in annotator.spans {
    span.label == label and span.start <= position < span.end
  }
}

// How many of a span's positions someone reviewed.
pub spec fn reviewed_count(annotator: Annotator, span: Span) -> Int {
  range_list(span.start, span.end).count(position => has_reviewed(annotator, position))
}

// Whether a text has to be accepted.
pub spec fn is_valid(length: Int, annotators: [Annotator]) -> Bool {
  length >= 0 and every at, annotator in annotators {
    is_valid_work(length, annotator)
      and every earlier in 0..at { annotators[earlier].name != annotator.name }
  }
}

pub spec fn is_valid_work(length: Int, annotator: Annotator) -> Bool {
  has_valid_regions(length, annotator) and every span in annotator.spans {
    0 <= span.start < span.end <= length
      and every position in span.start..span.end { has_reviewed(annotator, position) }
  }
}

pub spec fn has_valid_regions(length: Int, annotator: Annotator) -> Bool {
  regions = annotator.reviewed else return true
  every region in regions { 0 <= region.start <= region.end <= length }
}
