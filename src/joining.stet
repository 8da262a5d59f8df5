// Joins one person's near spans, so that a passage counts once, however finely they marked it.

part proofs/joining

import ./annotations { Annotator, Span, has_reviewed, is_valid_work }
import ./copies { comes_before }
import ./stretches { Coverage, Extent, Stretch }
import ./texts { is_faithful }

// The most positions that may lie between two spans that are joined.
pub type Distance = Int where it >= 0

// Returns someone's joined spans, in order of start, then end, then label.
pub fn join(
  annotator: Annotator,
  coverage: Coverage,
  distance: Distance,
  length: ProofOnly<Int>,
) -> List<Span> {
  proved require is_valid_work(length, annotator), is_faithful(coverage, length, annotator)

  claim are_all_inside(annotator.spans, result)
  claim are_settled(result, annotator, distance)
  claim every span in result { adds_only_between(span, annotator, distance) }
  claim every span in result { is_all_reviewed(span, coverage) and span.end <= length }
  claim if are_settled(annotator.spans, annotator, distance) { result == annotator.spans }

  chains = chains_of(annotator, distance)
  var joined = cut_at_gaps(chains, coverage)
  joined.sort_by(span => (span.start, span.end, span.label[..]))
  prove are_parts_of(joined, chains, coverage)
  proof parts_are_settled(joined, chains, coverage, annotator, distance, length)
  prove if are_settled(annotator.spans, annotator, distance) { joined == annotator.spans } by {
    settled_spans_stay(joined, coverage, annotator, distance, length)
  }

  joined
}

// Joins someone's spans as if they had reviewed everything.
fn chains_of(annotator: Annotator, distance: Distance) -> List<Span> {
  proved require every span in annotator.spans { 0 <= span.start < span.end }

  claim are_all_inside(annotator.spans, result), are_apart(result, distance)
  claim every span in result {
    0 <= span.start < span.end and adds_only_between(span, annotator, distance)
  }

  var joined = List<Span>()
  sorted = annotator.spans.sorted_by(span => (span.label[..], span.start))
  prove every span in sorted { annotator.spans.has(span) }
  for at, next in sorted {
    invariant every span in joined { 0 <= span.start < span.end }
    invariant every span in joined {
      every later in at..sorted.size { leads(span, sorted[later]) }
    }

    invariant every index, span in joined {
      every earlier in 0..index { leads(joined[earlier], span) }
    }

    // A chain ends where one of its spans does, so what's filled in next lies between near spans.
    invariant if joined.last() is some(last) {
      any span in annotator.spans { span.label == last.label and span.end == last.end }
    }

    invariant are_all_inside(sorted[..at], joined)
    invariant are_apart(joined, distance)

    if joined.last() is some(last)
        and last.label == next.label
        and next.start - last.end <= distance {
      proof fills_between(last, next, annotator, distance)
      joined[joined.size - 1].end = max(last.end, next.end)
    } else {
      joined.push(next)
    }
  }

  joined
}

// A span across a gap would mark what its annotator didn't read, and scoring would refuse it. The
// parts meet the gap, so they're pieces of one passage.
fn cut_at_gaps(chains: [Span], coverage: Coverage) -> List<Span> {
  proved require are_apart(chains, 0), every chain in chains { 0 <= chain.start < chain.end }

  claim are_parts_of(result, chains, coverage)

  var parts = List<Span>()
  for at, chain in chains {
    spec before = parts
    regions = coverage.regions_meeting(Stretch { start: chain.start, end: chain.end })
    for done, region in regions {
      invariant parts.size == before.size + done and parts[..before.size] == before

      parts.push(Span {
        start: max(chain.start, region.start),
        end: min(chain.end, region.end),
        label: chain.label,
      })
    }

    proof one_more_chain(before, parts, chains, at, regions, coverage)
  }

  parts
}

// The order of the sweep: by label, and then by start.
spec fn leads(a: Span, b: Span) -> Bool {
  a.label < b.label or (a.label == b.label and a.start <= b.start)
}

spec fn is_all_reviewed(span: Span, coverage: Coverage) -> Bool {
  0 <= span.start < span.end and every position in span.start..span.end { coverage.has(position) }
}

// Whether two of someone's spans have to be joined.
spec fn are_near(a: Span, b: Span, distance: Int) -> Bool {
  a.label == b.label and max(a.start, b.start) - min(a.end, b.end) <= distance
}

spec fn are_apart(spans: [Span], distance: Int) -> Bool {
  every at, span in spans {
    every earlier in 0..at { not are_near(spans[earlier], span, distance) }
  }
}

// Whether spans are in order, no two with one label touch, and all that was reviewed between near
// ones has their label. So two are near only across a gap.
pub spec fn are_settled(spans: [Span], annotator: Annotator, distance: Int) -> Bool {
  spans.sorted(comes_before) and are_apart(spans, 0) and every a in spans {
    every b in spans {
      every position in a.end..b.start {
        if are_near(a, b, distance) and has_reviewed(annotator, position) {
          is_marked(spans, a.label, position)
        }
      }
    }
  }
}

// Whether each span lies inside a joined one that has its label.
pub spec fn are_all_inside(spans: [Span], joined: [Span]) -> Bool {
  every span in spans { is_inside_one(span, joined) }
}

spec fn is_inside_one(span: Span, joined: [Span]) -> Bool {
  any whole in joined {
    whole.label == span.label and whole.start <= span.start and span.end <= whole.end
  }
}

// Whether someone gave each of a span's positions its label, or left it between two near spans that
// have it.
pub spec fn adds_only_between(span: Span, annotator: Annotator, distance: Int) -> Bool {
  every position in span.start..span.end { is_filled(annotator, span.label, position, distance) }
}

spec fn is_filled(annotator: Annotator, label: Str, position: Int, distance: Int) -> Bool {
  is_marked(annotator.spans, label, position) or any a in annotator.spans {
    any b in annotator.spans {
      a.label == label and a.end <= position < b.start and are_near(a, b, distance)
    }
  }
}

spec fn is_marked(spans: [Span], label: Str, position: Int) -> Bool {
  any span in spans { span.label == label and span.start <= position < span.end }
}
