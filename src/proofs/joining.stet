// Why joining adds only what lay between near spans, and is done after once.

part of joining

// The span that gave a chain its end is near the next one too.
proof fn fills_between(chain: Span, next: Span, annotator: Annotator, distance: Int) {
  require are_near(chain, next, distance), chain.start <= next.start < next.end
  require chain.start < chain.end, adds_only_between(chain, annotator, distance)
  require annotator.spans.has(next), every span in annotator.spans { span.start < span.end }
  require any span in annotator.spans { span.label == chain.label and span.end == chain.end }

  claim every position in chain.start..max(chain.end, next.end) {
    is_filled(annotator, chain.label, position, distance)
  }
}

// Whether some spans are just what was reviewed of the chains, and no two with one label touch.
spec fn are_parts_of(parts: [Span], chains: [Span], coverage: Coverage) -> Bool {
  are_apart(parts, 0)
    and are_all_inside(parts, chains)
    and (every one in parts { is_all_reviewed(one, coverage) })
    and every chain in chains {
      every position in chain.start..chain.end {
        not coverage.has(position) or is_marked(parts, chain.label, position)
      }
    }
}

spec fn is_part(one: Span, chain: Span, region: Stretch) -> Bool {
  one.label == chain.label
    and one.start == max(chain.start, region.start)
    and one.end == min(chain.end, region.end)
}

proof fn one_more_chain(
  before: [Span],
  parts: [Span],
  chains: [Span],
  at: Int,
  regions: [Extent],
  coverage: Coverage,
) {
  require 0 <= at < chains.size, are_apart(chains, 0), 0 <= chains[at].start < chains[at].end
  require are_parts_of(before, chains[..at], coverage)
  require coverage.are_regions_meeting(regions, chains[at].start, chains[at].end)
  require parts.size == before.size + regions.size, parts[..before.size] == before
  require every index, region in regions { is_part(parts[before.size + index], chains[at], region) }

  claim are_parts_of(parts, chains[..at + 1], coverage)
}

// Spans that don't touch can't share out a stretch between them.
proof fn one_holds_it(spans: [Span], span: Span) {
  require are_apart(spans, 0), span.start < span.end
  require every position in span.start..span.end { is_marked(spans, span.label, position) }

  claim is_inside_one(span, spans)

  prove every one in spans {
    one.start >= one.end or not is_marked(spans, one.label, one.end)
  }
}

// Parts that are near come from one chain, which has all that lies between them.
proof fn parts_are_settled(
  parts: [Span],
  chains: [Span],
  coverage: Coverage,
  annotator: Annotator,
  distance: Int,
  length: Int,
) {
  require is_faithful(coverage, length, annotator), are_apart(chains, distance)
  require are_parts_of(parts, chains, coverage), parts.sorted(comes_before)

  claim are_settled(parts, annotator, distance)
  claim every one in parts { one.end <= length }

  prove every one in parts { coverage.has(one.end - 1) }
}

// Nothing is filled in, so each joined span is inside a given one, as well as the other way round.
proof fn settled_spans_stay(
  joined: [Span],
  coverage: Coverage,
  annotator: Annotator,
  distance: Int,
  length: Int,
) {
  require is_valid_work(length, annotator), is_faithful(coverage, length, annotator)
  require are_settled(annotator.spans, annotator, distance), are_all_inside(annotator.spans, joined)
  require joined.sorted(comes_before), are_apart(joined, 0)
  require every one in joined {
    is_all_reviewed(one, coverage) and adds_only_between(one, annotator, distance)
  }

  claim joined == annotator.spans

  prove every one in joined { is_inside_one(one, annotator.spans) } by {
    one_holds_it(annotator.spans, one)
  }

  prove every one in annotator.spans { joined.has(one) }

  same_members_sorted(joined, annotator.spans, comes_before)
}
