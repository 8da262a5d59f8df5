// Why joining adds only what lay between near spans.

part of joining

// The span that gave a chain its end is near the next one too.
proof fn fills_between(chain: Span, next: Span, annotator: Annotator, distance: Int) {
  require are_near(chain, next, annotator, distance), chain.start <= next.start < next.end
  require chain.start < chain.end, adds_only_between(chain, annotator, distance)
  require annotator.spans.has(next), every span in annotator.spans { span.start < span.end }
  require any span in annotator.spans { span.label == chain.label and span.end == chain.end }

  claim every position in chain.start..max(chain.end, next.end) {
    is_filled(annotator, chain.label, position, distance)
  }
}
