// Compares the combined spans with a slow model, which is given the package's groups and walks each
// edge outward one position at a time.

import agreement { Combined, Member, Options, Span, Support }
import random
import ../src/samples { crowded_length, either_crowd, has_marked, has_seen, patchy_crowd }
import ./cost_model { Model, count_seen, run_beyond }

// Walks outward from the innermost edge, where step is 1 for ends and -1 for starts, for as long as
// those who have gone that far aren't outnumbered by those who are known to have stopped.
fn Model.edge(self, supporters: [Member], step: Int) -> Int {
  // The first position outside each one's span.
  outside =
    supporters.map(one => if step > 0 { @span_of(one).end } else { @span_of(one).start - 1 })
  var position = outside.min_by(at => at * step) else panic("a span has a supporter")
  var stopped = Set<Size>()
  loop {
    for at, member in supporters {
      work = @annotators[member.annotator]
      is_marked = has_marked(work, @span_of(member).label, position)
      has_stopped =
        position == outside[at] or (position * step > outside[at] * step and not is_marked)
      if has_stopped and has_seen(work, position) { stopped.add(at) }
    }

    if outside.count(at => at * step > position * step) < max(stopped.size, 1) {
      return if step > 0 { position } else { position + 1 }
    }

    position += step
  }
}

fn Model.combined(self, number: Size, group: [Member]) -> Combined? {
  var label: Text = "", supporters = List<Member>()
  for choice in ["x", "y", "z"] {
    backers = group.filter(member => @span_of(member).label == choice)
    if backers.size > supporters.size {
      label = choice
      supporters = backers
    }
  }

  @voted(number, group, Span { start: @edge(supporters, -1), end: @edge(supporters, 1), label })
}

// A span with its group's votes, if those are enough.
fn Model.voted(self, number: Size, group: [Member], span: Span) -> Combined? {
  var supporters = group.filter(member => @span_of(member).label == span.label)
  seen = @annotators.map(annotator => count_seen(annotator, span))
  most = supporters.map(member => seen[member.annotator]).max() else panic("a span has a supporter")
  supporters.retain(member => 2 * seen[member.annotator] > most)
  reviewers = seen.count(count => 2 * count > most)
  needed = match @options.support {
    :majority => reviewers / 2 + 1
    :everyone => reviewers
    :at_least(count) => count
  }

  if supporters.size < needed { return none }
  Combined { span, group: number, supporters, reviewers }
}

fn Model.is_piece(self, member: Member) -> Bool {
  (owner, span) = (@annotators[member.annotator], @span_of(member))
  run_beyond(owner, span, false) + run_beyond(owner, span, true) > 0
}

fn Model.supported(self, groups: [List<Member>]) -> List<Combined> {
  var supported = List<Combined>()
  for number, group in groups {
    if @combined(number, group) is some(one) { supported.push(one) }
  }

  supported
}

fn Model.repeats(self, spare: Combined, whole: Combined) -> Bool {
  whole.supporters.any(bridge => spare.supporters.all(piece => @bridges(@span_of(bridge), piece)))
}

// Takes the groups in turn, those made of pieces last and the largest of them first, and skips any
// that's bridged by a supporter of one that it has taken. Then it puts back what those would lose.
fn Model.all_combined(self, groups: [List<Member>]) -> List<Combined> {
  supported = @supported(groups)
  var taken = List<Combined>()
  for one in supported.sorted_by(
    one => (one.supporters.all(member => @is_piece(member)), -groups[one.group].size)
  ) {
    if not taken.any(whole => @repeats(one, whole)) { taken.push(one) }
  }

  var combined = copy taken
  for spare in supported {
    if covers(taken, spare.span) { continue }
    at = taken.find_where(whole => @repeats(spare, whole)) else panic("it was skipped")
    Combined { span, group, .. } = combined[at]
    both = Span {
      ..span,
      start: min(span.start, spare.span.start),
      end: max(span.end, spare.span.end),
    }

    if covers([combined[at], spare], both) and @voted(group, groups[group], both) is some(longer) {
      combined[at] = longer
    } else {
      combined.push(spare)
    }
  }

  combined.sorted_by(one => one.group)
}

fn covers(combined: [Combined], span: Span) -> Bool {
  for position in span.start..span.end {
    if not has_position(combined, span.label, position) { return false }
  }

  true
}

fn has_position(combined: [Combined], label: Str, position: Int) -> Bool {
  combined.any(one => one.span.label == label and one.span.start <= position < one.span.end)
}

test "the combined spans are the model's, with none left out" (seed: u32) {
  var rng = random.new(seed)
  support = [Support.majority, :everyone, :at_least(rng.below(4))][rng.below(3)]
  model = Model {
    annotators: either_crowd(edit rng, rng.between(1, 7), 3),
    options: Options { support },
  }

  alignment = agreement.align(crowded_length, model.annotators, model.options)
  expect alignment.combined == model.all_combined(alignment.groups.map(group => group.members))
}

test "a position is combined just if some group with the support would combine it" (seed: u32) {
  var rng = random.new(seed)
  for support in [Support.majority, :everyone, :at_least(1), :at_least(2)] {
    model = Model {
      annotators: patchy_crowd(edit rng, rng.between(2, 5), 6),
      options: Options { support, effort: 0 },
    }

    alignment = agreement.align(crowded_length, model.annotators, model.options)
    supported = model.supported(alignment.groups.map(group => group.members))
    for label in ["x", "y"] {
      for position in 0..crowded_length {
        expect has_position(alignment.combined, label, position)
          == has_position(supported, label, position)
      }
    }
  }
}
