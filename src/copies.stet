// Groups identical annotations without a search, so that their agreement doesn't depend on it.

part proofs/copies

import ./annotations { Annotator, Span }
import ./charges { boundary_charge, can_share, label_charge, seen_by }
import ./costs { Weights }
import ./fairness { is_uncontested }
import ./groups { Group, Member, are_planned, span_of }
import ./markings { Mark, Sheet, are_well_formed, is_kept_in }
import ./search { Plan }
import ./stretches { region_is_whole }
import ./texts { CheckedText }

// Whether everyone has the same spans, in any order. What else they reviewed may differ.
pub spec fn are_identical(annotators: [Annotator]) -> Bool {
  every annotator in annotators { is_permutation(annotator.spans, annotators[0].spans) }
}

// A plan that puts each span with its copies, if everyone has the same spans.
pub fn plan_for(annotators: [Annotator]) -> Plan? {
  claim never panics
  claim if are_identical(annotators) { result is not none }
  claim if result is some(plan) { joins_copies(plan, annotators) }

  first = annotators.first() else return Plan { group_of: [], group_count: 0, is_lowest: true }
  if annotators.any(other => other.spans.size != first.spans.size) { return none }
  order = order_of(first.spans)
  spec common = in_order(first.spans, order)
  var group_of = List<List<Size>>()
  for at, annotator in annotators {
    invariant group_of.size == at
    invariant every earlier, ranks in group_of {
      are_ranks(ranks, annotators[earlier].spans, common)
    }

    group_of.push(try ranks_among(annotator.spans, first.spans, order))
  }

  Plan { group_of, group_count: order.size, is_lowest: true }
}

// Where each span comes in the order of some others, if they're the same spans.
fn ranks_among(spans: [Span], others: [Span], other_order: [Size]) -> List<Size>? {
  proved require spans.size == others.size, is_order_of(other_order, others)

  claim if is_permutation(spans, others) { result is not none }
  claim if result is some(ranks) { are_ranks(ranks, spans, in_order(others, other_order)) }

  order = order_of(spans)
  proof one_order(spans, order, others, other_order)
  for rank, index in order {
    invariant every done in 0..rank {
      span_at(spans, order[done]) == span_at(others, other_order[done])
    }

    prove in_order(spans, order)[rank] == span_at(spans, index)
    if spans[index] != others[other_order[rank]] { return none }
  }

  inverse(order)
}

// The spans' indexes, in the order of the spans.
fn order_of(spans: [Span]) -> List<Size> {
  claim is_order_of(result, spans)

  var order: List<Size> = List.filled_by(spans.size, index => index)
  prove order == range_list(0, spans.size)
  order.sort_by(index => (spans[index].start, spans[index].end, spans[index].label[..]))
  order
}

fn inverse(order: [Size]) -> List<Size> {
  proved require is_permutation(order, range_list(0, order.size))

  claim result.size == order.size and result.all_distinct(rank => rank)
  claim every index, rank in result { rank < order.size and order[rank] == index }
  claim every rank, index in order { index < order.size and result[index] == rank }

  var ranks = List<Size>.filled(order.size, 0)
  for rank, index in order {
    invariant ranks.size == order.size and every done in 0..rank { ranks[order[done]] == done }

    ranks[index] = rank
  }

  ranks
}

spec fn is_order_of(order: [Size], spans: [Span]) -> Bool {
  is_permutation(order, range_list(0, spans.size)) and every at in 1..order.size {
    not comes_before(span_at(spans, order[at]), span_at(spans, order[at - 1]))
  }
}

spec fn span_at(spans: [Span], index: Int) -> Span {
  spans.get(index) else Span { start: 0, end: 0, label: "" }
}

spec fn in_order(spans: [Span], order: [Size]) -> [Span] {
  order.map(index => span_at(spans, index))
}

pub spec fn comes_before(a: Span, b: Span) -> Bool {
  a.start < b.start
    or (a.start == b.start and (a.end < b.end or (a.end == b.end and a.label < b.label)))
}

// Whether each of the common spans is the rank of just one span, which equals it.
spec fn are_ranks(ranks: [Size], spans: [Span], common: [Span]) -> Bool {
  ranks.size == spans.size
    and ranks.all_distinct(rank => rank)
    and (every index, rank in ranks { common.get(rank) == spans[index] })
    and every rank in 0..common.size {
      any own in ranks { own == rank }
    }
}

// Whether each of a plan's groups has one span of everyone's, and they're all equal.
pub spec fn joins_copies(plan: Plan, annotators: [Annotator]) -> Bool {
  plan.group_of.size == annotators.size
    and (annotators.size > 0 or plan.group_count == 0)
    and (every annotator, numbers in plan.group_of {
      numbers.size == annotators[annotator].spans.size
        and numbers.all_distinct(number => number)
        and (every number in numbers { number < plan.group_count })
        and every number in 0..plan.group_count {
          any own in numbers { own == number }
        }
    })
    and every a, numbers in plan.group_of {
      every i, number in numbers {
        every b, others in plan.group_of {
          every j, other in others {
            number != other or annotators[a].spans[i] == annotators[b].spans[j]
          }
        }
      }
    }
}
