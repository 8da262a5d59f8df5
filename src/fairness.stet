// Says, in the terms of the caller's input, that what people reviewed counts, and nothing else
// does.

part proofs/fairness

import ./annotations { Annotator, has_left_out, has_reviewed, reviewed_count }
import ./charges {
  absence_charge, apart_charge, are_comparable, boundary_charge, boundary_charges, existence_charge,
  bridger_charge, group_charge, label_charge, label_charges, leftover_charges, miss_charge,
  only_left_out_counts, pair_offset, seen_by, stake_of, unanswered, unmatched_charge, view,
}
import ./costs { Cost, Weights }
import ./disputes { Dispute, are_disputes_of, is_disputed }
import ./groups { Group, Member, has_one_span_each, mark_of, marks_in, span_of }
import ./markings { Mark, Sheet, are_well_formed, is_kept_in }
import ./measures { Disagreement, is_measure_of }
import ./pieces { bridges_alike, is_bridge, is_bridged_by, is_bridged_by_mark }
import ./stretches { counted, holds, is_within, region_is_whole }
import ./texts { CheckedText, leaves_out_alike }

// Whether everyone goes along with each span of a group, or has it as a piece that they've covered.
// What anybody did or didn't mark elsewhere makes no difference.
pub spec fn is_uncontested(group: Group, annotators: [Annotator]) -> Bool {
  every member in group.members {
    every annotator in 0..annotators.size {
      has_matched(annotator, member, group, annotators)
        or (has_covered(annotator, member, annotators) and every peer in group.members {
          peer.annotator != annotator or has_covered(member.annotator, peer, annotators)
        })
    }
  }
}

// Whether someone has each position that they reviewed of a span in their own span of the group,
// and under the same label.
spec fn has_matched(annotator: Int, member: Member, group: Group, annotators: [Annotator]) -> Bool {
  span = span_of(annotators, member)
  annotators.get(annotator) is some(work) and every position in span.start..span.end {
    not has_reviewed(work, position) or any peer in group.members {
      peer.annotator == annotator
        and span_of(annotators, peer).start <= position < span_of(annotators, peer).end
        and span_of(annotators, peer).label == span.label
    }
  }
}

// Whether someone bridged a piece, and gave its label to all that they read of it.
spec fn has_covered(annotator: Int, piece: Member, annotators: [Annotator]) -> Bool {
  span = span_of(annotators, piece)
  has_bridged(annotator, piece, annotators)
    and annotators.get(annotator) is some(work)
    and every position in span.start..span.end { not has_left_out(work, span.label, position) }
}

spec fn has_bridged(annotator: Int, piece: Member, annotators: [Annotator]) -> Bool {
  annotators.get(annotator) is some(work)
    and annotators.get(piece.annotator) is some(owner)
    and any span in work.spans { is_bridge(span, span_of(annotators, piece), owner) }
}

// Whether someone has no span in a group, though they reviewed some of one that's there, and didn't
// bridge it.
pub spec fn has_missed(annotator: Int, group: Group, annotators: [Annotator]) -> Bool {
  not group.has_annotator(annotator)
    and annotators.get(annotator) is some(work)
    and any member in group.members {
      reviewed_count(work, span_of(annotators, member)) > 0
        and not has_bridged(annotator, member, annotators)
    }
}

// Whether a group is disputed if someone missed it, and never if it's uncontested, and each dispute
// names just those who missed it.
pub spec fn are_fair(disputes: [Dispute], groups: [Group], annotators: [Annotator]) -> Bool {
  (every number, group in groups {
    if is_disputed(number, disputes) {
      not is_uncontested(group, annotators)
    } else {
      every annotator in 0..annotators.size { not has_missed(annotator, group, annotators) }
    }
  })
    and every one in disputes {
      one.group < groups.size and every annotator: Size {
        one.missed_by.has(annotator) == has_missed(annotator, groups[one.group], annotators)
      }
    }
}

// Whether a group goes without a dispute only if nobody left out any position of its spans.
pub spec fn hide_nothing(disputes: [Dispute], groups: [Group], annotators: [Annotator]) -> Bool {
  every number, group in groups {
    is_disputed(number, disputes) or is_borne_out(group, annotators)
  }
}

spec fn is_borne_out(group: Group, annotators: [Annotator]) -> Bool {
  every member in group.members {
    span = span_of(annotators, member)
    every work in annotators {
      every position in span.start..span.end { not has_left_out(work, span.label, position) }
    }
  }
}
