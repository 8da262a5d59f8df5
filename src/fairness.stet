// Says, in the terms of the caller's input, that what people reviewed counts, and nothing else
// does.

part proofs/fairness

import ./charges {
  absence_charge, apart_charge, are_comparable, boundary_charge, boundary_charges, existence_charge,
  group_charge, label_charge, label_charges, miss_charge, pair_offset, seen_by, unanswered, view,
}
import ./costs { Cost, Weights }
import ./disputes { Dispute, are_disputes_of, is_listed }
import ./groups { Group, Member, has_one_span_each, mark_of, marks_in, span_of }
import ./measures { Disagreement, is_measure_of }
import ./stretches { counted, holds, is_within, region_is_whole }
import ./studies {
  Annotator, Mark, Sheet, Study, are_sound, has_left_out, has_reviewed, is_kept_in,
  leaves_out_alike, reviewed_count,
}

// Whether everyone who reviewed a position that the group covers has it in a span of the group, and
// under one label. What anybody did or didn't mark elsewhere makes no difference.
pub spec fn is_uncontested(group: Group, annotators: [Annotator]) -> Bool {
  every member in group.members {
    span = span_of(annotators, member)
    every annotator, work in annotators {
      every position in span.start..span.end {
        not has_reviewed(work, position) or any peer in group.members {
          peer.annotator == annotator
            and span_of(annotators, peer).start <= position < span_of(annotators, peer).end
            and span_of(annotators, peer).label == span.label
        }
      }
    }
  }
}

// Whether someone has no span in a group, though they reviewed some of one that's there.
pub spec fn has_missed(annotator: Int, group: Group, annotators: [Annotator]) -> Bool {
  not group.has_annotator(annotator)
    and annotators.get(annotator) is some(work)
    and any member in group.members { reviewed_count(work, span_of(annotators, member)) > 0 }
}

// Whether a group is disputed if someone missed it, and never if it's uncontested, and each dispute
// names just those who missed it.
pub spec fn are_fair(disputes: [Dispute], groups: [Group], annotators: [Annotator]) -> Bool {
  (every number, group in groups {
    if is_listed(number, disputes) {
      not is_uncontested(group, annotators)
    } else {
      every annotator in 0..annotators.size { not has_missed(annotator, group, annotators) }
    }
  })
    and every one in disputes {
      one.group < groups.size and every annotator: Size {
        one.missed_by.has(annotator) == has_missed(annotator, groups[one.group], annotators)
      }
    }
}

// Whether a group goes without a dispute only if nobody left out any position of its spans.
pub spec fn hide_nothing(disputes: [Dispute], groups: [Group], annotators: [Annotator]) -> Bool {
  every number, group in groups {
    is_listed(number, disputes) or is_borne_out(group, annotators)
  }
}

spec fn is_borne_out(group: Group, annotators: [Annotator]) -> Bool {
  every member in group.members {
    span = span_of(annotators, member)
    every work in annotators {
      every position in span.start..span.end { not has_left_out(work, span.label, position) }
    }
  }
}
