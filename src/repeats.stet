// Keeps left-over pieces from being combined again, when the span that bridges them has been.

import ./combining { Combined }
import ./groups { Group, span_of }
import ./pieces { is_bridge, is_piece }
import ./studies { Annotator }

// The rules, in the terms of the caller's input.

// Whether one of a span's supporters bridges all of another's.
pub spec fn is_repeat_of(spare: Combined, whole: Combined, annotators: [Annotator]) -> Bool {
  opaque

  any bridge in whole.supporters {
    every piece in spare.supporters {
      annotators.get(piece.annotator) is some(owner)
        and is_bridge(span_of(annotators, bridge), span_of(annotators, piece), owner)
    }
  }
}

// Groups of pieces can bridge each other, even in a ring, and they can't all give way. So a group
// of pieces is only sure to displace smaller ones, as it is if it has a piece from each of their
// people.
pub spec fn has_no_repeats(combined: [Combined], annotators: [Annotator], groups: [Group]) -> Bool {
  every whole in combined {
    every spare in combined {
      if is_repeat_of(spare, whole, annotators) {
        is_made_of_pieces(whole, annotators) and size_of(whole, groups) <= size_of(spare, groups)
      }
    }
  }
}

spec fn is_made_of_pieces(one: Combined, annotators: [Annotator]) -> Bool {
  opaque

  every member in one.supporters {
    annotators.get(member.annotator) is some(owner) and is_piece(span_of(annotators, member), owner)
  }
}

spec fn size_of(one: Combined, groups: [Group]) -> Int { groups.get(one.group)?.members.size else 0 }
