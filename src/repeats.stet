// Finds the left-over pieces that would be combined again, when the span that bridges them has
// been.

part proofs/repeats

import ./annotations { Annotator }
import ./groups { Group, Member, mark_of, span_of }
import ./markings { Mark, are_well_formed }
import ./pieces { bridges, has_neighbor, is_bridge, is_piece }
import ./proposals { Combined }
import ./texts { CheckedText }

// Whether a proposal stays. A repeat has the index of a proposal that it repeats.
pub type Fate = undecided | kept | repeat_of(Size)

// What the groups with enough support propose, and the fate of each.
pub data Draft { proposals: List<Combined>, fates: List<Fate> }

// Whether each proposal is kept, or else repeats one that is.
pub spec fn Draft.is_consistent(self) -> Bool {
  @fates.size == @proposals.size and every fate in @fates {
    fate is :kept or (fate is :repeat_of(whole) and whole < @fates.size and @fates[whole] is :kept)
  }
}

// Goes through the proposals in turn, and keeps each unless it repeats one that has been kept.
pub fn find_repeats(
  annotators: ProofOnly<[Annotator]>,
  text: CheckedText,
  groups: [Group],
  take proposals: List<Combined>,
) -> Draft {
  proved require are_from(proposals, text, annotators)
  proved require every one in proposals { one.group < groups.size }

  claim result.proposals == old proposals and result.has_right_repeats(annotators, groups)

  ranks = proposals.map(one => rank_of(annotators, text, groups, one))
  order = highest_first(ranks)
  tips = tips_of(annotators, text, proposals, ranks)
  var fates = List.filled(proposals.size, Fate.undecided)
  for turn, at in order {
    invariant every spare, one in proposals {
      if fates[spare] is :repeat_of(whole) {
        whole < proposals.size
          and fates[whole] is :kept
          and is_repeat_of(one, proposals[whole], annotators)
      }
    }

    invariant every done in 0..turn { fates[order[done]] is not :undecided }
    invariant every whole, rank in ranks {
      fates[whole] is not :kept or every later in turn..order.size { ranks[order[later]] <= rank }
    }

    invariant every spare, one in proposals {
      every whole, other in proposals {
        if fates[whole] is :kept and is_repeat_of(one, other, annotators) {
          fates[spare] is :repeat_of(_) or (fates[spare] is :kept and ranks[whole] <= ranks[spare])
        }
      }
    }

    if fates[at] is not :undecided { continue }
    fates[at] = :kept
    flag_repeats(annotators, text, proposals, tips, at, edit fates)
  }

  Draft { proposals, fates }
}

// A proposal that isn't made of pieces can't be a repeat, so it goes before all that are.
const top_rank = Int.max_value()

fn rank_of(
  annotators: ProofOnly<[Annotator]>,
  text: CheckedText,
  groups: [Group],
  one: Combined,
) -> Int {
  proved require are_from([one], text, annotators), one.group < groups.size

  claim result == if is_made_of_pieces(one, annotators) { size_of(one, groups) } else { top_rank }

  prove every member in one.supporters {
    pieces.is_piece_in(text.sheets, mark_of(text.sheets, member))
      == is_piece(span_of(annotators, member), annotators[member.annotator])
  } by {
    pieces.pieces_alike(text, annotators, member)
  }

  is_all_pieces = one.supporters.all(member => has_neighbor(text.sheets, mark_for(text, member)))
  if is_all_pieces { groups[one.group].members.size } else { top_rank }
}

// Equal ranks stay in the order of their groups.
fn highest_first(ranks: [Int]) -> List<Size> {
  claim every at in result { at < ranks.size }
  claim every at in 0..ranks.size { result.has(at) }
  claim every turn, at in result {
    every later in turn..result.size { ranks[result[later]] <= ranks[at] }
  }

  var order: List<Size> = List.filled_by(ranks.size, at => at)
  order.sort_by(at => -i128(ranks[at]))
  order
}

// The first or last position of a proposal's first supporter. A bridge has to hold one of the two.
data Tip { position: Int, proposal: Size }

// The tips of the proposals that are made of pieces, in order.
fn tips_of(
  annotators: ProofOnly<[Annotator]>,
  text: CheckedText,
  proposals: [Combined],
  ranks: [Int],
) -> List<Tip> {
  proved require are_from(proposals, text, annotators), ranks.size == proposals.size
  proved require every at, one in proposals {
    ranks[at] < top_rank or not is_made_of_pieces(one, annotators)
  }

  claim are_tips_of(result, proposals, annotators)

  var tips = List<Tip>()
  for proposal, one in proposals {
    invariant every tip in tips { tip.proposal < proposal }

    if ranks[proposal] == top_rank { continue }
    extent = mark_for(text, one.supporters[0]).extent
    tips.push(Tip { position: extent.start, proposal })
    tips.push(Tip { position: extent.end - 1, proposal })
  }

  tips.sort_by(tip => tip.position)
  tips
}

// Flags as a repeat each undecided proposal whose supporters are all bridged by one of whole's. So
// one that has been kept stays, even if a later one bridges it.
fn flag_repeats(
  annotators: ProofOnly<[Annotator]>,
  text: CheckedText,
  proposals: [Combined],
  tips: [Tip],
  whole: Size,
  edit fates: List<Fate>,
) {
  proved require are_from(proposals, text, annotators), whole < proposals.size
  proved require are_tips_of(tips, proposals, annotators), fates.size == proposals.size

  claim fates.size == proposals.size and every at, spare in proposals {
    is_flagged(fates[at], (old fates)[at], whole, is_repeat_of(spare, proposals[whole], annotators))
  }

  for bridge in proposals[whole].supporters {
    flag_bridged(annotators, text, proposals, tips, bridge, whole, edit fates)
  }
}

spec fn is_flagged(fate: Fate, before: Fate, whole: Size, is_repeat: Bool) -> Bool {
  if before is :undecided and is_repeat { fate == :repeat_of(whole) } else { fate == before }
}

fn flag_bridged(
  annotators: ProofOnly<[Annotator]>,
  text: CheckedText,
  proposals: [Combined],
  tips: [Tip],
  bridge: Member,
  whole: Size,
  edit fates: List<Fate>,
) {
  proved require are_from(proposals, text, annotators),
    Group { members: [bridge] }.is_from(annotators)
  proved require are_tips_of(tips, proposals, annotators), fates.size == proposals.size

  claim fates.size == proposals.size and every at, spare in proposals {
    is_flagged(fates[at], (old fates)[at], whole, bridges_all(bridge, spare, annotators))
  }

  mark = mark_for(text, bridge)
  first = tips.partition_point(tip => tip.position < mark.extent.start)
  past = tips.partition_point(tip => tip.position < mark.extent.end)
  for next in first..past {
    invariant fates.size == proposals.size and every at, spare in proposals {
      is_flagged(
        fates[at],
        (old fates)[at],
        whole,
        bridges_all(bridge, spare, annotators)
          and any done in first..next { tips[done].proposal == at },
      )
    }

    at = tips[next].proposal
    supporters = proposals[at].supporters
    prove every piece in supporters {
      pieces.is_bridged_by_mark(text.sheets, mark_of(text.sheets, piece), mark) == is_bridge(
        span_of(annotators, bridge),
        span_of(annotators, piece),
        annotators[piece.annotator],
      )
    } by {
      pieces.bridges_alike(text, annotators, bridge, piece)
    }

    if fates[at] is :undecided
        and supporters.all(piece => bridges(text.sheets, mark, mark_for(text, piece))) {
      fates[at] = :repeat_of(whole)
    }
  }

  prove every at, spare in proposals {
    if bridges_all(bridge, spare, annotators) {
      any done in first..past { tips[done].proposal == at }
    }
  }
}

fn mark_for(text: CheckedText, member: Member) -> Mark {
  proved require member.annotator < text.sheets.size,
    member.index < text.sheets[member.annotator].marks.size

  text.sheets[member.annotator].marks[member.index]
}

// The rules, in the terms of the caller's input.

// Whether one of a span's supporters bridges all of another's.
pub spec fn is_repeat_of(spare: Combined, whole: Combined, annotators: [Annotator]) -> Bool {
  opaque

  claim if result { is_made_of_pieces(spare, annotators) }

  any bridge in whole.supporters { bridges_all(bridge, spare, annotators) }
}

spec fn bridges_all(bridge: Member, spare: Combined, annotators: [Annotator]) -> Bool {
  opaque

  claim if result { is_made_of_pieces(spare, annotators) }

  every piece in spare.supporters {
    annotators.get(piece.annotator) is some(owner)
      and is_bridge(span_of(annotators, bridge), span_of(annotators, piece), owner)
  }
}

// Whether just the repeats are down as such. Groups of pieces can bridge each other, even in a
// ring, and they can't all give way. So a group of pieces is only sure to displace smaller ones, as
// it is if it has a piece from each of their people.
pub spec fn Draft.has_right_repeats(self, annotators: [Annotator], groups: [Group]) -> Bool {
  @is_consistent() and every at, spare in @proposals {
    if @fates[at] is :repeat_of(whole) {
      is_repeat_of(spare, @proposals[whole], annotators)
    } else {
      every other, whole in @proposals {
        if @fates[other] is :kept and is_repeat_of(spare, whole, annotators) {
          is_made_of_pieces(whole, annotators) and size_of(whole, groups) <= size_of(spare, groups)
        }
      }
    }
  }
}

spec fn is_made_of_pieces(one: Combined, annotators: [Annotator]) -> Bool {
  opaque

  every member in one.supporters {
    annotators.get(member.annotator) is some(owner) and is_piece(span_of(annotators, member), owner)
  }
}

spec fn size_of(one: Combined, groups: [Group]) -> Int {
  groups.get(one.group)?.members.size else 0
}
