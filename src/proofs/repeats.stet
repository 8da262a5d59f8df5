// Why it's enough to look at the tips that a bridge holds.

part of repeats

spec fn are_from(proposals: [Combined], text: CheckedText, annotators: [Annotator]) -> Bool {
  text.is_of(annotators) and are_well_formed(text.sheets) and every one in proposals {
    one.supporters.size > 0 and Group { members: one.supporters }.is_from(annotators)
  }
}

spec fn are_tips_of(tips: [Tip], proposals: [Combined], annotators: [Annotator]) -> Bool {
  (every at, tip in tips {
    tip.proposal < proposals.size
      and every earlier in 0..at { tips[earlier].position <= tip.position }
  }) and every at, one in proposals { has_tips(tips, at, one, annotators) }
}

spec fn has_tips(tips: [Tip], at: Int, one: Combined, annotators: [Annotator]) -> Bool {
  first = one.supporters.first() else return false
  span = span_of(annotators, first)
  not is_made_of_pieces(one, annotators)
    or ((any tip in tips { tip.proposal == at and tip.position == span.start })
      and any tip in tips { tip.proposal == at and tip.position == span.end - 1 })
}
