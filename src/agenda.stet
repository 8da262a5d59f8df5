// Puts the disputes of all of a study's texts in one list, worst first.

import ./disputes { Dispute }

// The text is an index into the study's texts. The dispute's own indexes are into that text's
// groups and annotators.
pub data StudyDispute { text: Size, dispute: Dispute }

// Takes each text's disputes. The sort is stable, so ties stay in the order of the texts, and then
// in their own.
pub fn merge(lists: [List<Dispute>]) -> List<StudyDispute> {
  var all = List<StudyDispute>()
  for text, disputes in lists {
    for dispute in disputes { all.push(StudyDispute { text, dispute }) }
  }

  all.sort_by(one => {
    -(i128(one.dispute.cost.boundary) + one.dispute.cost.label + one.dispute.cost.existence)
  })

  all
}
