// Puts the disputes of all of a study's texts in one list, worst first.

import ./disputes { Dispute }

// The text is an index into the study's texts. The dispute's own indexes are into that text's
// groups and annotators.
pub data StudyDispute { text: Size, dispute: Dispute }

// Takes each text's disputes. The sort is stable, so ties stay in the order of the texts, and then
// in their own.
pub fn merge(lists: [List<Dispute>]) -> List<StudyDispute> {
  proved require every disputes in lists { disputes.all_distinct(one => one.group) }

  claim has_each_once(result, lists) and is_worst_first(result)

  var all = List<StudyDispute>()
  for text, disputes in lists {
    for at, dispute in disputes {
      invariant has_each_once(all, lists[..text] + [disputes[..at]])

      all.push(StudyDispute { text, dispute })
    }
  }

  all.sort_by(one => {
    -(i128(one.dispute.cost.boundary) + one.dispute.cost.label + one.dispute.cost.existence)
  })

  all
}

// Whether a list has each text's disputes, once each, and nothing else.
pub spec fn has_each_once(all: [StudyDispute], lists: [List<Dispute>]) -> Bool {
  (every text, disputes in lists {
    every dispute in disputes { all.has(StudyDispute { text, dispute }) }
  })
    and (every one in all { one.text < lists.size and lists[one.text].has(one.dispute) })
    and all.all_distinct(one => (one.text, one.dispute.group))
}

pub spec fn is_worst_first(all: [StudyDispute]) -> Bool {
  every at, one in all {
    every earlier in 0..at {
      all[earlier].dispute.cost.exact_total() >= one.dispute.cost.exact_total()
    }
  }
}
