// Runs one trial of chance, in which the marks are shifted and then grouped afresh.

import ./chance
import ./costs { Weights }
import ./groups { Group }
import ./markings { Sheet, are_well_formed, have_labels }
import ./measures { Disagreement }
import ./problems { Problem }
import ./search
import ./texts { CheckedText }

// Shifts everyone's marks once, and measures how they disagree then.
pub fn run_trial(
  text: CheckedText,
  weights: Weights,
  effort: Size,
  random_below: fn(Int) -> Int,
) -> Disagreement fails Problem {
  proved require are_well_formed(text.sheets)

  claim if succeeds { result.is_in_range() } else { fails :bad_random_number(_, _) }

  trial = shift_and_group(text, weights, effort, random_below)
  measures.measure(trial.sheets, weights, trial.groups, trial.is_lowest)
}

// The shifted marks, and how they were grouped.
pub data Trial { sheets: List<Sheet>, groups: List<Group>, is_lowest: Bool }

pub fn shift_and_group(
  text: CheckedText,
  weights: Weights,
  effort: Size,
  random_below: fn(Int) -> Int,
) -> Trial fails Problem {
  proved require are_well_formed(text.sheets)

  claim succeeds or fails :bad_random_number(_, _)
  claim if succeeds {
    are_well_formed(result.sheets)
      and result.sheets.size == text.sheets.size
      and every group in result.groups { groups.is_allowed(group, result.sheets, weights) }
  }

  claim if succeeds and have_labels(text.sheets, text.labels.size) {
    have_labels(result.sheets, text.labels.size)
  }

  sheets = chance.shifted(text.sheets, random_below)
  plan = search.find_plan(sheets, weights, effort)
  found = groups.groups_for(plan, proof_only(sheets), proof_only(weights))
  Trial { sheets, groups: found, is_lowest: plan.is_lowest }
}
