// The private steps of the calls in agreement.stet.

part of agreement

// Returns the groups, and whether they're known to be the cheapest.
fn find_groups(
  annotators: [Annotator],
  text: CheckedText,
  weights: Weights,
  effort: Size,
) -> (List<Group>, Bool) {
  proved require text.is_of(annotators), markings.are_well_formed(text.sheets)

  claim is_partition(result.0, annotators)
  claim every group in result.0 { groups.is_allowed(group, text.sheets, weights) }
  claim if copies.are_identical(annotators) {
    every group in result.0 { fairness.is_uncontested(group, annotators) }
  }

  if copies.plan_for(annotators) is some(plan) {
    proof copies.plan_is_fair(plan, text, annotators, weights)
    found = groups.groups_for(plan, proof_only(text.sheets), proof_only(weights))
    proof copies.nothing_is_contested(found, plan, annotators)
    return (found, plan.is_lowest)
  }

  plan = search.find_plan(text.sheets, weights, effort)
  (groups.groups_for(plan, proof_only(text.sheets), proof_only(weights)), plan.is_lowest)
}

fn Options.weights(self, text: CheckedText) -> Weights fails Problem {
  proved require text.labels.is_sorted()

  claim if succeeds {
    result.boundary == @boundary_weight
      and result.label == @label_weight
      and costs.are_numbered(result.pairs, text.labels, @label_pairs)
  }

  pairs = costs.number_pairs(text.labels, @label_pairs)
  Weights { boundary: @boundary_weight, label: @label_weight, pairs }
}

// Does what compare does, and adds the text to a study's sums. A ledger takes the place of
// measuring each trial, so that compare doesn't pay for the rows, and a study doesn't pay twice for
// the whole.
fn compare_text(
  text: AnnotatedText,
  random_below: fn(Int) -> Int,
  options: Options,
  edit sums: Tables,
  edit confused: Confusions,
) -> Report fails Problem {
  proved require annotations.is_valid(text.length, text.annotators)
  proved require costs.are_consistent(options.label_pairs)

  claim succeeds or fails :bad_random_number(_, _)
  claim if succeeds {
    align(text.length, text.annotators, options) returns aligned and result.alignment == aligned
  }

  claim if succeeds { result.alignment.disputes.all_distinct(one => one.group) }
  claim if succeeds { shift_and_group.calls.size == options.trials }
  claim if succeeds {
    is_scored(result.score, result.alignment.disagreement, result.by_chance)
  }

  claim if succeeds {
    adds_report(old sums, sums, result)
      and confused.cost() == (old confused).cost() + result.alignment.disagreement.cost.label
  }

  alignment = align(text.length, text.annotators, options)
  checked = CheckedText.new(text.length, text.annotators)
  weights = options.weights(checked)
  var real = Ledger.new(checked), shifted = Ledger.new(checked)
  real.add(checked.sheets, weights, alignment.groups, alignment.disagreement.is_lowest)
  for done in 0..options.trials {
    invariant shifted.is_for(checked) and shift_and_group.calls.size == done

    trial = shift_and_group(checked, weights, options.effort, random_below)
    shifted.add(trial.sheets, weights, trial.groups, trial.is_lowest)
  }

  sums.add(text.annotators, checked, real, shifted)
  confused.add(checked, weights, alignment.groups)
  by_chance = shifted.whole
  Report { score: measures.score(alignment.disagreement, by_chance), alignment, by_chance }
}
