// Measures how well several annotators agree on the spans that they marked on one text or timeline,
// or on a study of many.
//
// align groups one text's spans, and finds the combined spans and the disputes. compare adds a
// score that's corrected for chance, and compare_study does that for many texts. join_near_spans
// prepares spans for any of them.

pub module

part src/stages, src/proofs/agreement

must only panic explicitly

import ./src/agenda
import ./src/annotations
import ./src/combining
import ./src/confusions { Confusions }
import ./src/copies
import ./src/costs { Weights }
import ./src/disputes
import ./src/fairness
import ./src/groups
import ./src/joining
import ./src/ledgers { Ledger }
import ./src/markings
import ./src/measures { add_up }
import ./src/problems
import ./src/proposals
import ./src/search
import ./src/stretches
import ./src/studies
import ./src/tables { Tables, is_scored }
import ./src/texts { CheckedText }
import ./src/totals
import ./src/trials { run_trial, shift_and_group }

// What the caller passes in, and why it may be refused.
pub type Annotator = annotations.Annotator
pub type Span = annotations.Span
pub type Stretch = stretches.Stretch
pub type Problem = problems.Problem

// The parts of Options.
pub type Weight = costs.Weight
pub type LabelPair = costs.LabelPair
pub type Support = proposals.Support
pub type Trials = Int where it >= 1

// The parts of an Alignment.
pub type Group = groups.Group
pub type Member = groups.Member
pub type Disagreement = measures.Disagreement
pub type Cost = costs.Cost
pub type Combined = proposals.Combined
pub type Dispute = disputes.Dispute
pub type Topic = disputes.Topic

// A study's input and refusal, and the parts of its report.
pub type AnnotatedText = studies.AnnotatedText
pub type StudyProblem = studies.StudyProblem
pub type LabelRow = tables.LabelRow
pub type PersonRow = tables.PersonRow
pub type Confusion = confusions.Confusion
pub type StudyDispute = agenda.StudyDispute

// How far apart two spans may be, and still be joined.
pub type Distance = joining.Distance

// The unit of a Cost: what it costs when one person leaves out one span that they reviewed.
pub const one_miss = costs.one_miss

// A weight is a percentage of what two spans cost if both are left alone, so they're paired only
// if their charges come to less than 100.
pub data Options {
  // The charge for spans that just touch. It goes with the square of how far the edges are off.
  boundary_weight: Weight = 50,
  // The charge for labels that differ.
  label_weight: Weight = 50,
  // Other charges, for particular labels.
  label_pairs: List<LabelPair> = [],
  // What a span needs to be in the combined annotation.
  support: Support = :majority,
  // How many steps to spend on each span in looking for the cheapest grouping, before settling for
  // one that can't be improved by moving one annotator's spans, or by merging two groups.
  effort: Size = 2000,
  // How many times compare shifts the marks to estimate chance.
  trials: Trials = 30,
}

pub data Alignment {
  // In the order that they start in.
  groups: List<Group>,
  disagreement: Disagreement,
  // The proposed annotation, in the order of the groups.
  combined: List<Combined>,
  // One for each group that costs anything, worst first.
  disputes: List<Dispute>,
}

// Groups the annotators' spans on a text or timeline whose positions run from 0 to length.
pub fn align(length: Int, annotators: [Annotator], options: Options = Options {}) -> Alignment
    fails Problem {
  claim never panics except [totals.too_large, "deep recursion"]

  // Valid input is always accepted, and nothing else is.
  claim succeeds
    == (annotations.is_valid(length, annotators) and costs.are_consistent(options.label_pairs))

  // Every span is in a group, and in only one, and the groups hold nothing else.
  claim if succeeds { is_partition(result.groups, annotators) }

  // No group holds two spans from the same annotator.
  claim if succeeds {
    every group in result.groups { groups.has_one_span_each(group) }
  }

  // No group is empty, or holds two spans that cost too much together.
  claim if succeeds {
    CheckedText.new(length, annotators) returns text
      and options.weights(text) returns weights
      and every group in result.groups { groups.is_allowed(group, text.sheets, weights) }
  }

  // The disagreement is just what those groups should be charged, and each that should be charged
  // anything is listed as a dispute, once.
  claim if succeeds {
    CheckedText.new(length, annotators) returns text
      and options.weights(text) returns weights
      and measures.is_measure_of(result.disagreement, text.sheets, weights, result.groups)
      and disputes.are_disputes_of(result.disputes, text.sheets, weights, result.groups)
  }

  // Grouping never makes the disagreement worse than leaving every span alone.
  claim if succeeds { result.disagreement.is_in_range() }

  // Identical annotations have zero disagreement.
  claim if succeeds and copies.are_identical(annotators) {
    result.disagreement.cost == Cost {} and result.disputes.is_empty()
  }

  // A combined span appears only with the required support.
  claim if succeeds {
    every one in result.combined {
      proposals.is_backed(one, annotators, result.groups)
        and proposals.has_support(one, options.support)
    }
  }

  // Each group that has that support is combined, once, unless it's of left-over pieces, and a span
  // that bridges them supports one that is. Only where their text would be lost are those pieces
  // combined again, or used to lengthen that span.
  claim if succeeds {
    combining.is_combination(result.combined, annotators, result.groups, options.support)
      and proposals.is_in_order(result.combined)
  }

  // Each position that such a group would have combined is in a combined span with its label.
  claim if succeeds {
    combining.loses_nothing(result.combined, annotators, result.groups, options.support)
  }

  // A group is disputed if someone who reviewed it left it out, and never over what lies outside
  // somebody's review, or over a piece that they bridged and gave its label to all they read of.
  // Nobody is said to have missed a group that they reviewed none of.
  claim if succeeds {
    fairness.are_fair(result.disputes, result.groups, annotators)
  }

  // Nor does that add to the disagreement.
  claim if succeeds
      and (every group in result.groups { fairness.is_uncontested(group, annotators) }) {
    result.disagreement.cost == Cost {}
  }

  // A group is disputed if someone reviewed any position of a span in it, and didn't give that
  // position the span's label.
  claim if succeeds {
    fairness.hide_nothing(result.disputes, result.groups, annotators)
  }

  // The worst disputes come first.
  claim if succeeds { disputes.is_worst_first(result.disputes) }

  text = CheckedText.new(length, annotators)
  weights = options.weights(text)
  (found, is_lowest) = find_groups(annotators, text, weights, options.effort)
  observed = measures.measure(text.sheets, weights, found, is_lowest)
  combined = combining.combine(annotators, text, found, options.support)
  disputed = disputes.find_disputes(text.sheets, weights, found)
  proof fairness.disputes_are_fair(text, annotators, weights, found, disputed)
  proof fairness.nothing_is_hidden(text, annotators, weights, found, disputed)
  proof fairness.nothing_contested_is_free(text, annotators, weights, found, observed)
  Alignment { groups: found, disagreement: observed, combined, disputes: disputed }
}

pub data Report {
  // 1 is full agreement, 0 is what chance would give, and less is worse than chance. It's none if
  // no span lies where a second person looked, or if the shifted marks always agree too.
  score: F64?,
  alignment: Alignment,
  // The disagreement of the shifted marks, added up over all the trials.
  by_chance: Disagreement,
}

// Aligns the annotators' spans, and scores their agreement against chance. Given a limit,
// random_below has to return a number from 0 to limit - 1, each as likely as the others.
pub fn compare(
  length: Int,
  annotators: [Annotator],
  random_below: fn(Int) -> Int,
  options: Options = Options {},
) -> Report fails Problem {
  claim never panics except [totals.too_large, "deep recursion"]

  // The report has the alignment that align returns, so all of its claims hold here too.
  claim if succeeds {
    align(length, annotators, options) returns aligned and result.alignment == aligned
  }

  // Valid input is refused only over a bad random number.
  claim if annotations.is_valid(length, annotators) and costs.are_consistent(options.label_pairs) {
    succeeds or fails :bad_random_number(_, _)
  }

  // Chance is measured as many times as was asked, and the score sets the two against each other.
  claim if succeeds { run_trial.calls.size == options.trials }
  claim if succeeds { result.by_chance.is_in_range() }
  claim if succeeds {
    measures.is_score_of(result.score, result.alignment.disagreement, result.by_chance)
  }

  // Identical annotations get full marks, if they can be scored at all.
  claim if succeeds and copies.are_identical(annotators) and result.score is some(score) {
    score == 1.0
  }

  alignment = align(length, annotators, options)
  text = CheckedText.new(length, annotators)
  weights = options.weights(text)
  var by_chance = measures.nothing
  for done in 0..options.trials {
    invariant by_chance.is_in_range() and run_trial.calls.size == done

    by_chance = by_chance.plus(run_trial(text, weights, options.effort, random_below))
  }

  Report { score: measures.score(alignment.disagreement, by_chance), alignment, by_chance }
}

pub data StudyReport {
  // As in a Report, but from the totals of all the texts, even those with no score of their own.
  score: F64?,
  disagreement: Disagreement,
  by_chance: Disagreement,
  // One for each text, in the caller's order.
  reports: List<Report>,
  // One for each label that a span has, in the order of their names.
  labels: List<LabelRow>,
  // One for each person who's listed for any text, likewise.
  people: List<PersonRow>,
  // The labels that were given to the same things, commonest first.
  confusions: List<Confusion>,
  // Those of all the texts, worst first.
  disputes: List<StudyDispute>,
}

// Compares the annotators on each text in turn, with one source of random numbers, and scores the
// study as a whole. One name is one person throughout.
pub fn compare_study(
  texts: [AnnotatedText],
  random_below: fn(Int) -> Int,
  options: Options = Options {},
) -> StudyReport fails StudyProblem {
  claim never panics except [totals.too_large, "deep recursion"]

  // A valid study is refused only over a bad random number, and no other is accepted.
  claim if studies.is_valid(texts, options.label_pairs) {
    succeeds or fails :bad_text(_, :bad_random_number(_, _))
  } else {
    fails
  }

  claim if studies.first_invalid(texts) is some(text) {
    fails :bad_text(name, _) and name == text.name
  }

  // Each text has the alignment that it has alone, so all of align's claims hold of it.
  claim if succeeds { result.reports.size == texts.size }
  claim if succeeds {
    every at, report in result.reports {
      align(texts[at].length, texts[at].annotators, options) returns aligned
        and report.alignment == aligned
        and is_scored(report.score, report.alignment.disagreement, report.by_chance)
    }
  }

  // The whole is the sum of the texts, and is scored as they are.
  claim if succeeds {
    is_sum_of(result.disagreement, result.by_chance, result.reports)
      and is_scored(result.score, result.disagreement, result.by_chance)
  }

  // The labels' rows add up to the whole, and the people's to twice it.
  claim if succeeds {
    add_up(result.labels, row => row.disagreement, 1, result.disagreement)
      and add_up(result.labels, row => row.by_chance, 1, result.by_chance)
      and add_up(result.people, row => row.disagreement, 2, result.disagreement)
      and add_up(result.people, row => row.by_chance, 2, result.by_chance)
  }

  // No row's cost exceeds its ceiling, and each is scored as the whole is.
  claim if succeeds {
    (every row in result.labels { is_scored(row.score, row.disagreement, row.by_chance) })
      and every row in result.people { is_scored(row.score, row.disagreement, row.by_chance) }
  }

  // Each miss is one person's own, and each charge for labels is one confusion's.
  claim if succeeds {
    result.people.sum(row => row.missed) == result.disagreement.cost.existence
      and (every row in result.people { 0 <= row.missed <= row.disagreement.cost.existence })
      and result.confusions.sum(one => one.cost) == result.disagreement.cost.label
  }

  // Each of the texts' disputes is listed once, and the worst come first.
  claim if succeeds {
    agenda.has_each_once(result.disputes, result.reports.map(report => report.alignment.disputes))
      and agenda.is_worst_first(result.disputes)
  }

  studies.check(texts, options.label_pairs)
  var reports = List<Report>(), sums = Tables.new(), confused = Confusions.new()
  for done, text in texts {
    invariant reports.size == done and is_sum_of(sums.disagreement, sums.by_chance, reports)
    invariant confused.cost() == sums.disagreement.cost.label

    spec before = sums
    report = compare_text(text, random_below, options, edit sums, edit confused) catch problem {
      fail :bad_text(text.name, problem)
    }

    proof one_more_report(before, sums, reports, report)
    reports.push(report)
  }

  disputed = agenda.merge(reports.map(report => report.alignment.disputes))
  StudyReport {
    score: measures.score(sums.disagreement, sums.by_chance),
    disagreement: sums.disagreement,
    by_chance: sums.by_chance,
    reports,
    labels: sums.label_rows(),
    people: sums.person_rows(),
    confusions: confused.commonest_first(),
    disputes: disputed,
  }
}

// Returns the annotators with their near spans joined, ready to be scored. Two spans of one person
// are near if they have the same label, and at most distance positions lie between them. What's
// joined is then cut at the gaps in that person's review.
pub fn join_near_spans(length: Int, annotators: [Annotator], distance: Distance) -> List<Annotator>
    fails Problem {
  claim never panics

  // A text is refused just as it is for scoring, and otherwise what comes back can be scored.
  claim succeeds == annotations.is_valid(length, annotators)
  claim if CheckedText.new(length, annotators) fails problem {
    fails refusal and refusal == problem
  }

  claim if succeeds { annotations.is_valid(length, result) }

  // The annotators keep their order, their names and what they reviewed.
  claim if succeeds { result.size == annotators.size }
  claim if succeeds {
    every at, one in result {
      one.name == annotators[at].name and one.reviewed == annotators[at].reviewed
    }
  }

  // Each span that someone marked lies inside one of their new spans, with its label.
  claim if succeeds {
    every at, one in result { joining.are_all_inside(annotators[at].spans, one.spans) }
  }

  // Nothing is added but what lay between near spans.
  claim if succeeds {
    every at, one in result {
      every span in one.spans { joining.adds_only_between(span, annotators[at], distance) }
    }
  }

  // The new spans are in order, and near only across a gap, with all that was reviewed between them
  // filled in. Spans that are like that already don't change.
  claim if succeeds {
    every one in result { joining.are_settled(one.spans, one, distance) }
  }

  claim if succeeds
      and (every one in annotators { joining.are_settled(one.spans, one, distance) }) {
    result == annotators
  }

  // This comes first, since joining would renumber a bad span, or swallow it.
  text = CheckedText.new(length, annotators)
  var joined = List<Annotator>()
  for at, annotator in annotators {
    invariant joined.size == at
    invariant every done, one in joined {
      one.name == annotators[done].name and one.reviewed == annotators[done].reviewed
    }

    invariant every one in joined { joining.are_settled(one.spans, one, distance) }

    spans = joining.join(annotator, text.sheets[at].coverage, distance, proof_only(length))
    joined.push(Annotator { name: annotator.name, spans, reviewed: annotator.reviewed })
  }

  joined
}

pub proof fn joining_again_changes_nothing(
  length: Int,
  annotators: [Annotator],
  distance: Distance,
) {
  claim if join_near_spans(length, annotators, distance) returns joined {
    join_near_spans(length, joined, distance) == joined
  }
}

// The terms that the claims above use.

// Whether every span is in exactly one group, and the groups hold nothing else.
pub spec fn is_partition(all: [Group], annotators: [Annotator]) -> Bool {
  (every annotator, work in annotators {
    every index in 0..work.spans.size {
      any group in all { group.members.has(Member { annotator, index }) }
    }
  })
    and every number, group in all {
      every member in group.members {
        member.annotator < annotators.size
          and member.index < annotators[member.annotator].spans.size
          and every other in 0..number { not all[other].members.has(member) }
      }
    }
}

// Whether the real disagreement and that by chance are each the total of the reports'.
pub spec fn is_sum_of(
  disagreement: Disagreement,
  by_chance: Disagreement,
  reports: [Report],
) -> Bool {
  add_up(reports, report => report.alignment.disagreement, 1, disagreement)
    and add_up(reports, report => report.by_chance, 1, by_chance)
    and disagreement.is_lowest == reports.all(report => report.alignment.disagreement.is_lowest)
    and by_chance.is_lowest == reports.all(report => report.by_chance.is_lowest)
}
