// Measures how well several annotators agree on the spans that they marked on one text or timeline.

pub module

import ./src/combining
import ./src/costs { Weights }
import ./src/disputes
import ./src/groups
import ./src/measures
import ./src/search
import ./src/stretches
import ./src/studies { Study }

pub type Annotator = studies.Annotator
pub type Span = studies.Span
pub type Stretch = stretches.Stretch
pub type Problem = studies.Problem
pub type Weight = costs.Weight
pub type Group = groups.Group
pub type Member = groups.Member
pub type Support = combining.Support
pub type Combined = combining.Combined
pub type Dispute = disputes.Dispute
pub type Topic = disputes.Topic
pub type Cost = costs.Cost
pub type Disagreement = measures.Disagreement

// The unit of a Cost: what it costs when one person leaves out one span that they reviewed.
pub const one_miss = costs.one_miss

// A weight is a percentage of what two spans cost if both are left alone, so they're paired only
// if their charges come to less than 100.
pub data Options {
  // The charge for spans that just touch. It goes with the square of how far the edges are off.
  boundary_weight: Weight = 50,
  // The charge for labels that differ.
  label_weight: Weight = 50,
  // What a span needs to be in the combined annotation.
  support: Support = :majority,
  // How many steps to spend on each span in looking for the cheapest grouping, before settling for
  // one that no single annotator's spans can be moved to improve.
  effort: Size = 2000,
}

pub data Alignment {
  // In the order that they start in.
  groups: List<Group>,
  disagreement: Disagreement,
  // The proposed annotation, in the order of the groups.
  combined: List<Combined>,
  // One for each group that costs anything, worst first.
  disputes: List<Dispute>,
}

// Groups the annotators' spans on a text or timeline whose positions run from 0 to length.
pub fn align(length: Int, annotators: [Annotator], options: Options = Options {}) -> Alignment
    fails Problem {
  // Every span is in a group, and in only one, and the groups hold nothing else.
  claim if succeeds { is_partition(result.groups, annotators) }

  // No group holds two spans from the same annotator.
  claim if succeeds {
    every group in result.groups { groups.has_one_span_each(group) }
  }

  // A combined span appears only with the required support.
  claim if succeeds {
    every one in result.combined {
      combining.is_supported(one, annotators, result.groups, options.support)
    }
  }

  // The worst disputes come first.
  claim if succeeds { disputes.is_worst_first(result.disputes) }

  study = Study.new(length, annotators)
  weights = Weights { boundary: options.boundary_weight, label: options.label_weight }
  plan = search.find_plan(study.sheets, weights, options.effort)
  found = groups.collect(plan)
  observed = measures.measure(study.sheets, weights, found, plan.is_best)
  combined = combining.combine(annotators, study.sheets, found, options.support)
  disputed = disputes.find_disputes(study.sheets, weights, found)
  Alignment { groups: found, disagreement: observed, combined, disputes: disputed }
}

pub spec fn is_partition(all: [Group], annotators: [Annotator]) -> Bool {
  (every annotator, work in annotators {
    every index in 0..work.spans.size {
      any group in all { group.members.has(Member { annotator, index }) }
    }
  })
    and every number, group in all {
      every member in group.members {
        member.annotator < annotators.size
          and member.index < annotators[member.annotator].spans.size
          and every other in 0..number { not all[other].members.has(member) }
      }
    }
}
