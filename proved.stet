// This file is only here for its proofs. compare and compare_study take a function, so their claims
// are proved for the ones that are passed to them, and these stand for any that a caller could
// pass.

import ./agreement { AnnotatedText, Annotator, Options, Problem, Report, StudyProblem, StudyReport }
import ./src/annotations
import ./src/costs
import ./src/studies

// Draws whatever numbers it's given, in range or not.
pub fn compare_with_any_numbers(
  length: Int,
  annotators: [Annotator],
  take numbers: List<Int>,
  options: Options,
) -> Report fails Problem {
  agreement.compare(length, annotators, _ => numbers.pop() else 0, options)
}

// Draws any numbers that are below their limits.
pub fn compare_with_good_numbers(
  length: Int,
  annotators: [Annotator],
  take numbers: List<Int>,
  options: Options,
) -> Report fails Problem {
  claim succeeds
    == (annotations.is_valid(length, annotators) and costs.are_consistent(options.label_pairs))

  agreement.compare(
    length,
    annotators,
    limit => (numbers.pop() else 0).clamp(0, limit - 1),
    options,
  )
}

pub fn compare_study_with_any_numbers(
  texts: [AnnotatedText],
  take numbers: List<Int>,
  options: Options,
) -> StudyReport fails StudyProblem {
  agreement.compare_study(texts, _ => numbers.pop() else 0, options)
}

pub fn compare_study_with_good_numbers(
  texts: [AnnotatedText],
  take numbers: List<Int>,
  options: Options,
) -> StudyReport fails StudyProblem {
  claim succeeds == studies.is_valid(texts, options.label_pairs)

  agreement.compare_study(texts, limit => (numbers.pop() else 0).clamp(0, limit - 1), options)
}
