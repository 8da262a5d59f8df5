// The texts of a study, and why a study may be refused.

import ./costs { LabelPair }
import ./studies { Annotator, Problem, Study }

// One text or timeline. Someone who isn't among its annotators didn't review it.
pub data AnnotatedText { name: Text, length: Int, annotators: List<Annotator> }

// It's apart from Problem, so that callers who score one text have no more cases to handle.
pub type StudyProblem =
  | bad_text(name: Text, problem: Problem)
  | repeated_text(name: Text)
  | bad_options(problem: Problem)

StudyProblem is Shown {
  fn text(self) -> Text {
    match self {
      :bad_text(name, problem) => "in text {name}, {problem}"
      :repeated_text(name) => "two texts are named {name}"
      :bad_options(problem) => "{problem}"
    }
  }
}

// Checks a whole study at once, so that a slip in its last text doesn't wait for the others'
// trials.
pub fn check(texts: [AnnotatedText], label_pairs: [LabelPair]) fails StudyProblem {
  for text in texts {
    _ = Study.new(text.length, text.annotators) catch problem { fail :bad_text(text.name, problem) }
  }

  var names = Set<Text>()
  for text in texts {
    if names.has(text.name) { fail :repeated_text(text.name) }
    names.add(text.name)
  }

  _ = costs.number_pairs([], label_pairs) catch problem { fail :bad_options(problem) }
}
