// The texts of a study, and why a study may be refused.

import ./annotations { Annotator }
import ./costs { LabelPair }
import ./problems { Problem }
import ./texts { CheckedText }

// One text or timeline. Someone who isn't among its annotators didn't review it.
pub data AnnotatedText { name: Text, length: Int, annotators: List<Annotator> }

// It's apart from Problem, so that callers who score one text have no more cases to handle.
pub type StudyProblem =
  | bad_text(name: Text, problem: Problem)
  | repeated_text(name: Text)
  | bad_options(problem: Problem)

StudyProblem is Shown {
  fn text(self) -> Text {
    match self {
      :bad_text(name, problem) => "in text {name}, {problem}"
      :repeated_text(name) => "two texts are named {name}"
      :bad_options(problem) => "{problem}"
    }
  }
}

// Checks a whole study at once, so that a slip in its last text doesn't wait for the others'
// trials.
pub fn check(texts: [AnnotatedText], label_pairs: [LabelPair]) fails StudyProblem {
  claim never panics
  claim succeeds == is_valid(texts, label_pairs)
  claim if first_invalid(texts) is some(text) { fails :bad_text(name, _) and name == text.name }

  for text in texts {
    _ = CheckedText.new(text.length, text.annotators) catch problem {
      fail :bad_text(text.name, problem)
    }
  }

  var names = Set<Text>()
  for at, text in texts {
    invariant every name: Text {
      names.has(name) == any earlier in 0..at { texts[earlier].name == name }
    }

    if names.has(text.name) { fail :repeated_text(text.name) }
    names.add(text.name)
  }

  _ = costs.number_pairs([], label_pairs) catch problem { fail :bad_options(problem) }
}

// Whether a study has to be accepted.
pub spec fn is_valid(texts: [AnnotatedText], label_pairs: [LabelPair]) -> Bool {
  costs.are_consistent(label_pairs) and every at, text in texts {
    annotations.is_valid(text.length, text.annotators)
      and every earlier in 0..at { texts[earlier].name != text.name }
  }
}

pub spec fn first_invalid(texts: [AnnotatedText]) -> AnnotatedText? {
  at = texts.find_where(text => not annotations.is_valid(text.length, text.annotators))
    else return none
  texts[at]
}
