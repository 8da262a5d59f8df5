// What can be wrong with one text, its options or its random numbers.

// Why the input was refused. An index is a position in the list of spans, regions or pairs.
pub type Problem =
  | negative_length(Int)
  | repeated_name(Text)
  | bad_region(name: Text, index: Int)
  | bad_span(name: Text, index: Int)
  | unreviewed_span(name: Text, index: Int)
  | bad_label_pair(index: Int)
  | bad_random_number(number: Int, limit: Int)

Problem is Shown {
  fn text(self) -> Text {
    match self {
      :negative_length(length) => "the length can't be negative, but is {length}"
      :repeated_name(name) => "two annotators are named {name}"
      :bad_region(name, index) => "{name}'s reviewed region {index} is backward or out of bounds"
      :bad_span(name, index) => "{name}'s span {index} is empty, backward or out of bounds"
      :unreviewed_span(name, index) => "{name}'s span {index} isn't inside what {name} reviewed"
      :bad_label_pair(index) => "label pair {index} repeats a label, or contradicts an earlier pair"
      :bad_random_number(number, limit) => "a random number below {limit} can't be {number}"
    }
  }
}
