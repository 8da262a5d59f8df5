// Three people highlight an interview. Cy stops before the last sentence.

import agreement { Annotator, Span, Stretch }
import random

const interview = "I was scared the first winter. We had no money at all. My sister kept us going. Now I think we'll stay for good."

fn highlight(words: Str, label: Str) -> Span {
  start = interview.find_bytes(words) else panic("the words are from the interview")
  Span { start, end: start + words.size, label }
}

fn main() {
  annotators = [
    Annotator {
      name: "Ann",
      spans: [
        highlight("scared the first winter", "fear"),
        highlight("no money", "hardship"),
        highlight("My sister kept us going", "family"),
        highlight("we'll stay for good", "hope"),
      ],
    },
    Annotator {
      name: "Bo",
      spans: [
        highlight("I was scared", "fear"),
        highlight("We had no money at all", "fear"),
        highlight("we'll stay for good", "hope"),
      ],
    },
    Annotator {
      name: "Cy",
      spans: [
        highlight("I was scared the first winter", "fear"),
        highlight("no money at all", "hardship"),
      ],
      reviewed: [Stretch { start: 0, end: 79 }],
    },
  ]

  var rng = random.new(7)
  report = agreement.compare(interview.size, annotators, limit => rng.below(limit))
  Console.print("Agreement: {report.score.map(score => score.to_fixed(2)) else "can't be scored"}")

  Console.print("Combined:")
  for one in report.alignment.combined {
    words = interview[one.span.start..one.span.end]
    Console.print("  {one.span.label}, by {one.supporters.size} of {one.reviewers}: {words}")
  }

  Console.print("Disputes:")
  for dispute in report.alignment.disputes {
    Console.print("  {dispute.severity().to_fixed(2)}, mostly over {dispute.topic().name}")
    for member in report.alignment.groups[dispute.group].members {
      annotator = annotators[member.annotator]
      span = annotator.spans[member.index]
      Console.print("    {annotator.name}, {span.label}: {interview[span.start..span.end]}")
    }

    for absent in dispute.missed_by {
      Console.print("    {annotators[absent].name} marked nothing")
    }
  }
}
