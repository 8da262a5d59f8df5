// Checks that the score's 0 is what people get who mark at random. The numbered cases are those of
// the ticket on five faults.

import agreement { AnnotatedText, Annotator, Options, Span }
import random
import ../src/samples { person, span }

const length = 100

fn score_of(pairs: [(List<Span>, List<Span>)], options: Options = Options {}) -> F64 {
  texts = List.filled_by(pairs.size, at => {
    annotators: List<Annotator> = [person("Ann", pairs[at].0), person("Bo", pairs[at].1)]
    AnnotatedText { name: "text {at}", length, annotators }
  })

  var rng = random.new(1)
  agreement.compare_study(texts, limit => rng.below(limit), options).score
    else panic("there should be a score")
}

// What one of them marks then says nothing about what the other does.
fn every_pair(choices: [List<Span>]) -> List<(List<Span>, List<Span>)> {
  choices.flat_map(ann => choices.map(bo => (ann, bo)))
}

test "1. a long span in every pair of places scores about 0" {
  set_time_limit(120s)
  (size, trials) = each((50, 30), (30, 30), (90, 300))
  places: List<List<Span>> = List.filled_by(length - size + 1, at => [span(at, at + size)])
  expect score_of(every_pair(places), Options { trials }).abs() < 0.05
}

test "2. so does a text that's cut in two at every pair of places" {
  set_time_limit(120s)
  halves: List<List<Span>> =
    List.filled_by(length - 1, at => [span(0, at + 1), span(at + 1, length)])
  expect score_of(every_pair(halves)).abs() < 0.05
}

test "3. short spans keep their score, even inside a span that covers all or most of the text" {
  topic: List<Span> = each([], [span(0, 1000, "topic")], [span(0, 1000)], [span(5, 990, "topic")])
  ann = person("Ann", topic + [span(100, 130), span(400, 450), span(700, 720)])
  bo = person("Bo", topic + [span(102, 130), span(400, 455), span(800, 820)])
  var rng = random.new(1)
  report = agreement.compare(1000, [ann, bo], limit => rng.below(limit), Options { trials: 3000 })
  expect report.score is some(score) and (score - 0.59).abs() < 0.03
}
