// Checks that the score's 0 is what people get who mark at random.

import agreement { AnnotatedText, Annotator, Options, Span }
import random
import ../src/samples { person, span }

const length = 100

fn score_of(pairs: [(List<Span>, List<Span>)], options: Options = Options {}) -> F64 {
  texts = List.filled_by(pairs.size, at => {
    annotators: List<Annotator> = [person("Ann", pairs[at].0), person("Bo", pairs[at].1)]
    AnnotatedText { name: "text {at}", length, annotators }
  })

  var rng = random.new(1)
  agreement.compare_study(texts, limit => rng.below(limit), options).score
    else panic("there should be a score")
}

// What one of them marks then says nothing about what the other does.
fn every_pair(choices: [List<Span>]) -> List<(List<Span>, List<Span>)> {
  choices.flat_map(ann => choices.map(bo => (ann, bo)))
}

test "a long span in every pair of places scores about 0" {
  set_time_limit(120s)
  (size, trials) = each((50, 30), (30, 30), (90, 300))
  places: List<List<Span>> = List.filled_by(length - size + 1, at => [span(at, at + size)])
  expect score_of(every_pair(places), Options { trials }).abs() < 0.05
}

test "so does a text that's cut in two at every pair of places" {
  set_time_limit(120s)
  halves: List<List<Span>> =
    List.filled_by(length - 1, at => [span(0, at + 1), span(at + 1, length)])
  expect score_of(every_pair(halves)).abs() < 0.05
}

test "short spans keep their score, even inside a span that covers all or most of the text" {
  topic: List<Span> = each([], [span(0, 1000, "topic")], [span(0, 1000)], [span(5, 990, "topic")])
  ann = person("Ann", topic + [span(100, 130), span(400, 450), span(700, 720)])
  bo = person("Bo", topic + [span(102, 130), span(400, 455), span(800, 820)])
  var rng = random.new(1)
  report = agreement.compare(1000, [ann, bo], limit => rng.below(limit), Options { trials: 3000 })
  expect report.score is some(score) and (score - 0.59).abs() < 0.03
}

// Ways to mark at random. Each puts the same kind of spans on every text.
type Habit =
  | anywhere
  | any_length
  | apart
  | sections
  | labeled_sections
  | sections_under_a_topic
  | sections_and_highlights
  | two_sets_of_sections
  | long_and_short
  | nested
  | doubly_labeled

fn placed(edit rng: random.Rng, size: Int, label: Str = "x") -> Span {
  start = rng.below(length - size + 1)
  span(start, start + size, label)
}

// That many spans, which touch and fill the text.
fn sections(edit rng: random.Rng, count: Size, labels: [Str] = ["x"]) -> List<Span> {
  var cuts = Set.of([0, length])
  while cuts.size <= count { cuts.add(rng.below(length)) }
  edges = cuts.keys().sorted()
  List.filled_by(count, at => span(edges[at], edges[at + 1], labels[rng.below(labels.size)]))
}

// The higher the count, the more spans there are, and the shorter.
fn Habit.spans(self, edit rng: random.Rng, count: Size) -> List<Span> {
  size = 80 / count
  match self {
    :anywhere => List.filled_by(count, _ => placed(edit rng, size))
    :any_length => List.filled_by(count, _ => {
      own_size = rng.between(1, length)
      placed(edit rng, own_size)
    })
    :apart => {
      all = sections(edit rng, 2 * count + 1)
      List.filled_by(count, at => all[2 * at + 1])
    }
    :sections => sections(edit rng, count + 1)
    :labeled_sections => sections(edit rng, count + 1, ["x", "y"])
    :sections_under_a_topic => sections(edit rng, count + 1) + [span(0, length, "topic")]
    :sections_and_highlights => sections(edit rng, count + 1) + [placed(edit rng, 8)]
    :two_sets_of_sections => sections(edit rng, count + 1) + sections(edit rng, 3, ["y"])
    :long_and_short =>
      List.filled_by(count, _ => placed(edit rng, 20)) + [placed(edit rng, 60, "y")]
    :nested => Habit.anywhere.spans(edit rng, count).flat_map(outer => {
      start = outer.start + rng.below(size / 2 + 1)
      [outer, span(start, start + size / 2, "y")]
    })
    :doubly_labeled =>
      Habit.anywhere.spans(edit rng, count).flat_map(one => [one, Span { ..one, label: "y" }])
  }
}

test "people who mark at random score about 0, however many and long their spans are" {
  set_time_limit(120s)
  (habit, count) = (each(Habit.all), each(1, 2, 4))
  var rng = random.new(2)
  pairs = List.filled_by(8000, _ => (habit.spans(edit rng, count), habit.spans(edit rng, count)))
  expect score_of(pairs, Options { trials: 1 }).abs() < 0.05
}

// If no span could ever be cut, these would have only a few places to go, and the score would
// be -0.4.
test "short spans keep their score, even if they're evenly spaced" {
  pair = [0, 20].map(from => {
    person("{from}", List.filled_by(50, at => span(100 * at + from, 100 * at + from + 60)))
  })

  var rng = random.new(1)
  report = agreement.compare(5000, pair, limit => rng.below(limit), Options { trials: 1000 })
  expect report.score is some(score) and (score - 0.52).abs() < 0.03
}

test "people who label each of many words at random score about 0" {
  var rng = random.new(1)
  pairs = List.filled_by(500, _ => (labeled_words(edit rng), labeled_words(edit rng)))
  expect score_of(pairs, Options { trials: 2 }).abs() < 0.02
}

fn labeled_words(edit rng: random.Rng) -> List<Span> {
  List.filled_by(length / 2, at => span(2 * at, 2 * at + 2, "{rng.below(5)}"))
}

// Marks that were hardly moved would pass the tests of random ones, by making chance agree as
// people do.
test "people who nearly agree score well, even if their spans leave no place to cut the text" {
  (overlap, blank) = (each(-1, 0, 30), each(0, 500))
  var rng = random.new(1), ann = List<Span>(), bo = List<Span>(), start = 0
  for _ in 0..40 {
    end = start + rng.between(500, 3000)
    ann.push(span(start, end + overlap))
    bo.push(span(max(start - 100, 0), end + overlap - 100))
    start = end
  }

  text_length = start + max(overlap, 0) + blank
  annotators = [person("Ann", ann), person("Bo", bo)]
  report = agreement.compare(text_length, annotators, limit => rng.below(limit))
  expect report.score is some(score) and score > 0.95
}
