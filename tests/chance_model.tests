// Compares the trials and the score with a slow model, which shifts the spans by the same random
// numbers.

import agreement { Annotator, Member, Options, Span, Stretch }
import random
import ../src/samples { crowded_length, either_crowd, has_marked, has_seen }
import ./cost_model { Model, is_near }

// The longest stretches that one person read along with anybody else.
fn Model.wheels(self, annotator: Annotator) -> List<Stretch> {
  var wheels = List<Stretch>()
  for position in 0..crowded_length {
    readers = @annotators.count(other => has_seen(other, position))
    if readers < 2 or not has_seen(annotator, position) { continue }
    if wheels.last()?.end != position { wheels.push(Stretch { start: position, end: position }) }
    wheels[wheels.size - 1].end += 1
  }

  wheels
}

// The same people, with their spans where one trial puts them.
pub fn trial_of(model: Model, edit rng: random.Rng) -> Model {
  var annotators = copy model.annotators
  for at, annotator in model.annotators {
    for wheel in model.wheels(annotator) {
      riders = indexes_of(annotator.spans).filter(index => is_on(wheel, annotator.spans[index]))
      filling = ["x", "y", "z"].filter(label => fills(annotator, label, wheel))
      layers = [riders.filter(index => not filling.has(annotator.spans[index].label))]
        + filling.map(label => riders.filter(index => annotator.spans[index].label == label))
      for layer in layers { spin(edit annotators[at].spans, layer, wheel, edit rng) }
    }
  }

  Model { annotators, options: model.options }
}

fn indexes_of(spans: [Span]) -> List<Size> { List.filled_by(spans.size, index => index) }

fn is_on(wheel: Stretch, span: Span) -> Bool { wheel.start <= span.start and span.end <= wheel.end }

fn fills(annotator: Annotator, label: Str, wheel: Stretch) -> Bool {
  for position in wheel.start..wheel.end {
    if not has_marked(annotator, label, position) { return false }
  }

  true
}

fn edges_of(span: Span) -> Stretch { Stretch { start: span.start, end: span.end } }

fn moved(span: Span, by: Int) -> Span {
  Span { ..span, start: span.start + by, end: span.end + by }
}

// Shifts the spans that have those indexes. In so short a text, none is short enough to be pushed
// aside.
fn spin(edit spans: List<Span>, riders: [Size], wheel: Stretch, edit rng: random.Rng) {
  if riders.is_empty() { return }
  length = wheel.end - wheel.start
  offset = rng.below(length)
  var turned = copy spans
  for index in riders {
    start = wheel.start + (spans[index].start - wheel.start + offset) % length
    turned[index] = moved(spans[index], start - spans[index].start)
  }

  if riders.all(index => is_on(wheel, turned[index])) {
    spans = turned
    return
  }

  all = Set.of(riders.map(index => edges_of(spans[index]))).keys()
  row = all
    .filter(one => all.count(other => other.start <= one.start and one.end <= other.end) == 1)
    .sorted_by(one => one.start)
  holders = spans.map(span => row.find_last_where(outer => is_on(outer, span)))
  split = rng.below(row.size)
  var landings = copy row
  var end = wheel.start + rng.below(length - (row[row.size - 1].end - row[0].start) + 1)

  // Lays the row out from the split on, with each blank as it was, but for the one that's new.
  for step in 0..row.size {
    at = (split + step) % row.size
    after = if at == 0 { split } else { at }
    start = if step == 0 { end } else { end + row[after].start - row[after - 1].end }
    end = start + row[at].end - row[at].start
    landings[at] = Stretch { start, end }
  }

  for at, landing in reverse landings {
    held = riders.filter(index => holders[index] == at)
    for index in held {
      spans[index] = moved(spans[index], landing.start - row[at].start)
    }

    spin(edit spans, held.filter(index => edges_of(spans[index]) != landing), landing, edit rng)
  }
}

fn Model.cost_and_ceiling(self) -> (F64, F64) {
  var members = List<Member>()
  for annotator, work in @annotators {
    for index in 0..work.spans.size { members.push(Member { annotator, index }) }
  }

  (@lowest_cost([], members), @ceiling())
}

test "the score is what the model gets from the same random numbers" (seed: u32) {
  var rng = random.new(seed)
  options = Options { trials: rng.between(1, 3), label_weight: [20, 50][rng.below(2)] }
  model = Model { annotators: either_crowd(edit rng, rng.between(2, 3), 2), options }
  var same_rng = copy rng
  report = agreement.compare(crowded_length, model.annotators, limit => rng.below(limit), options)
  var chance_cost = 0.0, chance_ceiling = 0.0
  for _ in 0..options.trials {
    trial = trial_of(model, edit same_rng).cost_and_ceiling()
    chance_cost += trial.0
    chance_ceiling += trial.1
  }

  expect is_near(report.by_chance.cost.total(), chance_cost)
  expect is_near(report.by_chance.ceiling, chance_ceiling)
  (cost, ceiling) = model.cost_and_ceiling()
  expect (report.score is none) == (ceiling == 0.0 or chance_cost == 0.0)

  // Rounding matters more as the chance cost gets smaller, so the two sides are multiplied by it.
  if report.score is some(score) {
    expected = cost / ceiling * chance_ceiling
    expect ((1.0 - score) * chance_cost - expected).abs() < 3e-4 * (2.0 - score)
  }
}
