// Checks that the time to compare grows about as fast as the input does. test/growth.sh runs it.

import agreement { Annotator, Options, Span, Stretch }
import random

// With this many times the input, a time that goes with its square would be 256 times as long.
const growth = 16
const most_slowdown = 80

const small_size = 4000

data Input { length: Int, annotators: List<Annotator>, options: Options = Options { trials: 1 } }

type Shape = shared_work

// An input of about that many spans.
fn Shape.input(self, size: Size) -> Input {
  match self {
    :shared_work => shared_work(size)
  }
}

// Each person marks 30 spans in a window, which overlaps those of the people before and after.
fn shared_work(size: Size) -> Input {
  annotators = List.filled_by(size / 30, person => {
    start = person * 1000
    spans = List.filled_by(30, at => span_at(start + at * 100 + person % 7))
    Annotator { name: "{person}", spans, reviewed: [Stretch { start, end: start + 3000 }] }
  })

  Input { length: annotators.size * 1000 + 2000, annotators }
}

fn span_at(start: Int, label: Str = "x") -> Span { Span { start, end: start + 60, label } }

// The quickest of a few runs, since other work on the machine can only add to a time.
fn micros_for(input: Input) -> Int {
  var quickest = Int.max_value()
  for _ in 0..3 {
    var rng = random.new(1)
    start = Clock.monotonic()
    _ = agreement.compare(input.length, input.annotators, limit => rng.below(limit), input.options)
    quickest = min(quickest, (Clock.monotonic() - start).micros())
  }

  quickest
}

fn main() -> u8 {
  var is_too_slow = false
  for shape in Shape.all {
    small = micros_for(shape.input(small_size))
    large = micros_for(shape.input(small_size * growth))
    Console.print(
      "{shape.name}: {growth} times the input takes {large / small} times as long, {large / 1000} ms"
    )
    if large > small * most_slowdown { is_too_slow = true }
  }

  u8(Int(is_too_slow))
}
