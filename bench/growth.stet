// Checks that the time to compare grows about as fast as the input does, whichever part of it
// grows, so long as each span has only a few others near it. test/growth.sh runs it.

import agreement { Annotator, LabelPair, Options, Span, Stretch }
import random

// With this many times the input, a time that goes with its square would be 256 times as long.
const growth = 16
const most_slowdown = 80

const small_size = 4000

data Input { length: Int, annotators: List<Annotator>, options: Options = Options { trials: 1 } }

type Shape =
  | long_text
  | shared_work
  | scattered_work
  | many_regions
  | many_labels
  | bridged_pieces
  | briefly_bridged_pieces
  | staggered_pieces
  | bridged_staggered_pieces

// An input of about that many spans.
fn Shape.input(self, size: Size) -> Input {
  match self {
    :long_text => long_text(size)
    :shared_work => shared_work(size)
    :scattered_work => scattered_work(size)
    :many_regions => many_regions(size)
    :many_labels => many_labels(size)
    :bridged_pieces => one_passage(size, [0, 0], [whole_passage(size)])
    :briefly_bridged_pieces => one_passage(size, [0, 0], [brief_bridges(size)])
    :staggered_pieces => one_passage(size, [0, 50], [])
    :bridged_staggered_pieces => one_passage(size, [0, 30, 60], [whole_passage(size)])
  }
}

fn long_text(size: Size) -> Input {
  annotators = List.filled_by(3, person => {
    Annotator {
      name: "{person}",
      spans: List.filled_by(size / 3, at => span_at(at * 100 + person)),
    }
  })

  Input { length: size * 40, annotators }
}

// Each person marks 30 spans in a window, which overlaps those of the people before and after.
fn shared_work(size: Size) -> Input {
  annotators = List.filled_by(size / 30, person => {
    start = person * 1000
    spans = List.filled_by(30, at => span_at(start + at * 100 + person % 7))
    Annotator { name: "{person}", spans, reviewed: [Stretch { start, end: start + 3000 }] }
  })

  Input { length: annotators.size * 1000 + 2000, annotators }
}

// Each person is handed 20 passages at random, and marks a span in each.
fn scattered_work(size: Size) -> Input {
  var rng = random.new(1)
  passages = size / 3
  annotators = List.filled_by(size / 20, person => {
    starts = List.filled_by(20, _ => rng.below(passages) * 200)
    Annotator {
      name: "{person}",
      spans: starts.map(start => span_at(start + rng.below(20))),
      reviewed: starts.map(start => Stretch { start, end: start + 100 }),
    }
  })

  Input { length: passages * 200, annotators }
}

// One person marks the whole text, and the other a span in each of many separate regions.
fn many_regions(size: Size) -> Input {
  length = size * 100
  whole = Annotator { name: "whole", spans: [Span { start: 0, end: length, label: "x" }] }
  pieces = Annotator {
    name: "pieces",
    spans: List.filled_by(size, at => span_at(at * 100)),
    reviewed: List.filled_by(size, at => Stretch { start: at * 100, end: at * 100 + 90 }),
  }

  Input { length, annotators: [whole, pieces] }
}

// Each span has a label of its own, which is close to that of the other person's span there.
fn many_labels(size: Size) -> Input {
  annotators = ["a", "b"].map(name => {
    Annotator { name, spans: List.filled_by(size / 2, at => span_at(at * 100, "{name}{at}")) }
  })

  label_pairs = List.filled_by(size / 2, at => LabelPair { a: "a{at}", b: "b{at}", weight: 10 })
  Input { length: size * 50, annotators, options: Options { label_pairs, trials: 1 } }
}

// Some people mark all that they read, and skip a little in every 100 positions, each from their
// own offset. The others read everything.
fn one_passage(size: Size, offsets: [Int], others: [Annotator]) -> Input {
  skippers = List.filled_by(offsets.size, person => {
    reviewed = List.filled_by(size / 3, at => {
      Stretch { start: at * 100 + offsets[person], end: at * 100 + offsets[person] + 98 }
    })

    spans = reviewed.map(one => Span { start: one.start, end: one.end, label: "x" })
    Annotator { name: "{person}", spans, reviewed }
  })

  Input { length: size * 40, annotators: skippers + others }
}

fn whole_passage(size: Size) -> Annotator {
  Annotator { name: "whole", spans: [Span { start: 5, end: size / 3 * 100, label: "x" }] }
}

// A short span across each gap, which leaves out some of every piece.
fn brief_bridges(size: Size) -> Annotator {
  Annotator { name: "brief", spans: List.filled_by(size / 3, at => span_at(at * 100 + 70)) }
}

fn span_at(start: Int, label: Str = "x") -> Span { Span { start, end: start + 60, label } }

// The quickest of a few runs, since other work on the machine can only add to a time.
fn micros_for(input: Input, repeats: Size) -> Int {
  var quickest = Int.max_value()
  for _ in 0..3 {
    var rng = random.new(1)
    start = Clock.monotonic()
    for _ in 0..repeats {
      _ = agreement.compare(
        input.length,
        input.annotators,
        limit => rng.below(limit),
        input.options,
      )
    }

    quickest = min(quickest, (Clock.monotonic() - start).micros())
  }

  quickest / repeats
}

fn main() -> u8 {
  var is_too_slow = false
  for shape in Shape.all {
    // The small input is repeated, so that a busy machine holds both runs up alike.
    small = micros_for(shape.input(small_size), repeats: growth)
    large = micros_for(shape.input(small_size * growth), repeats: 1)
    Console.print(
      "{shape.name}: {growth} times the input takes {large / small} times as long, {large / 1000} ms"
    )
    if large > small * most_slowdown { is_too_slow = true }
  }

  u8(Int(is_too_slow))
}
