// What the caller passes in, and the checked form of it that the rest of the package works on.

import ./stretches { Coverage, Extent, Stretch, is_apart }

// A label on the positions from start up to, but not including, end.
pub data Span { start: Int, end: Int, label: Text }

// One person's work. The spans may be in any order, and may overlap. If reviewed is none, the
// person looked at everything.
pub data Annotator { name: Text, spans: List<Span>, reviewed: List<Stretch>? = none }

// Why the input was refused. An index is a position in the list of spans, regions or pairs.
pub type Problem =
  | negative_length(Int)
  | repeated_name(Text)
  | bad_region(name: Text, index: Int)
  | bad_span(name: Text, index: Int)
  | unreviewed_span(name: Text, index: Int)
  | bad_label_pair(index: Int)
  | bad_random_number(number: Int, limit: Int)

Problem is Shown {
  fn text(self) -> Text {
    match self {
      :negative_length(length) => "the length can't be negative, but is {length}"
      :repeated_name(name) => "two annotators are named {name}"
      :bad_region(name, index) => "{name}'s reviewed region {index} is backward or out of bounds"
      :bad_span(name, index) => "{name}'s span {index} is empty, backward or out of bounds"
      :unreviewed_span(name, index) => "{name}'s span {index} isn't inside what {name} reviewed"
      :bad_label_pair(index) => "label pair {index} repeats a label, or contradicts an earlier pair"
      :bad_random_number(number, limit) => "a random number below {limit} can't be {number}"
    }
  }
}

// An annotator's span at some index, with the reviewed region of theirs that it lies in. The label
// is an index into the study's labels.
pub data Mark { annotator: Size, index: Size, extent: Extent, region: Extent, label: Size }

// One annotator's checked work, with a mark for each span, in the caller's order.
pub data Sheet { coverage: Coverage, marks: List<Mark> }

// There is a sheet for each annotator, in the caller's order. The labels are sorted.
pub data Study { sheets: List<Sheet>, labels: List<Text> }

pub fn Study.new(length: Int, annotators: [Annotator]) -> Study fails Problem {
  claim if succeeds {
    result.sheets.size == annotators.size
      and every at, sheet in result.sheets { sheet.marks.size == annotators[at].spans.size }
  }

  claim if succeeds {
    every at, sheet in result.sheets { is_faithful(sheet.coverage, annotators[at]) }
  }

  if length < 0 { fail :negative_length(length) }

  // Someone who was passed twice would agree with themselves, and raise the score.
  var names = Set<Text>()
  for annotator in annotators {
    if names.has(annotator.name) { fail :repeated_name(annotator.name) }
    names.add(annotator.name)
  }

  labels = sorted_labels(annotators)
  var sheets = List<Sheet>()
  for at, annotator in annotators { sheets.push(read_sheet(length, labels, at, annotator)) }
  Study { sheets, labels }
}

fn sorted_labels(annotators: [Annotator]) -> List<Text> {
  var labels = Set<Text>()
  for annotator in annotators {
    for span in annotator.spans { labels.add(span.label) }
  }

  labels.keys().sorted()
}

fn read_sheet(length: Int, labels: [Text], at: Size, annotator: Annotator) -> Sheet fails Problem {
  claim if succeeds { result.marks.size == annotator.spans.size }
  claim if succeeds { is_faithful(result.coverage, annotator) }

  coverage = read_coverage(length, annotator)
  var marks = List<Mark>()
  for index, span in annotator.spans {
    if not (0 <= span.start < span.end <= length) { fail :bad_span(annotator.name, index) }
    extent: Extent = Stretch { start: span.start, end: span.end }

    // Either the span or the regions are wrong, and a guess at which would change the score.
    region = coverage.find_region(extent) else fail :unreviewed_span(annotator.name, index)
    label = labels.partition_point(other => other < span.label)
    marks.push(Mark { annotator: at, index, extent, region: coverage.regions[region], label })
  }

  Sheet { coverage, marks }
}

fn read_coverage(length: Int, annotator: Annotator) -> Coverage fails Problem {
  claim if succeeds { is_faithful(result, annotator) }

  everything: List<Stretch> = [Stretch { start: 0, end: length }]
  var regions = List<Extent>()
  for index, region in annotator.reviewed else everything {
    invariant every place: Extent {
      if never_reviewed(annotator, place) {
        every kept in regions { is_apart(kept, place) }
      }
    }

    if not (0 <= region.start <= region.end <= length) { fail :bad_region(annotator.name, index) }
    if region.start < region.end { regions.push(region) }
  }

  Coverage.new(regions)
}

pub spec fn never_reviewed(annotator: Annotator, place: Stretch) -> Bool {
  annotator.reviewed is some(regions)
    and every region in regions { region.start == region.end or is_apart(region, place) }
}

// Whether a coverage leaves out all that the annotator did.
pub spec fn is_faithful(coverage: Coverage, annotator: Annotator) -> Bool {
  every place: Extent {
    if never_reviewed(annotator, place) { coverage.misses(place) }
  }
}
