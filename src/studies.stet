// What the caller passes in, and the checked form of it that the rest of the package works on.

import ./outermost { Outermost, is_inside_one }
import ./passages { Passages }
import ./stretches { Coverage, Extent, Stretch, counted, holds, is_apart, is_covered, is_within }

// A label on the positions from start up to, but not including, end.
pub data Span { start: Int, end: Int, label: Text }

// One person's work. The spans may be in any order, and may overlap. If reviewed is none, the
// person looked at everything.
pub data Annotator { name: Text, spans: List<Span>, reviewed: List<Stretch>? = none }

// Why the input was refused. An index is a position in the list of spans, regions or pairs.
pub type Problem =
  | negative_length(Int)
  | repeated_name(Text)
  | bad_region(name: Text, index: Int)
  | bad_span(name: Text, index: Int)
  | unreviewed_span(name: Text, index: Int)
  | bad_label_pair(index: Int)
  | bad_random_number(number: Int, limit: Int)

Problem is Shown {
  fn text(self) -> Text {
    match self {
      :negative_length(length) => "the length can't be negative, but is {length}"
      :repeated_name(name) => "two annotators are named {name}"
      :bad_region(name, index) => "{name}'s reviewed region {index} is backward or out of bounds"
      :bad_span(name, index) => "{name}'s span {index} is empty, backward or out of bounds"
      :unreviewed_span(name, index) => "{name}'s span {index} isn't inside what {name} reviewed"
      :bad_label_pair(index) => "label pair {index} repeats a label, or contradicts an earlier pair"
      :bad_random_number(number, limit) => "a random number below {limit} can't be {number}"
    }
  }
}

// An annotator's span at some index, with the reviewed region of theirs that it lies in. The label
// is an index into its text's labels.
pub data Mark { annotator: Size, index: Size, extent: Extent, region: Extent, label: Size }

// One annotator's checked work, with a mark for each span, in the caller's order.
pub type Sheet {
  pub readonly coverage: Coverage,
  pub readonly marks: List<Mark>,
  // The positions that have each label.
  marked: Map<Size, Coverage>,
  outermost: Map<Size, Outermost>,
  pub readonly passages: Passages,
}
  claim every label: Size {
    every position: Int {
      (@marked.get(label) is some(own) and own.has(position)) == is_marked(@marks, label, position)
    }
  }
  claim every label: Size {
    every inner: Extent {
      (@outermost.get(label) is some(own) and is_inside_one(own.extents, inner))
        == is_inside_a_mark(@marks, label, inner)
    }
  }
  claim are_covered(@marks, @coverage)

pub fn Sheet.new(take coverage: Coverage, take marks: List<Mark>) -> Sheet {
  proved require are_covered(marks, coverage)

  claim result.coverage.regions == (old coverage).regions and result.marks == old marks

  var extents = Map<Size, List<Extent>>()
  for at, mark in marks {
    invariant every label: Size {
      every position: Int {
        (extents.get(label) is some(own) and is_covered(own, position))
          == is_marked(marks[..at], label, position)
      }
    }

    invariant every label: Size {
      every inner: Extent {
        (extents.get(label) is some(own) and is_inside_one(own, inner))
          == is_inside_a_mark(marks[..at], label, inner)
      }
    }

    extents.get_or_insert(mark.label, []).push(mark.extent)
  }

  var marked = Map<Size, Coverage>(), outermost = Map<Size, Outermost>()
  for label, own in extents {
    invariant every done: Size {
      every position: Int {
        (marked.get(done) is some(one) and one.has(position))
          == (not _rest.has(done) and is_marked(marks, done, position))
      }
    }

    invariant every done: Size {
      every inner: Extent {
        (outermost.get(done) is some(one) and is_inside_one(one.extents, inner))
          == (not _rest.has(done) and is_inside_a_mark(marks, done, inner))
      }
    }

    marked[label] = Coverage.new(own)
    outermost[label] = Outermost.new(own)
  }

  passages = Passages.new(coverage, marks)
  Sheet { coverage, marks, marked, outermost, passages }
}

// Whether a single mark with the label holds all of an extent.
pub fn Sheet.has_mark_around(self, label: Size, inner: Extent) -> Bool {
  claim result == is_inside_a_mark(@marks, label, inner)

  @outermost.get(label) is some(own) and own.has_one_around(inner)
}

pub spec fn is_inside_a_mark(marks: [Mark], label: Size, inner: Extent) -> Bool {
  any mark in marks { mark.label == label and is_within(inner, mark.extent) }
}

// How many of a stretch's positions were reviewed, and not given the label.
pub fn Sheet.left_out(self, label: Size, stretch: Stretch) -> Int {
  proved require stretch.start >= 0

  claim result == @count_left_out(label, stretch.start, stretch.end)
  claim 0 <= result <= max(stretch.end - stretch.start, 0)
  claim (result > 0) == @leaves_out_any(label, stretch.start, stretch.end)

  if stretch.start >= stretch.end { return 0 }
  extent: Extent = stretch
  proof counts_apart(self, label, extent.start, extent.end)
  prove every position in extent.start..extent.end {
    if @has_left_out(label, position) { @count_left_out(label, extent.start, extent.end) > 0 }
  } by {
    counted(extent.start, extent.end, position, one => @has_left_out(label, one))
  }

  @coverage.seen(extent) - (@marked.get(label)?.seen(extent) else 0)
}

pub spec fn Sheet.count_left_out(self, label: Size, start: Int, end: Int) -> Int {
  range_list(start, end).count(position => @has_left_out(label, position))
}

pub spec fn Sheet.leaves_out_any(self, label: Size, start: Int, end: Int) -> Bool {
  any position in start..end { @has_left_out(label, position) }
}

pub spec fn Sheet.has_left_out(self, label: Size, position: Int) -> Bool {
  @coverage.has(position) and not is_marked(@marks, label, position)
}

spec fn is_marked(marks: [Mark], label: Size, position: Int) -> Bool {
  any mark in marks { mark.label == label and holds(mark.extent, position) }
}

pub spec fn are_covered(marks: [Mark], coverage: Coverage) -> Bool {
  every mark in marks {
    is_within(mark.extent, mark.region) and coverage.regions.has(mark.region)
  }
}

proof fn counts_apart(sheet: Sheet, label: Size, start: Int, end: Int) {
  claim sheet.count_left_out(label, start, end)
    == sheet.coverage.count_between(start, end)
      - (sheet.marked.get(label)?.count_between(start, end) else 0)
}

// The work on one text, with a sheet for each annotator, in the caller's order. The labels are
// sorted.
pub data CheckedText { length: Int, sheets: List<Sheet>, labels: List<Text> }

pub fn CheckedText.new(length: Int, annotators: [Annotator]) -> CheckedText fails Problem {
  claim never panics
  claim succeeds == is_valid(length, annotators)
  claim if succeeds { result.length == length and result.is_of(annotators) }
  claim if succeeds { are_sound(result.sheets) and result.labels.is_sorted() }
  claim if succeeds {
    every at, sheet in result.sheets {
      every place: Extent {
        if never_reviewed(annotators[at], place) { sheet.coverage.misses(place) }
      }
    }
  }

  if length < 0 { fail :negative_length(length) }

  // Someone who was passed twice would agree with themselves, and raise the score.
  var names = Set<Text>()
  for at, annotator in annotators {
    invariant every name: Text {
      names.has(name) == any earlier in 0..at { annotators[earlier].name == name }
    }

    if names.has(annotator.name) { fail :repeated_name(annotator.name) }
    names.add(annotator.name)
  }

  labels = sorted_labels(annotators)
  var sheets = List<Sheet>()
  for at, annotator in annotators { sheets.push(read_sheet(length, labels, at, annotator)) }
  prove every at, sheet in sheets {
    every place: Extent {
      if never_reviewed(annotators[at], place) { sheet.coverage.misses(place) }
    }
  } by {
    leaves_out_unreviewed(sheet.coverage, length, annotators[at])
  }

  CheckedText { length, sheets, labels }
}

fn sorted_labels(annotators: [Annotator]) -> List<Text> {
  claim result.is_sorted()
  claim every annotator in annotators {
    every span in annotator.spans { result.has(span.label) }
  }

  var labels = Set<Text>()
  for at, annotator in annotators {
    invariant every earlier in 0..at {
      every span in annotators[earlier].spans { labels.has(span.label) }
    }

    for span in annotator.spans { labels.add(span.label) }
  }

  labels.keys().sorted()
}

pub fn find_label(labels: [Text], label: Str) -> Size? {
  proved require labels.is_sorted()

  claim result == labels.find(label)

  at = labels.partition_point(other => other < label)
  if at < labels.size and labels[at] == label { at } else { none }
}

fn read_sheet(length: Int, labels: [Text], at: Size, annotator: Annotator) -> Sheet fails Problem {
  proved require length >= 0, labels.is_sorted()
  proved require every span in annotator.spans { labels.has(span.label) }

  claim succeeds == is_valid_work(length, annotator)
  claim if succeeds {
    is_sheet_of(result, length, labels, annotator) and is_sound(result, at)
  }

  coverage = read_coverage(length, annotator)
  var marks = List<Mark>()
  for index, span in annotator.spans {
    if not (0 <= span.start < span.end <= length) { fail :bad_span(annotator.name, index) }
    extent: Extent = Stretch { start: span.start, end: span.end }

    // Either the span or the regions are wrong, and a guess at which would change the score.
    region = coverage.find_region(extent) else fail :unreviewed_span(annotator.name, index)
    label = find_label(labels, span.label) else panic("the labels are those of the spans")
    marks.push(Mark { annotator: at, index, extent, region: coverage.regions[region], label })
  }

  Sheet.new(coverage, marks)
}

fn read_coverage(length: Int, annotator: Annotator) -> Coverage fails Problem {
  proved require length >= 0

  claim succeeds == has_valid_regions(length, annotator)
  claim if succeeds { is_faithful(result, length, annotator) }

  everything: List<Stretch> = [Stretch { start: 0, end: length }]
  given = annotator.reviewed else everything
  var regions = List<Extent>()
  for index, region in given {
    invariant every position: Int {
      is_covered(regions, position) == is_covered(given[..index], position)
    }

    if not (0 <= region.start <= region.end <= length) { fail :bad_region(annotator.name, index) }
    if region.start < region.end { regions.push(region) }
  }

  Coverage.new(regions)
}

pub spec fn never_reviewed(annotator: Annotator, place: Stretch) -> Bool {
  annotator.reviewed is some(regions)
    and every region in regions { region.start == region.end or is_apart(region, place) }
}

pub spec fn has_reviewed(annotator: Annotator, position: Int) -> Bool {
  regions = annotator.reviewed else return true
  is_covered(regions, position)
}

// Whether someone reviewed a position, and has no span there with the label.
pub spec fn has_left_out(annotator: Annotator, label: Str, position: Int) -> Bool {
  has_reviewed(annotator, position) and not any span in annotator.spans {
    span.label == label and span.start <= position < span.end
  }
}

// How many of a span's positions someone reviewed.
pub spec fn reviewed_count(annotator: Annotator, span: Span) -> Int {
  range_list(span.start, span.end).count(position => has_reviewed(annotator, position))
}

// Whether the input has to be accepted.
pub spec fn is_valid(length: Int, annotators: [Annotator]) -> Bool {
  length >= 0 and every at, annotator in annotators {
    is_valid_work(length, annotator)
      and every earlier in 0..at { annotators[earlier].name != annotator.name }
  }
}

pub spec fn is_valid_work(length: Int, annotator: Annotator) -> Bool {
  has_valid_regions(length, annotator) and every span in annotator.spans {
    0 <= span.start < span.end <= length
      and every position in span.start..span.end { has_reviewed(annotator, position) }
  }
}

spec fn has_valid_regions(length: Int, annotator: Annotator) -> Bool {
  regions = annotator.reviewed else return true
  every region in regions { 0 <= region.start <= region.end <= length }
}

// Whether a checked text says just what the annotators did.
pub spec fn CheckedText.is_of(self, annotators: [Annotator]) -> Bool {
  @sheets.size == annotators.size
    and every at, sheet in @sheets { is_sheet_of(sheet, @length, @labels, annotators[at]) }
}

spec fn is_sheet_of(sheet: Sheet, length: Int, labels: [Text], annotator: Annotator) -> Bool {
  is_faithful(sheet.coverage, length, annotator)
    and sheet.marks.size == annotator.spans.size
    and every index, mark in sheet.marks {
      mark.extent.start == annotator.spans[index].start
        and mark.extent.end == annotator.spans[index].end
        and mark.extent.end <= length
        and labels.find(annotator.spans[index].label) == mark.label
    }
}

pub spec fn is_faithful(coverage: Coverage, length: Int, annotator: Annotator) -> Bool {
  every position: Int {
    coverage.has(position) == (0 <= position < length and has_reviewed(annotator, position))
  }
}

// Whether each mark knows where it's kept, and lies in the reviewed region that it names.
pub spec fn are_sound(sheets: [Sheet]) -> Bool {
  every at, sheet in sheets { is_sound(sheet, at) }
}

// Whether each mark's label is one of that many.
pub spec fn have_labels(sheets: [Sheet], count: Int) -> Bool {
  every sheet in sheets {
    every mark in sheet.marks { mark.label < count }
  }
}

pub spec fn is_kept_in(sheets: [Sheet], mark: Mark) -> Bool {
  mark.annotator < sheets.size
    and mark.index < sheets[mark.annotator].marks.size
    and sheets[mark.annotator].marks[mark.index] == mark
}

pub spec fn is_sound(sheet: Sheet, annotator: Int) -> Bool {
  every index, mark in sheet.marks {
    mark.annotator == annotator
      and mark.index == index
      and is_within(mark.extent, mark.region)
      and sheet.coverage.regions.has(mark.region)
  }
}

proof fn leaves_out_unreviewed(coverage: Coverage, length: Int, annotator: Annotator) {
  require is_faithful(coverage, length, annotator)

  claim every place: Extent {
    if never_reviewed(annotator, place) { coverage.misses(place) }
  }

  prove every place: Extent {
    every region in coverage.regions {
      is_apart(region, place) or coverage.has(max(region.start, place.start))
    }
  }
}

// A sheet's coverage counts what its annotator reviewed.
pub proof fn counts_reviewed(
  text: CheckedText,
  annotators: [Annotator],
  annotator: Int,
  span: Span,
) {
  require text.is_of(annotators), 0 <= annotator < annotators.size
  require 0 <= span.start, span.end <= text.length

  claim text.sheets[annotator].coverage.count_between(span.start, span.end)
    == reviewed_count(annotators[annotator], span)
}

// A sheet leaves out what its annotator did.
pub proof fn leaves_out_alike(
  text: CheckedText,
  annotators: [Annotator],
  annotator: Int,
  label: Str,
  number: Size,
  position: Int,
) {
  require text.is_of(annotators), 0 <= annotator < annotators.size
  require text.labels.find(label) == number, 0 <= position < text.length

  claim text.sheets[annotator].has_left_out(number, position)
    == has_left_out(annotators[annotator], label, position)
}
