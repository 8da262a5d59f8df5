// Checks what the caller passes in for one text, and turns it into sheets.

import ./annotations {
  Annotator, Span, has_left_out, has_reviewed, has_valid_regions, is_valid, is_valid_work,
  reviewed_count,
}
import ./markings { Mark, Sheet, are_well_formed, is_well_formed }
import ./problems { Problem }
import ./stretches { Coverage, Extent, Stretch, is_covered }

// The work on one text, with a sheet for each annotator, in the caller's order. The labels are
// sorted.
pub data CheckedText { length: Int, sheets: List<Sheet>, labels: List<Text> }

pub fn CheckedText.new(length: Int, annotators: [Annotator]) -> CheckedText fails Problem {
  claim never panics
  claim succeeds == is_valid(length, annotators)
  claim if succeeds { result.length == length and result.is_of(annotators) }
  claim if succeeds { are_well_formed(result.sheets) and result.labels.is_sorted() }

  if length < 0 { fail :negative_length(length) }

  // Someone who was passed twice would agree with themselves, and raise the score.
  var names = Set<Text>()
  for at, annotator in annotators {
    invariant every name: Text {
      names.has(name) == any earlier in 0..at { annotators[earlier].name == name }
    }

    if names.has(annotator.name) { fail :repeated_name(annotator.name) }
    names.add(annotator.name)
  }

  labels = sorted_labels(annotators)
  var sheets = List<Sheet>()
  for at, annotator in annotators { sheets.push(read_sheet(length, labels, at, annotator)) }
  CheckedText { length, sheets, labels }
}

fn sorted_labels(annotators: [Annotator]) -> List<Text> {
  claim result.is_sorted()
  claim every annotator in annotators {
    every span in annotator.spans { result.has(span.label) }
  }

  var labels = Set<Text>()
  for at, annotator in annotators {
    invariant every earlier in 0..at {
      every span in annotators[earlier].spans { labels.has(span.label) }
    }

    for span in annotator.spans { labels.add(span.label) }
  }

  labels.keys().sorted()
}

pub fn find_label(labels: [Text], label: Str) -> Size? {
  proved require labels.is_sorted()

  claim result == labels.find(label)

  at = labels.partition_point(other => other < label)
  if at < labels.size and labels[at] == label { at } else { none }
}

fn read_sheet(length: Int, labels: [Text], at: Size, annotator: Annotator) -> Sheet fails Problem {
  proved require length >= 0, labels.is_sorted()
  proved require every span in annotator.spans { labels.has(span.label) }

  claim succeeds == is_valid_work(length, annotator)
  claim if succeeds {
    is_sheet_of(result, length, labels, annotator) and is_well_formed(result, at)
  }

  coverage = read_coverage(length, annotator)
  var marks = List<Mark>()
  for index, span in annotator.spans {
    if not (0 <= span.start < span.end <= length) { fail :bad_span(annotator.name, index) }
    extent: Extent = Stretch { start: span.start, end: span.end }

    // Either the span or the regions are wrong, and a guess at which would change the score.
    region = coverage.find_region(extent) else fail :unreviewed_span(annotator.name, index)
    label = find_label(labels, span.label) else panic("the labels are those of the spans")
    marks.push(Mark { annotator: at, index, extent, region: coverage.regions[region], label })
  }

  Sheet.new(coverage, marks)
}

fn read_coverage(length: Int, annotator: Annotator) -> Coverage fails Problem {
  proved require length >= 0

  claim succeeds == has_valid_regions(length, annotator)
  claim if succeeds { is_faithful(result, length, annotator) }

  everything: List<Stretch> = [Stretch { start: 0, end: length }]
  given = annotator.reviewed else everything
  var regions = List<Extent>()
  for index, region in given {
    invariant every position: Int {
      is_covered(regions, position) == is_covered(given[..index], position)
    }

    if not (0 <= region.start <= region.end <= length) { fail :bad_region(annotator.name, index) }
    if region.start < region.end { regions.push(region) }
  }

  Coverage.new(regions)
}

// Whether a checked text says just what the annotators did.
pub spec fn CheckedText.is_of(self, annotators: [Annotator]) -> Bool {
  @sheets.size == annotators.size
    and every at, sheet in @sheets { is_sheet_of(sheet, @length, @labels, annotators[at]) }
}

spec fn is_sheet_of(sheet: Sheet, length: Int, labels: [Text], annotator: Annotator) -> Bool {
  is_faithful(sheet.coverage, length, annotator)
    and sheet.marks.size == annotator.spans.size
    and every index, mark in sheet.marks {
      mark.extent.start == annotator.spans[index].start
        and mark.extent.end == annotator.spans[index].end
        and mark.extent.end <= length
        and labels.find(annotator.spans[index].label) == mark.label
    }
}

pub spec fn is_faithful(coverage: Coverage, length: Int, annotator: Annotator) -> Bool {
  every position: Int {
    coverage.has(position) == (0 <= position < length and has_reviewed(annotator, position))
  }
}

// A sheet's coverage counts what its annotator reviewed.
pub proof fn counts_reviewed(
  text: CheckedText,
  annotators: [Annotator],
  annotator: Int,
  span: Span,
) {
  require text.is_of(annotators), 0 <= annotator < annotators.size
  require 0 <= span.start, span.end <= text.length

  claim text.sheets[annotator].coverage.count_between(span.start, span.end)
    == reviewed_count(annotators[annotator], span)
}

// A sheet leaves out what its annotator did.
pub proof fn leaves_out_alike(
  text: CheckedText,
  annotators: [Annotator],
  annotator: Int,
  label: Str,
  number: Size,
  position: Int,
) {
  require text.is_of(annotators), 0 <= annotator < annotators.size
  require text.labels.find(label) == number, 0 <= position < text.length

  claim text.sheets[annotator].has_left_out(number, position)
    == has_left_out(annotators[annotator], label, position)
}
