// One person's checked spans, as marks on a sheet. The rest of the package works on these.

import ./labeling { coverage_by_label, extents_by_label }
import ./outermost { Outermost, is_inside_one }
import ./passages { Passages }
import ./stretches { Coverage, Extent, Stretch, counted, holds, is_within }

// An annotator's span at some index, with the reviewed region of theirs that it lies in. The label
// is an index into its text's labels.
pub data Mark { annotator: Size, index: Size, extent: Extent, region: Extent, label: Size }

// One annotator's checked work, with a mark for each span, in the caller's order.
pub type Sheet {
  pub readonly coverage: Coverage,
  pub readonly marks: List<Mark>,
  // The positions that have each label.
  marked: Map<Size, Coverage>,
  outermost: Map<Size, Outermost>,
  pub readonly passages: Passages,
}
  claim every label: Size {
    every position: Int {
      (@marked.get(label) is some(own) and own.has(position)) == is_marked(@marks, label, position)
    }
  }
  claim every label: Size {
    every inner: Extent {
      (@outermost.get(label) is some(own) and is_inside_one(own.extents, inner))
        == is_inside_a_mark(@marks, label, inner)
    }
  }
  claim are_covered(@marks, @coverage)

pub fn Sheet.new(take coverage: Coverage, take marks: List<Mark>) -> Sheet {
  proved require are_covered(marks, coverage)

  claim result.coverage.regions == (old coverage).regions and result.marks == old marks

  extents = extents_by_label(marks, mark => mark.label, mark => mark.extent)
  marked = coverage_by_label(extents)
  var outermost = Map<Size, Outermost>()
  for label, own in extents {
    invariant every done: Size {
      every inner: Extent {
        (outermost.get(done) is some(one) and is_inside_one(one.extents, inner))
          == (not _rest.has(done) and is_inside_a_mark(marks, done, inner))
      }
    }

    outermost[label] = Outermost.new(own)
  }

  passages = Passages.new(coverage, marks)
  Sheet { coverage, marks, marked, outermost, passages }
}

// Whether a single mark with the label holds all of an extent.
pub fn Sheet.has_mark_around(self, label: Size, inner: Extent) -> Bool {
  claim result == is_inside_a_mark(@marks, label, inner)

  @outermost.get(label) is some(own) and own.has_one_around(inner)
}

pub spec fn is_inside_a_mark(marks: [Mark], label: Size, inner: Extent) -> Bool {
  any mark in marks { mark.label == label and is_within(inner, mark.extent) }
}

// How many of a stretch's positions were reviewed, and not given the label.
pub fn Sheet.left_out(self, label: Size, stretch: Stretch) -> Int {
  proved require stretch.start >= 0

  claim result == @count_left_out(label, stretch.start, stretch.end)
  claim 0 <= result <= max(stretch.end - stretch.start, 0)
  claim (result > 0) == @leaves_out_any(label, stretch.start, stretch.end)

  if stretch.start >= stretch.end { return 0 }
  extent: Extent = stretch
  proof counts_apart(self, label, extent.start, extent.end)
  prove every position in extent.start..extent.end {
    if @has_left_out(label, position) { @count_left_out(label, extent.start, extent.end) > 0 }
  } by {
    counted(extent.start, extent.end, position, one => @has_left_out(label, one))
  }

  @coverage.seen(extent) - (@marked.get(label)?.seen(extent) else 0)
}

pub spec fn Sheet.count_left_out(self, label: Size, start: Int, end: Int) -> Int {
  range_list(start, end).count(position => @has_left_out(label, position))
}

pub spec fn Sheet.leaves_out_any(self, label: Size, start: Int, end: Int) -> Bool {
  any position in start..end { @has_left_out(label, position) }
}

pub spec fn Sheet.has_left_out(self, label: Size, position: Int) -> Bool {
  @coverage.has(position) and not is_marked(@marks, label, position)
}

spec fn is_marked(marks: [Mark], label: Size, position: Int) -> Bool {
  any mark in marks { mark.label == label and holds(mark.extent, position) }
}

pub spec fn are_covered(marks: [Mark], coverage: Coverage) -> Bool {
  every mark in marks {
    is_within(mark.extent, mark.region) and coverage.regions.has(mark.region)
  }
}

proof fn counts_apart(sheet: Sheet, label: Size, start: Int, end: Int) {
  claim sheet.count_left_out(label, start, end)
    == sheet.coverage.count_between(start, end)
      - (sheet.marked.get(label)?.count_between(start, end) else 0)
}

// Whether each mark knows where it's kept, and lies in the reviewed region that it names.
pub spec fn are_well_formed(sheets: [Sheet]) -> Bool {
  every at, sheet in sheets { is_well_formed(sheet, at) }
}

// Whether each mark's label is one of that many.
pub spec fn have_labels(sheets: [Sheet], count: Int) -> Bool {
  every sheet in sheets {
    every mark in sheet.marks { mark.label < count }
  }
}

pub spec fn is_kept_in(sheets: [Sheet], mark: Mark) -> Bool {
  mark.annotator < sheets.size
    and mark.index < sheets[mark.annotator].marks.size
    and sheets[mark.annotator].marks[mark.index] == mark
}

pub spec fn is_well_formed(sheet: Sheet, annotator: Int) -> Bool {
  every index, mark in sheet.marks {
    mark.annotator == annotator
      and mark.index == index
      and is_within(mark.extent, mark.region)
      and sheet.coverage.regions.has(mark.region)
  }
}
