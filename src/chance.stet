// Moves each person's marks to a random place, to show how well they'd agree by chance.
//
// The marks go round as on a wheel, so they keep their number, lengths, labels and spacing. Each
// stretch that a person reviewed along with someone else is a wheel of its own. So marks never
// drift into or out of a part that's left out of the comparison.

import ./stretches { Coverage, Extent, Stretch, is_within, length_of, overlap }
import ./studies { Mark, Problem, Sheet, are_sound }

pub fn shifted(sheets: [Sheet], random_below: fn(Int) -> Int) -> List<Sheet> fails Problem {
  proved require are_sound(sheets)

  claim never panics
  claim if succeeds {
    result.size == sheets.size and every at, sheet in result { is_shift_of(sheet, sheets[at]) }
  }

  claim if succeeds { are_sound(result) } else { fails :bad_random_number(_, _) }

  common = reviewed_twice(sheets)
  sheets.map(sheet => shifted_sheet(sheet, common, random_below))
}

// The positions that two or more people reviewed.
fn reviewed_twice(sheets: [Sheet]) -> Coverage {
  var common = List<Extent>(), furthest = 0
  for region in sheets.flat_map(sheet => sheet.coverage.regions).sorted_by(one => one.start) {
    end = min(region.end, furthest)
    if region.start < end { common.push(Stretch { start: region.start, end }) }
    furthest = max(furthest, region.end)
  }

  Coverage.new(common)
}

fn shifted_sheet(sheet: Sheet, common: Coverage, random_below: fn(Int) -> Int) -> Sheet
    fails Problem {
  proved require every mark in sheet.marks { is_within(mark.extent, mark.region) }

  claim if succeeds { is_shift_of(result, sheet) } else { fails :bad_random_number(_, _) }

  // The numbers are drawn in the text's order, so that the order of the spans doesn't matter.
  var offsets = Map<Extent, Int>()
  wheels = sheet.marks.filter_map(mark => wheel_of(mark, common)).sorted_by(one => one.start)
  for at, wheel in wheels {
    invariant every earlier in 0..at { offsets.has(wheels[earlier]) }
    invariant every turning, offset in offsets { 0 <= offset < turning.end - turning.start }

    if offsets.has(wheel) { continue }
    offset = random_below(length_of(wheel))
    if not (0 <= offset < length_of(wheel)) { fail :bad_random_number(offset, length_of(wheel)) }
    offsets[wheel] = offset
  }

  marks = sheet.marks.map(mark => shifted_mark(mark, common, offsets))
  Sheet.new(sheet.coverage, marks)
}

fn shifted_mark(mark: Mark, common: Coverage, offsets: Map<Extent, Int>) -> Mark {
  proved require is_within(mark.extent, mark.region)
  proved require every wheel, offset in offsets { 0 <= offset < wheel.end - wheel.start }

  wheel = wheel_of(mark, common) else return mark
  offset = offsets.get(wheel) else panic("each wheel has an offset")
  Mark { ..mark, extent: turned(mark.extent, wheel, offset) }
}

// Whether each mark has only been moved, and is still inside the region that it was in.
spec fn is_shift_of(moved: Sheet, sheet: Sheet) -> Bool {
  moved.coverage.regions == sheet.coverage.regions
    and moved.marks.size == sheet.marks.size
    and every at, mark in sheet.marks {
      after = moved.marks[at]
      after == Mark { ..mark, extent: after.extent }
        and after.extent.end - after.extent.start == mark.extent.end - mark.extent.start
        and (after == mark or is_within(after.extent, mark.region))
    }
}

// A mark that reaches where nobody else looked has no wheel, and stays while the others move.
fn wheel_of(mark: Mark, common: Coverage) -> Extent? {
  overlap(mark.region, common.regions[try common.find_region(mark.extent)])
}

// An extent that would be cut in two by the wheel's end is kept whole, on the side that has more
// of it.
fn turned(extent: Extent, wheel: Extent, offset: Int) -> Extent {
  require wheel.start <= extent.start, extent.end <= wheel.end, 0 <= offset < length_of(wheel)

  claim result.end - result.start == extent.end - extent.start
  claim wheel.start <= result.start and result.end <= wheel.end

  // Unless the wheel's end cuts it, it goes just as far as the offset says.
  claim if extent.end + offset <= wheel.end { result.start == extent.start + offset }
  claim if extent.start + offset >= wheel.end {
    result.start == extent.start + offset - (wheel.end - wheel.start)
  }

  length = length_of(extent)
  to_end = wheel.end - extent.start
  landing = if offset < to_end { extent.start + offset } else { wheel.start + (offset - to_end) }
  room = wheel.end - landing
  start = if room >= length - room { min(landing, wheel.end - length) } else { wheel.start }
  Stretch { start, end: start + length }
}
