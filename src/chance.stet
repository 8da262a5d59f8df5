// Moves each person's marks to a random place, to show how well they'd agree by chance.
//
// Each stretch that a person reviewed along with someone else is a wheel of its own. So marks never
// drift into or out of a part that's left out of the comparison.

import ./markings { Mark, Sheet, are_well_formed }
import ./problems { Problem }
import ./stretches { Coverage, Extent, Stretch, is_within, overlap }
import ./wheels { Wheel }

pub fn shifted(sheets: [Sheet], random_below: fn(Int) -> Int) -> List<Sheet> fails Problem {
  proved require are_well_formed(sheets)

  claim never panics
  claim if succeeds {
    result.size == sheets.size and every at, sheet in result { is_shift_of(sheet, sheets[at]) }
  }

  claim if succeeds { are_well_formed(result) } else { fails :bad_random_number(_, _) }

  common = reviewed_twice(sheets)
  sheets.map(sheet => shifted_sheet(sheet, common, random_below))
}

// The positions that two or more people reviewed.
fn reviewed_twice(sheets: [Sheet]) -> Coverage {
  var common = List<Extent>(), furthest = 0
  for region in sheets.flat_map(sheet => sheet.coverage.regions).sorted_by(one => one.start) {
    end = min(region.end, furthest)
    if region.start < end { common.push(Stretch { start: region.start, end }) }
    furthest = max(furthest, region.end)
  }

  Coverage.new(common)
}

fn shifted_sheet(sheet: Sheet, common: Coverage, random_below: fn(Int) -> Int) -> Sheet
    fails Problem {
  proved require every at, mark in sheet.marks { mark.index == at }

  claim if succeeds { is_shift_of(result, sheet) } else { fails :bad_random_number(_, _) }

  Sheet.new(sheet.coverage, wheels.spin(sheet.marks, wheels_of(sheet, common), random_below))
}

// Which wheel a mark goes on. A label that fills a stretch goes round by itself, or other marks
// could break it up. The stretch's other marks share the wheel that has no filling label.
data WheelKey { extent: Extent, filling_label: Size? }

// They're in the text's order, so that the order of the spans doesn't change what's drawn for each.
// In one stretch, the shared wheel comes first, and then the others in the order of their labels.
fn wheels_of(sheet: Sheet, common: Coverage) -> List<Wheel> {
  proved require every at, mark in sheet.marks { mark.index == at }

  claim every wheel in result { wheel.is_of(sheet.marks) }

  var found = Map<WheelKey, Wheel>()
  for mark in sheet.marks {
    invariant every key, wheel in found { wheel.is_of(sheet.marks) and wheel.extent == key.extent }

    extent = wheel_of(mark, common) else continue
    is_filling = sheet.left_out(mark.label, extent) == 0
    key = WheelKey { extent, filling_label: if is_filling { mark.label } else { none } }
    found.get_or_insert(key, Wheel { extent, marks: [] }).marks.push(mark)
  }

  var keys = found.keys()
  keys.sort_by(key => {
    (key.extent.start, key.extent.end, key.filling_label is not none, key.filling_label else 0)
  })

  keys.map(key => found[key])
}

// Whether each mark has only been moved, and is still inside the region that it was in.
spec fn is_shift_of(moved: Sheet, sheet: Sheet) -> Bool {
  moved.coverage.regions == sheet.coverage.regions
    and moved.marks.size == sheet.marks.size
    and every at, mark in sheet.marks { wheels.is_shift_of(moved.marks[at], mark) }
}

// A mark that reaches where nobody else looked has no wheel, and stays while the others move.
fn wheel_of(mark: Mark, common: Coverage) -> Extent? {
  overlap(mark.region, common.regions[try common.find_region(mark.extent)])
}
