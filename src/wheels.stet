// Moves marks within a stretch, without favoring any part of it.
//
// The marks go round as on a wheel, so they keep their spacing. But the wheel's end may cut a long
// one, and pushing that aside would crowd the ends, where long marks agree less than they do in
// random places. So the marks are then rearranged, in a way that's as likely as the way back.

import ./markings { Mark }
import ./problems { Problem }
import ./stretches { Extent, Stretch, is_within, length_of }

// Some of one person's marks, and the stretch that they have to stay in.
pub data Wheel { extent: Extent, marks: List<Mark> }

// An extent that lies inside no other on its wheel, with the marks that it holds. They move as one
// when the wheel's marks are rearranged.
data Nest { extent: Extent, marks: List<Mark> }

// Moves the marks of each wheel, in turn. Those that are on none stay where they are.
//
// The order of the turns is that of the draws, so a caller's seeded scores depend on it. The wheels
// go in the order given. The inner wheels that come of rearranging one go straight after it, from
// its last nest to its first.
pub fn spin(marks: [Mark], take wheels: List<Wheel>, random_below: fn(Int) -> Int) -> List<Mark>
    fails Problem {
  proved require every wheel in wheels { wheel.is_of(marks) }

  claim succeeds or fails :bad_random_number(_, _)
  claim if succeeds {
    result.size == marks.size and every at, mark in result { is_shift_of(mark, marks[at]) }
  }

  // This is a stack, whose last wheel is the next to turn.
  var waiting = wheels
  waiting.reverse()
  var moved = copy marks
  while waiting.pop() is some(wheel) {
    invariant every later in waiting { later.is_of(marks) }
    invariant moved.size == marks.size and every at, mark in moved { is_shift_of(mark, marks[at]) }

    offset = draw(length_of(wheel.extent), random_below)
    if wheel.can_turn(offset) {
      for mark in wheel.marks {
        moved[mark.index] = Mark { ..mark, extent: turned(mark.extent, wheel.extent, offset) }
      }

      continue
    }

    // A long mark can hardly move, so those inside it go round there, or they'd be stuck with it.
    for nest in rearranged(
      nests_of(wheel, proof_only(marks)),
      wheel.extent,
      random_below,
      proof_only(marks),
    ) {
      for mark in nest.marks { moved[mark.index] = mark }
      inner = nest.marks.filter(mark => mark.extent != nest.extent)
      if inner.size > 0 { waiting.push(Wheel { extent: nest.extent, marks: inner }) }
    }
  }

  moved
}

fn draw(limit: Int, random_below: fn(Int) -> Int) -> Int fails Problem {
  proved require limit > 0

  claim if succeeds { 0 <= result < limit } else { fails :bad_random_number(_, _) }

  number = random_below(limit)
  if not (0 <= number < limit) { fail :bad_random_number(number, limit) }
  number
}

// A mark is short if this many would fit on its wheel. Pushing one aside then adds only a few
// hundredths to the score of random marks.
const short_marks = 20

// Whether a turn cuts none but short marks, and those only if there's a blank to push them into.
fn Wheel.can_turn(self, offset: Int) -> Bool {
  proved require 0 <= offset < length_of(@extent)

  cut = @extent.end - offset
  var blank = length_of(@extent), cuts_any = false
  for Mark { extent, .. } in @marks {
    if blank > 0 { blank -= length_of(extent) }
    if not (extent.start < cut < extent.end) { continue }
    if length_of(extent) > length_of(@extent) / short_marks { return false }
    cuts_any = true
  }

  blank > 0 or not cuts_any
}

// An extent that would be cut in two by the wheel's end is kept whole, on the side that has more
// of it.
fn turned(extent: Extent, wheel: Extent, offset: Int) -> Extent {
  require wheel.start <= extent.start, extent.end <= wheel.end, 0 <= offset < length_of(wheel)

  claim result.end - result.start == extent.end - extent.start
  claim wheel.start <= result.start and result.end <= wheel.end

  // Unless the wheel's end cuts it, it goes just as far as the offset says.
  claim if extent.end + offset <= wheel.end { result.start == extent.start + offset }
  claim if extent.start + offset >= wheel.end {
    result.start == extent.start + offset - (wheel.end - wheel.start)
  }

  length = length_of(extent)
  to_end = wheel.end - extent.start
  landing = if offset < to_end { extent.start + offset } else { wheel.start + (offset - to_end) }
  room = wheel.end - landing
  start = if room >= length - room { min(landing, wheel.end - length) } else { wheel.start }
  Stretch { start, end: start + length }
}

// A mark that two nests hold goes with the later one.
fn nests_of(wheel: Wheel, marks: ProofOnly<[Mark]>) -> List<Nest> {
  proved require wheel.is_of(marks)

  claim are_nests(result, wheel.extent, marks) and (result.size > 0 or wheel.marks.size == 0)

  var nests = List<Nest>()
  sorted = wheel.marks.sorted_by(mark => (mark.extent.start, -mark.extent.end))
  for at, mark in sorted {
    invariant are_nests(nests, wheel.extent, marks) and (nests.size > 0 or at == 0)
    invariant every nest in nests {
      every later in at..sorted.size { nest.extent.start <= sorted[later].extent.start }
    }

    if nests.last() is some(last) and mark.extent.end <= last.extent.end {
      nests[nests.size - 1].marks.push(mark)
    } else {
      nests.push(Nest { extent: mark.extent, marks: [mark] })
    }
  }

  nests
}

// Splits the row of nests before one of them, swaps the two parts, and puts the row anywhere that
// it fits. The blank or the overlap at the split goes between the parts, so the row is as long as
// it was.
fn rearranged(
  take nests: List<Nest>,
  wheel: Extent,
  random_below: fn(Int) -> Int,
  marks: ProofOnly<[Mark]>,
) -> List<Nest> fails Problem {
  proved require nests.size > 0, are_nests(nests, wheel, marks)

  claim if succeeds {
    every nest in result { nest.is_of(marks) }
  } else {
    fails :bad_random_number(_, _)
  }

  row = nests.map(nest => nest.extent)
  length = row[row.size - 1].end - row[0].start
  split = draw(row.size, random_below)
  start = wheel.start + draw(length_of(wheel) - length + 1, random_below)
  for at in 0..row.size {
    by = if at < split { start + length - row[split - 1].end } else { start - row[split].start }
    nests[at].slide(by)
  }

  nests
}

fn Nest.slide(edit self, by: Int) {
  proved require 0 <= @extent.start + by, @extent.end + by <= Int.max_value()
  proved require every mark in @marks { is_within(mark.extent, @extent) }

  @extent = moved_by(@extent, by)
  for edit mark in @marks { mark.extent = moved_by(mark.extent, by) }
}

fn moved_by(extent: Extent, by: Int) -> Extent {
  proved require 0 <= extent.start + by, extent.end + by <= Int.max_value()

  Stretch { start: extent.start + by, end: extent.end + by }
}

// Whether a mark has only been moved, and is still inside the region that it was in.
pub spec fn is_shift_of(moved: Mark, mark: Mark) -> Bool {
  moved == Mark { ..mark, extent: moved.extent }
    and moved.extent.end - moved.extent.start == mark.extent.end - mark.extent.start
    and (moved == mark or is_within(moved.extent, mark.region))
}

pub spec fn Wheel.is_of(self, marks: [Mark]) -> Bool { holds_shifts(@extent, @marks, marks) }

spec fn Nest.is_of(self, marks: [Mark]) -> Bool { holds_shifts(@extent, @marks, marks) }

// Whether an extent holds shifts of some of the marks, and lies in their regions.
spec fn holds_shifts(extent: Extent, held: [Mark], marks: [Mark]) -> Bool {
  every mark in held {
    mark.index < marks.size
      and is_shift_of(mark, marks[mark.index])
      and is_within(mark.extent, extent)
      and is_within(extent, mark.region)
  }
}

// Whether some nests are in the order of both their starts and their ends, and may go anywhere in
// a wheel.
spec fn are_nests(nests: [Nest], wheel: Extent, marks: [Mark]) -> Bool {
  every at, nest in nests {
    nest.is_of(marks)
      and is_within(nest.extent, wheel)
      and (every mark in nest.marks { is_within(wheel, mark.region) })
      and every earlier in 0..at {
        nests[earlier].extent.start <= nest.extent.start
          and nests[earlier].extent.end <= nest.extent.end
      }
  }
}
