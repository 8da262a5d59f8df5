// Finds who reviewed anything near a place, so that work which is shared among thousands of people
// doesn't set each span against all of them.

import ./markings { Sheet }
import ./stretches { Extent, Stretch, contains, is_within, length_of }

// Everyone who reviewed some of an area, as indexes, in order.
pub data Onlookers { area: Extent, people: List<Size> }

pub spec fn Onlookers.is_of(self, sheets: [Sheet]) -> Bool {
  @people == range_list(0, sheets.size).filter(annotator => has_looked(sheets, annotator, @area))
}

pub spec fn has_looked(sheets: [Sheet], annotator: Int, area: Extent) -> Bool {
  sheets.get(annotator) is some(sheet) and not sheet.coverage.misses(area)
}

// Each level's area is half of the one before, and the first holds every position. They're kept
// from one place to the next, so it's quick if the places come in about the text's order.
pub type Lookout { levels: List<Onlookers> }

pub spec fn Lookout.is_of(self, sheets: [Sheet]) -> Bool {
  @levels.size > 0
    and @levels[0].area == everywhere
    and every level in @levels { level.is_of(sheets) }
}

const everywhere: Extent = Stretch { start: 0, end: Int.max_value() }

// It's quicker to ask this many people than to narrow them down.
const few = 8

pub fn Lookout.new(sheets: [Sheet]) -> Lookout {
  claim result.is_of(sheets)

  everyone: List<Size> = List.filled_by(sheets.size, annotator => annotator)
  prove everyone == range_list(0, sheets.size)
  Lookout {
    levels: [
      Onlookers { area: everywhere, people: those_who_looked(sheets, everyone, everywhere) },
    ],
  }
}

// The onlookers of some area that holds the place.
pub fn Lookout.near(edit self, sheets: [Sheet], place: Extent) -> Onlookers {
  proved require @is_of(sheets)

  claim @is_of(sheets) and result.is_of(sheets) and is_within(place, result.area)

  while not contains(@levels[@levels.size - 1].area, place) {
    invariant @is_of(sheets)
    decreases @levels.size

    _ = @levels.pop()
  }

  loop {
    invariant @is_of(sheets) and is_within(place, @levels[@levels.size - 1].area)
    decreases length_of(@levels[@levels.size - 1].area)

    level = @levels[@levels.size - 1]
    if level.people.size <= few { return level }
    area = half_that_holds(level.area, place) else return level
    narrower = Onlookers { area, people: those_who_looked(sheets, level.people, area) }
    proof narrowing(sheets, level, area)
    @levels.push(narrower)
  }
}

fn those_who_looked(sheets: [Sheet], people: [Size], area: Extent) -> List<Size> {
  proved require every annotator in people { annotator < sheets.size }

  claim result == people.filter(annotator => has_looked(sheets, annotator, area))

  people.filter(annotator => sheets[annotator].coverage.meets(area))
}

fn half_that_holds(area: Extent, place: Extent) -> Extent? {
  proved require is_within(place, area)

  claim if result is some(half) {
    is_within(place, half) and is_within(half, area) and half != area
  }

  middle = area.start + length_of(area) / 2
  if place.end <= middle { return Stretch { start: area.start, end: middle } }
  if area.start < middle <= place.start { Stretch { start: middle, end: area.end } } else { none }
}

proof fn narrowing(sheets: [Sheet], level: Onlookers, area: Extent) {
  require level.is_of(sheets), is_within(area, level.area)

  claim level.people.filter(annotator => has_looked(sheets, annotator, area))
    == range_list(0, sheets.size).filter(annotator => has_looked(sheets, annotator, area))

  same_without_others(sheets, level, annotator => has_looked(sheets, annotator, area))
}

// If only onlookers can pass a test, it's enough to try it on them.
pub proof fn same_without_others(sheets: [Sheet], nearby: Onlookers, passes: fn(Int) -> Bool) {
  require nearby.is_of(sheets)
  require every annotator in 0..sheets.size {
    has_looked(sheets, annotator, nearby.area) or not passes(annotator)
  }

  claim nearby.people.filter(one => passes(one)) == range_list(0, sheets.size).filter(passes)

  // An importer's proof needs these steps (slow/importer.sh).
  spec looked =
    range_list(0, sheets.size).filter(annotator => has_looked(sheets, annotator, nearby.area))
  filter_twice(
    range_list(0, sheets.size),
    annotator => has_looked(sheets, annotator, nearby.area),
    passes,
  )
  prove looked.filter(passes) == range_list(0, sheets.size).filter(passes)
  filters_alike(nearby.people, looked, passes)
}

// Likewise if only onlookers add anything to a sum.
pub proof fn sum_without_others(sheets: [Sheet], nearby: Onlookers, amount: fn(Int) -> Int) {
  require nearby.is_of(sheets)
  require every annotator in 0..sheets.size {
    has_looked(sheets, annotator, nearby.area) or amount(annotator) == 0
  }

  claim nearby.people.sum(one => amount(one)) == range_list(0, sheets.size).sum(amount)

  everyone = range_list(0, sheets.size)
  filter_sum(everyone, other => has_looked(sheets, other, nearby.area), amount)
  sum_same(
    everyone,
    other => if has_looked(sheets, other, nearby.area) { amount(other) } else { 0 },
    amount,
  )
}

proof fn filter_twice(values: [Int], first: fn(Int) -> Bool, second: fn(Int) -> Bool) {
  require every value in values { first(value) or not second(value) }

  claim values.filter(first).filter(second) == values.filter(second)

  if values.size > 0 { filter_twice(values[..values.size - 1], first, second) }
}

proof fn filters_alike(people: [Size], numbers: [Int], passes: fn(Int) -> Bool) {
  require people == numbers

  claim people.filter(one => passes(one)) == numbers.filter(passes)

  if people.size > 0 {
    filters_alike(people[..people.size - 1], numbers[..numbers.size - 1], passes)
  }
}
