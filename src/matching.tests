import random

fn offers_of(gains: [(Size, Int)]) -> List<Offer> {
  gains.map(((column, gain)) => Offer { column, gain })
}

fn columns_taken(offers: [List<Offer>]) -> List<Size?> {
  best_matching(offers, 2).map(taken => taken?.column)
}

test "a row gives up its first choice if that's better for all" {
  expect columns_taken([offers_of([(0, 9), (1, 8)]), offers_of([(0, 7)])]) == [some(1), some(0)]
}

test "a row goes without if making room for it would cost more than it brings" {
  expect columns_taken([offers_of([(0, 9), (1, 1)]), offers_of([(0, 7)])]) == [some(0), none]
}

// Tries everything.
fn highest_gain(offers: [List<Offer>], used: [Size]) -> Int {
  if offers.is_empty() { return 0 }
  var best = highest_gain(offers[1..], used)
  for offer in offers[0] {
    if used.has(offer.column) { continue }
    best = max(best, offer.gain + highest_gain(offers[1..], used + [offer.column]))
  }

  best
}

test "no matching gains more" (seed: u32) {
  var rng = random.new(seed)
  most_gain = [2, 10, 1000][rng.below(3)]
  offers = List.filled_by(6, _ => {
    columns: List<Size> = rng.sample([0, 1, 2, 3, 4], rng.below(5))
    columns.map(column => Offer { column, gain: rng.between(1, most_gain) })
  })

  matching = best_matching(offers, 5)
  for row, choice in matching {
    if choice is some(offer) { expect offers[row].has(offer) }
  }

  taken = matching.filter_map(choice => choice)
  expect Set.of(taken.map(offer => offer.column)).size == taken.size
  expect taken.sum(offer => offer.gain) == highest_gain(offers, [])
}
