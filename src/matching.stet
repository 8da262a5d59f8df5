// The best way to give each row at most one column, when each row can use only a few of them.
//
// This is the Hungarian method with shortest augmenting paths. graph.min_cost_assignment needs a
// cost for every row and column, which is too many for a long text.

import ./totals

// A column that a row could take, and what that would be worth.
pub data Offer { column: Size, gain: Int }

// Returns the offer that each row takes, if any. No column is taken twice, and the total gain is as
// high as it can be.
pub fn best_matching(offers: [List<Offer>], column_count: Size) -> List<Offer?> {
  proved require are_within(offers, column_count)

  claim never panics except [totals.too_large]
  claim is_matching(result, offers)

  var market = Market {
    taken: List.filled(offers.size, none),
    columns: List.filled(column_count, Column {}),
  }

  for row in 0..offers.size { market.admit(offers, row) }

  market.taken
}

pub spec fn are_within(offers: [List<Offer>], column_count: Int) -> Bool {
  every own in offers {
    every offer in own { offer.column < column_count }
  }
}

// Whether each row takes one of its own offers or none, and no two take the same column.
pub spec fn is_matching(taken: [Offer?], offers: [List<Offer>]) -> Bool {
  taken.size == offers.size and every row, choice in taken {
    if choice is some(offer) {
      offers[row].has(offer)
        and every other, rival in taken { other == row or rival?.column != offer.column }
    }
  }
}

// The prices are such that no row would rather have another column, or none, than what it has.
type Market { taken: List<Offer?>, columns: List<Column> }

data Column { price: Int = 0, holder: Size? = none }

// A row's giving up what it has for an offer, or for nothing. The loss is that of the whole chain
// of moves that leads here from the row that's being admitted.
data Move { row: Size, offer: Offer?, loss: Int, evictions_before: ProofOnly<Int> }

// Of two equal moves, one that ends the chain comes first, which keeps the search short.
fn Market.is_better(self, a: Move, b: Move) -> Bool {
  a.loss < b.loss or (a.loss == b.loss and @ends_chain(a) and not @ends_chain(b))
}

// A queued move's column is proved to exist, but nothing tells the prover that a heap compares only
// its own items. Keeping this answer in the move made dense spans a quarter slower.
fn Market.ends_chain(self, move: Move) -> Bool {
  offer = move.offer else return true
  @columns.get(offer.column)?.holder is none
}

fn Market.evicted_by(self, move: Move) -> Size? {
  proved require if move.offer is some(offer) { offer.column < @columns.size }

  @columns[(try move.offer).column].holder
}

// Adds a row, by the cheapest chain of moves in which each row evicts the next.
fn Market.admit(edit self, offers: [List<Offer>], new_row: Size) {
  proved require new_row < offers.size, @is_settled(offers, new_row)

  claim @is_settled(offers, new_row + 1) and @columns.size == (old @columns).size

  var queue = Heap<Move>(), evictions = Map<Size, Move>()
  @queue_moves(edit queue, offers[new_row], new_row, 0, proof_only(0))
  loop {
    invariant any move in queue.items() { move.offer is none }
    invariant every move in queue.items() { follows(move, evictions, offers, new_row) }
    invariant @are_evictions(evictions, offers, new_row)

    move = queue.pop((a, b) => @is_better(a, b)) else panic("a row can always take nothing")
    evicted =
      @evicted_by(move) else return @apply(move, evictions, proof_only(offers), proof_only(new_row))
    if evictions.has(evicted) { continue }
    evictions[evicted] = move
    held = @taken[evicted] else panic("a column's holder has taken it")
    profit = totals.subtract(held.gain, @columns[held.column].price)
    @queue_moves(
      edit queue,
      offers[evicted],
      evicted,
      totals.add(move.loss, profit),
      proof_only(evictions.size),
    )
  }
}

// Queues all that a row could do next, where loss includes giving up what it has.
fn Market.queue_moves(
  self,
  edit queue: Heap<Move>,
  offers: [Offer],
  row: Size,
  loss: Int,
  evictions_before: ProofOnly<Int>,
) {
  proved require every offer in offers { offer.column < @columns.size }

  claim any move in queue.items() { move.offer is none }
  claim every move in queue.items() {
    (any earlier in (old queue).items() { identical(earlier, move) })
      or (move.row == row
        and move.evictions_before == evictions_before
        and if move.offer is some(offer) { offers.has(offer) })
  }

  queue.push(Move { row, offer: none, loss, evictions_before }, (a, b) => @is_better(a, b))
  for offer in offers {
    profit = totals.subtract(offer.gain, @columns[offer.column].price)
    if profit > 0 {
      queue.push(
        Move { row, offer, loss: totals.subtract(loss, profit), evictions_before },
        (a, b) => @is_better(a, b),
      )
    }
  }
}

// Raises the prices of the columns that were contested, and makes the chain's moves, last first.
fn Market.apply(
  edit self,
  last: Move,
  evictions: Map<Size, Move>,
  offers: ProofOnly<[List<Offer>]>,
  new_row: ProofOnly<Int>,
) {
  proved require 0 <= new_row < offers.size, @is_settled(offers, new_row)
  proved require @are_evictions(evictions, offers, new_row),
    follows(last, evictions, offers, new_row)
  proved require if last.offer is some(offer) { @columns[offer.column].holder is none }

  claim @is_settled(offers, new_row + 1) and @columns.size == (old @columns).size

  for _, move in evictions {
    if move.offer is some(offer) {
      edit price = @columns[offer.column].price
      price = totals.add(price, totals.subtract(last.loss, move.loss))
    }
  }

  var move = last
  loop {
    invariant @columns.size == (old @columns).size and @rows_agree(offers, new_row + 1)
    invariant follows(move, evictions, offers, new_row)
    invariant @taken[new_row] is none

    // The move's column is free, though it may still name the row that has just left it.
    invariant if move.offer is some(offer) {
      every choice in @taken { choice?.column != offer.column }
    }

    invariant every at in 0..@columns.size { move.offer?.column == at or @column_agrees(at) }

    // The rows that come earlier in the chain haven't moved yet.
    invariant every row, eviction in evictions {
      eviction.evictions_before >= move.evictions_before or @taken[row] == (old @taken)[row]
    }

    @taken[move.row] = move.offer
    if move.offer is some(offer) { @columns[offer.column].holder = move.row }
    move = evictions.get(move.row) else return
  }
}

// Whether the rows and the columns agree on who has what, once some rows have been admitted.
spec fn Market.is_settled(self, offers: [List<Offer>], admitted: Int) -> Bool {
  @rows_agree(offers, admitted) and every at in 0..@columns.size { @column_agrees(at) }
}

spec fn Market.rows_agree(self, offers: [List<Offer>], admitted: Int) -> Bool {
  @taken.size == offers.size and are_within(offers, @columns.size) and every row, choice in @taken {
    if choice is some(offer) {
      row < admitted and offers[row].has(offer) and @holder_of(offer) == row
    }
  }
}

spec fn Market.holder_of(self, offer: Offer) -> Size? { @columns.get(offer.column)?.holder }

spec fn Market.column_agrees(self, at: Int) -> Bool {
  if @columns.get(at)?.holder is some(row) { row < @taken.size and @taken[row]?.column == at }
}

// Whether a move is open to its row, which is the new one or was evicted earlier.
spec fn follows(
  move: Move,
  evictions: Map<Size, Move>,
  offers: [List<Offer>],
  new_row: Int,
) -> Bool {
  move.row < offers.size
    and (if move.offer is some(offer) { offers[move.row].has(offer) })
    and move.evictions_before <= evictions.size
    and (move.row == new_row
      or (evictions.get(move.row) is some(cause)
        and cause.evictions_before < move.evictions_before))
}

spec fn Market.are_evictions(
  self,
  evictions: Map<Size, Move>,
  offers: [List<Offer>],
  new_row: Int,
) -> Bool {
  every row, move in evictions {
    follows(move, evictions, offers, new_row)
      and move.offer is some(offer)
      and @holder_of(offer) == row
  }
}
