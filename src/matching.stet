// The best way to give each row at most one column, when each row can use only a few of them.
//
// This is the Hungarian method with shortest augmenting paths. graph.min_cost_assignment needs a
// cost for every row and column, which is too many for a long text.

// A column that a row could take, and what that would be worth.
pub data Offer { column: Size, gain: Int }

// Returns the offer that each row takes, if any. No column is taken twice, and the total gain is as
// high as it can be.
pub fn best_matching(offers: [List<Offer>], column_count: Size) -> List<Offer?> {
  var market = Market {
    taken: List.filled(offers.size, none),
    columns: List.filled(column_count, Column {}),
  }

  for row in 0..offers.size { market.admit(offers, row) }
  market.taken
}

// The prices are such that no row would rather have another column, or none, than what it has.
type Market { taken: List<Offer?>, columns: List<Column> }

data Column { price: Int = 0, holder: Size? = none }

// A row's giving up what it has for an offer, or for nothing. The loss is that of the whole chain
// of moves that leads here from the row that's being admitted.
data Move { row: Size, offer: Offer?, loss: Int }

// Of two equal moves, one that ends the chain comes first, which keeps the search short.
fn Market.is_better(self, a: Move, b: Move) -> Bool {
  a.loss < b.loss or (a.loss == b.loss and @evicted_by(a) is none and @evicted_by(b) is not none)
}

fn Market.evicted_by(self, move: Move) -> Size? { @columns[(try move.offer).column].holder }

// Adds a row, by the cheapest chain of moves in which each row evicts the next.
fn Market.admit(edit self, offers: [List<Offer>], new_row: Size) {
  var queue = Heap<Move>(), evictions = Map<Size, Move>()
  @queue_moves(edit queue, offers[new_row], new_row, 0)
  loop {
    move = queue.pop((a, b) => @is_better(a, b)) else panic("a row can always take nothing")
    evicted = @evicted_by(move) else return @apply(move, evictions)
    if evictions.has(evicted) { continue }
    evictions[evicted] = move
    held = @taken[evicted] else panic("a column's holder has taken it")
    profit = held.gain - @columns[held.column].price
    @queue_moves(edit queue, offers[evicted], evicted, move.loss + profit)
  }
}

// Queues all that a row could do next, where loss includes giving up what it has.
fn Market.queue_moves(self, edit queue: Heap<Move>, offers: [Offer], row: Size, loss: Int) {
  queue.push(Move { row, offer: none, loss }, (a, b) => @is_better(a, b))
  for offer in offers {
    profit = offer.gain - @columns[offer.column].price
    if profit > 0 {
      queue.push(Move { row, offer, loss: loss - profit }, (a, b) => @is_better(a, b))
    }
  }
}

// Raises the prices of the columns that were contested, and makes the chain's moves, last first.
fn Market.apply(edit self, last: Move, evictions: Map<Size, Move>) {
  for _, move in evictions {
    if move.offer is some(offer) { @columns[offer.column].price += last.loss - move.loss }
  }

  var move = last
  loop {
    @taken[move.row] = move.offer
    if move.offer is some(offer) { @columns[offer.column].holder = move.row }
    move = evictions.get(move.row) else return
  }
}
