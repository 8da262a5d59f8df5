// Why sorting and scoring the tallies doesn't change what they add up to.

part of tables

proof fn rows_add_up<Row: Exact>(
  rows: [Row],
  row_part: fn(Row) -> Disagreement,
  tallies: [Tally],
  tally_part: fn(Tally) -> Disagreement,
  times: Int,
  whole: Disagreement,
) {
  require rows.size == tallies.size, add_up(tallies, tally_part, times, whole)
  require every at, row in rows { row_part(row) == tally_part(tallies[at]) }

  claim add_up(rows, row_part, times, whole)

  sums_alike(
    rows,
    row => row_part(row).cost.boundary,
    tallies,
    one => tally_part(one).cost.boundary,
  )
  sums_alike(rows, row => row_part(row).cost.label, tallies, one => tally_part(one).cost.label)
  sums_alike(
    rows,
    row => row_part(row).cost.existence,
    tallies,
    one => tally_part(one).cost.existence,
  )
  sums_alike(rows, row => row_part(row).ceiling, tallies, one => tally_part(one).ceiling)
}

proof fn sums_alike<Row: Exact>(
  rows: [Row],
  row_amount: fn(Row) -> Int,
  tallies: [Tally],
  tally_amount: fn(Tally) -> Int,
) {
  require rows.size == tallies.size
  require every at, row in rows { row_amount(row) == tally_amount(tallies[at]) }

  claim rows.sum(row_amount) == tallies.sum(tally_amount)

  if rows.size > 0 {
    sums_alike(rows[..rows.size - 1], row_amount, tallies[..tallies.size - 1], tally_amount)
  }
}
