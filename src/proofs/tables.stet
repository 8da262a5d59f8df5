// Why sorting and scoring the tallies doesn't change what they add up to.

part of tables

proof fn rows_add_up<Row: Exact>(
  rows: [Row],
  row_part: fn(Row) -> Disagreement,
  tallies: [Tally],
  tally_part: fn(Tally) -> Disagreement,
  times: Int,
  whole: Disagreement,
) {
  require rows.size == tallies.size, add_up(tallies, tally_part, times, whole)
  require every at, row in rows { row_part(row) == tally_part(tallies[at]) }

  claim add_up(rows, row_part, times, whole)
}
