// The lemmas for the heat maps' claims.
part of starts

proof fn order_is_ignored(row: Starts, a: [Judged], b: [Judged]) {
  require is_permutation(a, b) and row.counts(a)
  claim row.counts(b)

  permutation_filter(a, b, one => is_same(one.shift.name, row.shift_name))
}

proof fn latest_of_own(row: Starts, judged: [Judged]) {
  require row.is_named_for_latest(judged.filter(one => is_same(one.shift.name, row.shift_name)))
  claim row.is_spelled_as_latest(judged)
}

proof fn latest_ignores_order(row: Starts, a: [Judged], b: [Judged]) {
  require is_permutation(a, b) and row.is_spelled_as_latest(a)
  claim row.is_spelled_as_latest(b)
}

proof fn cells_add_up(shifts: [Judged]) {
  claim shifts.sum(times_slipped)
    == slipped_on(shifts, 1)
      + slipped_on(shifts, 2)
      + slipped_on(shifts, 3)
      + slipped_on(shifts, 4)
      + slipped_on(shifts, 5)
      + slipped_on(shifts, 6)
      + slipped_on(shifts, 7)
  claim shifts.sum(times_slipped)
    == slipped_in(shifts, :shelves)
      + slipped_in(shifts, :coffee)
      + slipped_in(shifts, :trash)
      + slipped_in(shifts, :register)
}
