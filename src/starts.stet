// When problems start, by shift and by day of the week or area.
part proofs/starts

import unicode
import ../share/ratings { Area }
import ../share/timetable { shift_key }
import ./history { Judged }

// The problems that began on the shifts that have one name, whatever its capitals or the spaces at
// its ends. `by_weekday` starts with Monday, and has none for a day on which no such shift was
// judged. `by_area` is in the order of `Area.all`.
pub data Starts {
  key shift_name: Text,
  judged: Int,
  total: Int,
  by_weekday: List<Int?>,
  by_area: List<Int>,
}

// The shifts come in the order of the day.
pub fn by_shift(judged: [Judged]) -> List<Starts> {
  claim are_starts_of(result, judged)
  claim result.sum(row => row.total) == judged.sum(times_slipped)

  in_order = judged.sorted_by(one => one.shift.starts)
  by_name = in_order.group_by(one => shift_key(one.shift.name))
  rows = by_name.map((_, shifts) => row_of(shifts))
  prove every i, row in rows { shift_key(row.shift_name) == by_name.entry_list()[i].key }

  prove every one in in_order { rows.any(row => is_same(row.shift_name, one.shift.name)) }
  prove every row in rows { row.counts(in_order) }
  prove every row in rows {
    row.is_named_for_latest(in_order.filter(one => is_same(one.shift.name, row.shift_name)))
  }

  prove every row in rows { row.is_spelled_as_latest(in_order) } by { latest_of_own(row, in_order) }

  prove every row in rows { row.counts(judged) and row.is_spelled_as_latest(judged) } by {
    order_is_ignored(row, in_order, judged)
    latest_ignores_order(row, in_order, judged)
  }

  proof sum_by_groups(in_order, one => shift_key(one.shift.name), by_name, times_slipped)
  prove rows.sum(row => row.total)
    == by_name.entry_list().sum(entry => entry.value.sum(times_slipped))
  rows
}

// The shift that has the most slips for each time that it's judged.
pub fn worst(rows: [Starts]) -> Starts? {
  claim if result is some(row) {
    any i in 0..rows.size { rows[i] == row and stands_out(rows, i) }
  }

  claim if result is none {
    every i in 0..rows.size { not stands_out(rows, i) }
  }

  if rows.size < 2 { return none }
  for row in rows {
    if rows.count(other => row.slips_more_than(other)) == rows.size - 1 { return row }
  }

  none
}

// Multiplying out keeps a tie exact.
fn Starts.slips_more_than(self, other: Starts) -> Bool {
  @total * other.judged > other.total * @judged
}

fn row_of(shifts: List<Judged>) -> Starts {
  claim result.sums_up(shifts)
  claim result.is_named_for_latest(shifts)

  latest = shifts.max_by(one => one.shift.number) else panic("a name has at least one shift")
  proof cells_add_up(shifts)
  Starts {
    shift_name: latest.shift.name,
    judged: shifts.size,
    total: slips(shifts),
    by_weekday: List.filled_by(7, i => slips_on(shifts, i + 1)),
    by_area: Area.all.map(area => shifts.count(one => one.handover.verdict(area) is :let_slip)),
  }
}

fn slips(shifts: [Judged]) -> Int {
  claim result == shifts.sum(times_slipped)

  shifts.sum(one => Area.all.count(area => one.handover.verdict(area) is :let_slip))
}

fn slips_on(shifts: [Judged], weekday: Int) -> Int? {
  claim (result else 0) == slipped_on(shifts, weekday)
  claim (result is none) == every one in shifts { one.shift.day.weekday() != weekday }

  on_that_day = shifts.filter(one => one.shift.day.weekday() == weekday)
  if on_that_day.is_empty() { none } else { slips(on_that_day) }
}

// ## What the claims mean

// Each shift's name has one row, which counts the shifts that have that name and no others. It's
// spelled as on the latest of them.
pub spec fn are_starts_of(rows: [Starts], judged: [Judged]) -> Bool {
  has_every_name = every one in judged { rows.any(row => is_same(row.shift_name, one.shift.name)) }
  has_no_repeats = every j in 0..rows.size {
    every i in 0..j { not is_same(rows[i].shift_name, rows[j].shift_name) }
  }

  has_every_name
    and has_no_repeats
    and every row in rows { row.counts(judged) and row.is_spelled_as_latest(judged) }
}

// The roster takes these for one name.
spec fn is_same(name: Str, other: Str) -> Bool { unicode.name_key(name) == unicode.name_key(other) }

spec fn Starts.is_spelled_as_latest(self, judged: [Judged]) -> Bool {
  any latest in judged {
    latest.shift.name == @shift_name and every one in judged {
      if is_same(one.shift.name, @shift_name) { one.shift.number <= latest.shift.number }
    }
  }
}

spec fn Starts.is_named_for_latest(self, own: [Judged]) -> Bool {
  any latest in own {
    latest.shift.name == @shift_name
      and every one in own { one.shift.number <= latest.shift.number }
  }
}

// There's another shift to compare it with, and each of them has fewer slips per judged shift.
spec fn stands_out(rows: [Starts], i: Int) -> Bool {
  rows.size >= 2 and every j, other in rows {
    j == i or rows[i].total * other.judged > other.total * rows[i].judged
  }
}

spec fn Starts.counts(self, judged: [Judged]) -> Bool {
  @sums_up(judged.filter(one => is_same(one.shift.name, @shift_name)))
}

// Each slip is in the cell for its own weekday and the cell for its own area, and each heat map
// adds up to the row's total.
spec fn Starts.sums_up(self, own: [Judged]) -> Bool {
  has_right_days = @by_weekday.size == 7 and every i, cell in @by_weekday {
    (cell else 0) == slipped_on(own, i + 1)
      and (cell is none) == every one in own { one.shift.day.weekday() != i + 1 }
  }

  has_right_areas = @by_area.size == 4
    and every area: Area { @by_area[Int(area)] == slipped_in(own, area) }
  adds_up = @by_weekday.sum(cell => cell else 0) == @total and @by_area.sum() == @total
  @judged == own.size
    and @total == own.sum(times_slipped)
    and has_right_days
    and has_right_areas
    and adds_up
}

pub spec fn times_slipped(one: Judged) -> Int { one.handover.times(:let_slip) }

spec fn slipped_on(shifts: [Judged], weekday: Int) -> Int {
  shifts.sum(one => if one.shift.day.weekday() == weekday { times_slipped(one) } else { 0 })
}

spec fn slipped_in(shifts: [Judged], area: Area) -> Int {
  shifts.count(one => one.handover.verdict(area) is :let_slip)
}
