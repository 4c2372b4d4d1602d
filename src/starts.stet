// When problems start, by shift and by day of the week or area.
import ../share/ratings { Area }
import ../share/verdicts { Handover }
import ./schedule { Shift }

pub data Judged { shift: Shift, cashier_id: Text, handover: Handover }

// The problems that began on the shifts that have one name. `by_weekday` starts with Monday, and
// has none for a day on which no such shift was judged. `by_area` is in the order of `Area.all`.
pub data Starts {
  key shift_name: Text,
  judged: Int,
  total: Int,
  by_weekday: List<Int?>,
  by_area: List<Int>,
}

// The shifts come in the order of the day.
pub fn by_shift(judged: [Judged]) -> List<Starts> {
  var by_name = Map<Text, List<Judged>>()
  for one in judged.sorted_by(one => one.shift.starts) {
    by_name.get_or_insert(one.shift.name, []).push(one)
  }

  by_name.map((shift_name, shifts) => Starts {
    shift_name,
    judged: shifts.size,
    total: slips(shifts, Area.all),
    by_weekday: List.filled_by(7, i => slips_on(shifts, i + 1)),
    by_area: Area.all.map(area => slips(shifts, [area])),
  })
}

fn slips(shifts: [Judged], areas: [Area]) -> Int {
  shifts.sum(one => areas.count(area => one.handover.verdict(area) is :let_slip))
}

fn slips_on(shifts: [Judged], weekday: Int) -> Int? {
  on_that_day = shifts.filter(one => one.shift.day.weekday() == weekday)
  if on_that_day.is_empty() { none } else { slips(on_that_day, Area.all) }
}
