// The shifts that make up a store's day.
import time
import unicode

pub const min_shifts = 2
pub const max_shifts = 4

// A clock change can take an hour out of a shift, and this keeps such a shift from vanishing.
const min_length_ms = 2h.ms()

pub type ShiftName = Text
  where not it.is_blank() and it.char_count() <= 20, "Enter a name of up to 20 characters."

// Two names are for the same shift just when they have the same key, which ignores capitals and the
// spaces at their ends.
pub fn shift_key(name: Str) -> Text { unicode.name_key(name) }

// A shift lasts until the next one starts.
pub data ShiftPlan { name: ShiftName, starts: time.TimeOfDay }

// Says why these shifts don't make a day, or returns none if they do. They have to be in order.
pub fn flaw(shifts: [ShiftPlan]) -> Str? {
  // A day that's accepted has two to four shifts, and each lasts two hours or more.
  claim if result is none {
    2 <= shifts.size <= 4 and every i in 0..shifts.size { length_ms(shifts, i) >= 7_200_000 }
  }

  if not min_shifts <= shifts.size <= max_shifts { return "A day needs two to four shifts." }
  if Set.of(shifts.map(shift => shift_key(shift.name))).size < shifts.size {
    return "Give each shift a different name."
  }

  var starts = shifts.map(shift => shift.starts.ms_since_midnight())
  starts.push(starts[0] + 24h.ms())
  for i in 1..starts.size {
    if starts[i] - starts[i - 1] < min_length_ms {
      return "Shifts have to start at least two hours apart."
    }
  }

  none
}

// The last shift runs until the next day's first.
spec fn length_ms(shifts: [ShiftPlan], i: Int) -> Int {
  ends = if i + 1 < shifts.size {
    shifts[i + 1].starts.ms_since_midnight()
  } else {
    shifts[0].starts.ms_since_midnight() + 86_400_000
  }

  ends - shifts[i].starts.ms_since_midnight()
}

pub fn plan(name: ShiftName, hour: time.Hour) -> ShiftPlan {
  ShiftPlan { name, starts: time.TimeOfDay { hour, minute: 0, second: 0, ms: 0 } }
}

// What a new store is offered.
pub fn usual_shifts() -> List<ShiftPlan> {
  [plan("Morning", 6), plan("Afternoon", 14), plan("Night", 22)]
}

expect shift_key(" NIGHT\u{a0}") == shift_key("Night")
expect shift_key("Late night") != shift_key("Latenight")

expect flaw(usual_shifts()) is none
expect flaw([plan("Open", 0), plan("Close", 22)]) is none
expect flaw([]) == "A day needs two to four shifts."
expect flaw([plan("Day", 6)]) == "A day needs two to four shifts."
expect flaw([plan("Day", 6), plan("day", 18)]) == "Give each shift a different name."
expect flaw([plan("A", 6), plan("B", 7)]) == "Shifts have to start at least two hours apart."
expect flaw([plan("A", 0), plan("B", 23)]) == "Shifts have to start at least two hours apart."
expect flaw([plan("A", 14), plan("B", 6)]) is not none
