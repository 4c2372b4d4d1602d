// The ways to change the tables. Each refuses in words that the person will understand.
part of state

pub fn State.set_hours(edit self, tx: saved_state.Tx, zone: Text, shifts: List<ShiftPlan>) {
  if timetable.flaw(shifts) is some(reason) { fail calls.invalid(reason) }
  @hours.put(1, Hours { first_day: time.date(tx.now), zone, shifts })
}
