import ../share/timetable
import ../share/timetable { plan }
import ./samples { starting_at }

fn at(text: Str) -> Moment { time.parse(text) else panic("not a time") }
fn on(text: Str) -> time.Date { time.Date.parse(text) else panic("not a date") }

// Shift 1 is the morning of Monday, March 1.
fn chicago_hours() -> Hours {
  Hours { first_day: on("2027-03-01"), zone: "America/Chicago", shifts: timetable.usual_shifts() }
}

fn chicago() -> Schedule { Schedule([(1, chicago_hours())]) }

fn describe(shift: Shift) -> Text {
  "{shift.day} {shift.name} {shift.starts.hour}-{shift.ends.hour}"
}

test "a night belongs to the day on which it starts, and is followed by the next morning" {
  expect describe(chicago().shift(3)) == "2027-03-01 Night 22-6"
  expect describe(chicago().shift(4)) == "2027-03-02 Morning 6-14"
  expect describe(chicago().shift(0)) == "2027-02-28 Night 22-6"
  expect chicago().open_shift(at("2027-03-02T03:00:00-06:00")) == 3
}

test "a report opens half an hour before its shift, by the store's clock" {
  expect chicago().open_shift(at("2027-03-01T13:29:59-06:00")) == 1
  expect chicago().open_shift(at("2027-03-01T13:30:00-06:00")) == 2
}

test "a report is late once its shift is over an hour old" {
  expect not chicago().is_late(2, at("2027-03-01T15:00:00-06:00"))
  expect chicago().is_late(2, at("2027-03-01T15:00:01-06:00"))
}

test "the night when the clocks go forward is an hour shorter" {
  night = chicago().first_shift_from(on("2027-03-14")) - 1
  expect chicago().start_of(night + 1) - chicago().start_of(night) == 7h
}

test "new hours take over with tomorrow's first shift" {
  shifts = [plan("Day", 7), plan("Late", 19)]
  (number, first_day) =
    chicago().takeover(at("2027-03-02T15:00:00-06:00"), "America/Chicago", shifts[0].starts)
  changed =
    Schedule([(1, chicago_hours()), (number, Hours { ..chicago_hours(), first_day, shifts })])
  expect describe(changed.shift(6)) == "2027-03-02 Night 22-7"
  expect describe(changed.shift(7)) == "2027-03-03 Day 7-19"
  expect describe(changed.shift(9)) == "2027-03-04 Day 7-19"
}

fn three_from(hour: FirstHour) -> List<ShiftPlan> {
  [plan("A", hour), plan("B", hour + 6), plan("C", hour + 12)]
}

test "whenever hours are saved, they begin on the first day that they can, and no day is lost" {
  old_hours = Hours { ..chicago_hours(), shifts: three_from(each(0, 1, 6)) }
  shifts = three_from(each(0, 1, 6))
  (new_zone, ahead) = each(("America/Chicago", 0), ("America/New_York", 1), ("America/Denver", -1))
  (before, midnight) = (Schedule([(1, old_hours)]), at("2027-03-03T00:00:00-06:00"))

  // It's too late for tomorrow once its first report has opened, by the old hours or the new.
  first_hour = min(old_hours.shifts[0].starts.hour, shifts[0].starts.hour - ahead)
  too_late = midnight + 1h * first_hour - 30m
  for quarters in 1..=96 {
    now = midnight - 15m * quarters
    (number, first_day) = before.takeover(now, new_zone, shifts[0].starts)
    expect first_day == on(if now < too_late { "2027-03-03" } else { "2027-03-04" })
    expect number == before.first_shift_from(first_day)
  }
}

table Place  | zone: Str {
  chicago    | "America/Chicago"
  london     | "Europe/London"
  kiritimati | "Pacific/Kiritimati"
  pago_pago  | "Pacific/Pago_Pago"
}

type Minutes = Int where 0 <= it <= 4_000
type FirstHour = Int where 0 <= it <= 11
data Change { after: Minutes, place: Place, first_hour: FirstHour, has_three: Bool }

fn shifts_for(change: Change) -> List<ShiftPlan> {
  var shifts: List<ShiftPlan> = [plan("A", change.first_hour), plan("B", change.first_hour + 10)]
  if change.has_three { shifts.push(plan("C", change.first_hour + 12)) }
  shifts
}

// The changes begin just before Chicago's clocks go forward, and may cross the date line.
test "whatever the changes, shifts stay in order, and none that has opened is moved" (
  changes: List<Change>,
) {
  var saved: List<(Int, Hours)> = [(1, chicago_hours())]
  var now = at("2027-03-12T00:00:00Z")
  for change in changes[..min(changes.size, 6)] {
    now = now + 1m * change.after
    (before, shifts) = (Schedule(saved), shifts_for(change))
    (number, first_day) = before.takeover(now, change.place.zone, shifts[0].starts)
    saved.retain(((first_shift, _)) => first_shift != number)
    saved.push((number, Hours { first_day, zone: change.place.zone, shifts }))

    (after, open) = (Schedule(saved), before.open_shift(now))
    expect after.open_shift(now) == open
    expect after.opening_of(open) <= now < after.opening_of(open + 1)
    for old_shift in open - 8..=open {
      expect after.start_of(old_shift) == before.start_of(old_shift)
    }

    for shift in open - 8..open + 16 {
      expect after.start_of(shift) < after.start_of(shift + 1)
      day = after.shift(shift).day
      expect after.first_shift_from(day) <= shift < after.first_shift_from(days_after(day, 1))
    }
  }
}

// Nobody waits if the wait would end by the time that the report opens.
fn expect_time_to_file(times: Schedule, shift: Int) {
  ends = times.end_of_wait(shift)
  if ends > times.opening_of(shift) {
    expect times.open_shift(ends) == shift and times.open_shift(ends + 15m - 1ms) == shift
  }
}

test "however short new hours leave a shift, whoever waits for its report has 15 minutes to file" {
  old_hours = Hours { ..chicago_hours(), shifts: [plan("Day", 9), starting_at(1439, "Last")] }
  for minutes in 0..=120 {
    shifts = [starting_at(minutes, "First"), plan("Day", 9)]
    new_hours = Hours { ..old_hours, first_day: on("2027-03-02"), shifts }
    expect_time_to_file(Schedule([(1, old_hours), (3, new_hours)]), 2)
  }
}

// Lord Howe's clocks move by half an hour, and Troll's by two hours.
test "so do they when the clocks change, whenever their shift starts" {
  (store_zone, day) = each(
    ("America/Chicago", "2027-03-14"),
    ("America/Chicago", "2027-11-07"),
    ("Australia/Lord_Howe", "2027-10-03"),
    ("Antarctica/Troll", "2027-03-28"),
  )

  for minutes in 0..=240 by 5 {
    shifts = [starting_at(minutes, "A"), starting_at(minutes + 120, "B")]
    changing = Schedule([(1, Hours { ..chicago_hours(), zone: store_zone, shifts })])
    first = changing.first_shift_from(on(day))
    for shift in first - 1..=first + 1 { expect_time_to_file(changing, shift) }
  }
}

test "a new store begins on the day of the shift that's under way, by its own clock" {
  now = at(
    each("2027-03-01T05:30:00-06:00", "2027-03-01T20:00:00-06:00", "2027-03-02T05:29:00-06:00")
  )
  expect opening_day(now, "America/Chicago", timetable.usual_shifts()) == on("2027-03-01")
}

expect chicago().open_shift(at("2027-02-01T00:00:00Z")) == 1

// The clocks skip 2:30 on March 14, and show 1:30 twice on November 7.
test "a shift that starts as the clocks change still gets its turn" {
  day = on(each("2027-03-14", "2027-11-07"))
  starts = time.TimeOfDay { hour: each(0, 1, 2, 3), minute: 30, second: 0, ms: 0 }
  soon_after = time.TimeOfDay { ..starts, hour: starts.hour + 2 }
  shifts = [ShiftPlan { name: "A", starts }, ShiftPlan { name: "B", starts: soon_after }]
  changing = Schedule([(1, Hours { ..chicago_hours(), shifts })])
  first = changing.first_shift_from(day)
  for shift in first - 2..first + 4 {
    expect changing.opening_of(shift) + 1h <= changing.opening_of(shift + 1)
    expect changing.open_shift(changing.opening_of(shift)) == shift
    expect changing.open_shift(changing.opening_of(shift) - 1s) == shift - 1
  }
}
