// When each shift is. Shifts are numbered one after another, through every change of hours, so
// "the next shift" is always `number + 1`, and nothing else has to know about days or clocks.
import time
import tzdata
import unicode
import zone { LocalTime, Zone }
import ../share/timetable { ShiftPlan, max_shifts, min_shifts, shift_key }

// A cashier who comes in a little early can file at once.
const opens_early_by = 30m

// A cashier who stays on, or who covers, waits this far into the shift for the next one to turn up.
const wait_ends_after = 30m

// Even in a short shift, they're then left this long to file.
const least_time_to_file = 15m

// After this long, a report may no longer show the store as the last shift left it.
const late_after = 1h

// The store's time zone and shifts, from `first_day` on.
pub data Hours { first_day: time.Date, zone: Text, shifts: List<ShiftPlan> }
  where min_shifts <= @shifts.size <= max_shifts

// A shift as the store's own clock and calendar have it.
pub data Shift {
  key number: Int,
  day: time.Date,
  name: Text,
  starts: time.TimeOfDay,
  ends: time.TimeOfDay,
}

// A run of days that have the same hours.
type Era { first_shift: Int, first_day: time.Date, zone: Zone, shifts: List<ShiftPlan> }

// The first era also covers the days before it, and the last one goes on for ever.
pub type Schedule { eras: List<Era> }

// Takes each set of hours in order, with the number of its first shift. There has to be one.
pub fn Schedule.new(saved: [(Int, Hours)]) -> Schedule {
  claim result.is_made_of(saved)

  Schedule {
    eras: saved.map(((first_shift, hours)) => Era {
      first_shift,
      first_day: hours.first_day,
      zone: load_zone(hours.zone),
      shifts: hours.shifts,
    }),
  }
}

pub fn is_zone(name: Str) -> Bool { tzdata.load(name) is not none }

fn load_zone(name: Str) -> Zone {
  tzdata.load(name) else panic("a zone is tested when it's set")
}

pub fn days_after(day: time.Date, count: Int) -> time.Date {
  day.plus_days(count) else panic("the store's days are all near today")
}

// When the clocks skip a time or show it twice, this picks one moment for it.
fn moment_of(store_zone: Zone, day: time.Date, of_day: time.TimeOfDay) -> Moment {
  match store_zone.to_moment(LocalTime { date: day, time: of_day }) {
    :unique(moment) | :ambiguous(moment, _) | :skipped(_, moment) => moment
  }
}

fn Era.day_of(self, number: Int) -> time.Date {
  days_after(@first_day, (number - @first_shift).floor_div(@shifts.size))
}

fn Era.plan_of(self, number: Int) -> read ShiftPlan {
  @shifts[(number - @first_shift).floor_mod(@shifts.size)]
}

fn Schedule.era_of(self, number: Int) -> read Era {
  @eras[@eras.find_last_where(era => era.first_shift <= number) else 0]
}

pub fn Schedule.start_of(self, number: Int) -> Moment {
  era = @era_of(number)
  moment_of(era.zone, era.day_of(number), era.plan_of(number).starts)
}

pub fn Schedule.opening_of(self, number: Int) -> Moment { @start_of(number) - opens_early_by }

// From then on anyone may file the report, even if they filed the one before or aren't on its
// shift.
pub fn Schedule.end_of_wait(self, number: Int) -> Moment {
  min(@start_of(number) + wait_ends_after, @opening_of(number + 1) - least_time_to_file)
}

pub fn Schedule.is_wait_cut_short(self, number: Int) -> Bool {
  @end_of_wait(number) < @start_of(number) + wait_ends_after
}

pub fn Schedule.is_late(self, number: Int, filed_at: Moment) -> Bool {
  claim result == (filed_at > @start_of(number) + 1h)

  filed_at > @start_of(number) + late_after
}

// What the store's clock showed at a moment, in the time zone that it had for this shift.
pub fn Schedule.clock(self, number: Int, moment: Moment) -> LocalTime {
  @era_of(number).zone.to_local(moment)
}

pub fn Schedule.shift(self, number: Int) -> Shift {
  claim result.number == number

  era = @era_of(number)
  plan = era.plan_of(number)
  ends = @clock(number, @start_of(number + 1)).time
  Shift { number, day: era.day_of(number), name: plan.name, starts: plan.starts, ends }
}

// The first shift that starts on this day or later.
pub fn Schedule.first_shift_from(self, day: time.Date) -> Int {
  index = @eras.find_last_where(era => era.first_day <= day) else 0
  era = @eras[index]
  number = era.first_shift + time.days_between(era.first_day, day) * era.shifts.size

  // A move to another time zone can leave out a day.
  if @eras.get(index + 1) is some(next) { min(number, next.first_shift) } else { number }
}

// The shifts that start on this day, in order.
pub fn Schedule.shifts_on(self, day: time.Date) -> List<Shift> {
  claim every one in result { identical(one, @shift(one.number)) }

  var shifts = List<Shift>()
  for number in @first_shift_from(day)..@first_shift_from(days_after(day, 1)) {
    shifts.push(@shift(number))
  }

  shifts
}

// The number of the shift that has this day and name, by `shift_key`.
pub fn Schedule.find(self, day: time.Date, name: Str) -> Int? {
  claim if result is some(number) { @is_called(number, day, name) }

  wanted = shift_key(name)
  @shifts_on(day).first_where(shift => shift.day == day and shift_key(shift.name) == wanted)?.number
}

// The date on the store's own calendar.
pub fn Schedule.today(self, now: Moment) -> time.Date { @clock(@open_shift(now), now).date }

// The one shift whose report can be filed at this moment.
pub fn Schedule.open_shift(self, now: Moment) -> Int {
  // Apart from a new store's first, no report opens more than half an hour before its shift.
  claim @begins_by(result)
  claim result == @eras[0].first_shift or @start_of(result) - 30m <= now

  // A shift from before the first hours would move if those were replaced, so none is ever open.
  max(@last_to_open(now), @eras[0].first_shift)
}

fn Schedule.last_to_open(self, now: Moment) -> Int {
  // No time zone is two days ahead of UTC, so this starts from a shift that's still to come.
  var number = @first_shift_from(days_after(time.date(now), 3))
  while @opening_of(number) > now { number -= 1 }
  number
}

// The day on which a new store's hours begin, which is that of the shift that's under way.
pub fn opening_day(now: Moment, store_zone: Text, shifts: List<ShiftPlan>) -> time.Date {
  trial = Schedule([(1, Hours { first_day: time.date(now), zone: store_zone, shifts })])
  trial.shift(trial.last_to_open(now)).day
}

// Says where new hours take over: at which shift, and on which day. That's tomorrow's first shift,
// unless its report is open already, by the old hours or the new. The old hours then run on for
// another day.
pub fn Schedule.takeover(
  self,
  now: Moment,
  new_zone: Str,
  first_start: time.TimeOfDay,
) -> (Int, time.Date) {
  claim result.0 > @open_shift(now)

  (today, open) = (@today(now), @open_shift(now))
  newest_era = @eras[@eras.size - 1]
  store_zone = load_zone(new_zone)
  var number = max(@first_shift_from(days_after(today, 1)), newest_era.first_shift)
  loop {
    // After a move to the east, the next day could begin before the shift that it has to follow.
    var day = days_after(@shift(number - 1).day, 1)
    while moment_of(store_zone, day, first_start) <= @start_of(number - 1) {
      day = days_after(day, 1)
    }

    new_opening = moment_of(store_zone, day, first_start) - opens_early_by
    if number > open and now < new_opening { return (number, day) }
    number = @first_shift_from(days_after(@shift(number).day, 1))
  }
}

// ## What the claims mean

pub spec fn Schedule.is_made_of(self, saved: [(Int, Hours)]) -> Bool {
  @eras.size == saved.size and every i, era in @eras {
    (first_shift, hours) = saved[i]
    era.first_shift == first_shift
      and era.first_day == hours.first_day
      and identical(era.shifts, hours.shifts)
      and identical(tzdata.load(hours.zone), some(era.zone))
      and tzdata.load(hours.zone) returns _
  }
}

pub spec fn Schedule.begins_by(self, number: Int) -> Bool {
  @eras.size > 0 and @eras[0].first_shift <= number
}

pub spec fn Schedule.is_called(self, number: Int, day: time.Date, name: Str) -> Bool {
  @shift(number).day == day and unicode.name_key(@shift(number).name) == unicode.name_key(name)
}

// This shift has the same day, name and start in both.
pub spec fn Schedule.places_alike(self, other: Schedule, number: Int) -> Bool {
  if @shift(number) returns one and other.shift(number) returns same {
    one.day == same.day
      and one.name == same.name
      and one.starts == same.starts
      and @start_of(number) == other.start_of(number)
  }
}

// Where a shift falls doesn't depend on any hours that take over after it.
pub proof fn later_hours_are_ignored(
  one: Schedule,
  other: Schedule,
  a: [(Int, Hours)],
  b: [(Int, Hours)],
  number: Int,
) {
  require one.is_made_of(a) and other.is_made_of(b)
  require a.strictly_sorted((x, y) => x.0 < y.0) and b.strictly_sorted((x, y) => x.0 < y.0)
  require every saved in a {
    saved.0 > number or any same in b { identical(saved, same) }
  }

  require every saved in b {
    saved.0 > number or any same in a { identical(saved, same) }
  }

  require any saved in a { saved.0 <= number }
  claim one.places_alike(other, number)

  if one.eras.find_last_where(era => era.first_shift <= number) is some(i)
      and other.eras.find_last_where(era => era.first_shift <= number) is some(j) {
    prove a[i].0 <= b[j].0
    prove identical(a[i], b[j])
  }
}
