// Who is on each shift, which a manager plans a week at a time.
import calls
import time
import server/backend { Now, Staff, Tx }
import ./schedule { Schedule, Shift, days_after }
import ./state
import ./state { State }

// The roster covers this week and this many more.
const weeks_ahead = 4

pub data Holder { id: Text, name: Text }
pub data Place { shift: Shift, holder: Holder?, can_change: Bool }
pub data PlannedDay { key day: time.Date, places: List<Place> }

// `earlier` and `later` are the Mondays of the weeks beside this one, if the roster has them.
pub data Week {
  monday: time.Date,
  today: time.Date,
  days: List<PlannedDay>,
  earlier: time.Date?,
  later: time.Date?,
}

// The page names a shift like this and not by its number, which a change of hours can give to
// another day or name.
pub data Slot { day: time.Date, shift_name: Text }

// The Mondays of the roster's first and last weeks.
fn mondays(schedule: Schedule, now: Moment) -> (time.Date, time.Date) {
  first = schedule.today(now).monday()
  (first, days_after(first, 7 * weeks_ahead))
}

// The days of the week that has `day` in it.
fn days_of(day: time.Date) -> List<time.Date> { day.monday().through(days_after(day.monday(), 6)) }

// The week that has `day` in it, or the nearest that the roster has. This is none until the hours
// are set.
export query week(manager: Staff, db: State, now: Now, day: time.Date?) -> Week? {
  schedule = try db.schedule()
  (first, last) = mondays(schedule, now)
  monday = min(max(day else first, first), last).monday()
  Week {
    monday,
    today: schedule.today(now),
    days: days_of(monday).map(one_day => PlannedDay {
      day: one_day,
      places: schedule.shifts_on(one_day).map(shift => Place {
        shift,
        holder: db.all_places(manager)
          .get(shift.number)
          .map(id => Holder { id, name: db.name_of(manager, id) }),
        can_change: db.can_change_place(schedule, shift.number, now),
      }),
    }),
    earlier: if monday > first { days_after(monday, -7) } else { none },
    later: if monday < last { days_after(monday, 7) } else { none },
  }
}

// Returns the schedule, and refuses a day that isn't on the roster.
fn schedule_covering(db: State, day: time.Date, now: Moment) -> Schedule {
  schedule = db.schedule() else fail calls.invalid("Set the store's hours first.")
  (first, last) = mondays(schedule, now)
  if not first <= day <= days_after(last, 6) {
    fail calls.invalid("The roster only covers this week and the next four.")
  }

  schedule
}

// With no `person_id`, nobody is on the shift.
export mutation put(_: Staff, edit db: State, edit tx: Tx, slot: Slot, person_id: Text?) {
  // It changes one place and nothing else, and that place has the day and name that were asked for.
  claim db.differs_only_in_places(old db)
  claim if succeeds {
    (old db).schedule() is some(times) and any number: Int {
      times.is_called(number, slot.day, slot.shift_name)
        and db.saved_places().row(number) == person_id
        and db.saved_places().differs_only_at((old db).saved_places(), number)
    }
  }

  shift = schedule_covering(db, slot.day, tx.now).find(slot.day, slot.shift_name)
    else fail calls.invalid("The hours have changed, and that day no longer has that shift.")
  db.set_place(tx, shift, person_id)
}

// Fills the week that has `day` in it from the week before, and returns how many places it filled.
export mutation fill(manager: Staff, edit db: State, edit tx: Tx, day: time.Date) -> Int {
  claim only_fills(old db, db, tx)
  claim if succeeds {
    result == db.saved_places().size() - (old db).saved_places().size()
  }

  schedule = schedule_covering(db, day, tx.now)
  var filled = 0
  for shift in days_of(day).flat_map(one_day => schedule.shifts_on(one_day)) {
    invariant only_fills(old db, db, tx)
    invariant filled == db.saved_places().size() - (old db).saved_places().size()

    if db.all_places(manager).has(shift.number) { continue }
    week_before = schedule.find(days_after(shift.day, -7), shift.name) else continue
    id = db.all_places(manager).get(week_before) else continue
    if db.can_change_place(schedule, shift.number, tx.now) and state.can_work(tx, id) {
      db.set_place(tx, shift.number, id)
      filled += 1
    }
  }

  filled
}

// All that has changed is empty places that could still be changed, and they have people who can
// work.
spec fn only_fills(before: State, after: State, tx: Tx) -> Bool {
  after.differs_only_in_places(before) and every number: Int {
    (was, now) = (before.saved_places().row(number), after.saved_places().row(number))
    if now != was {
      was is none
        and now is some(id)
        and state.can_work(tx, id)
        and before.names.row(id) is not none
        and before.schedule() is some(times)
        and before.can_change_place(times, number, tx.now)
    }
  }
}
