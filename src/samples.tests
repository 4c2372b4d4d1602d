// Plain values that several files' tests use. The helpers that need a server are in helpers.tests.
import time
import ../share/ratings { Area, Findings, Rating, Ratings }
import ../share/timetable
import ../share/timetable { ShiftPlan }
import ./report { Report }
import ./schedule { Hours, Schedule, days_after }

// Findings in which just these areas are poor.
pub fn found(poor: [Area], note: Str = "") -> Findings {
  rated = Area.all.map(area => if poor.has(area) { Rating.poor } else { Rating.fine })
  ratings = Ratings { shelves: rated[0], coffee: rated[1], trash: rated[2], register: rated[3] }
  Findings { ratings, note }
}

// A day past 31 is in a later month.
pub fn march(day: Int) -> time.Date {
  days_after(time.Date { year: 2027, month: 3, day: 1 }, day - 1)
}

// A shift that starts this many minutes after midnight.
pub fn starting_at(minutes: Int, name: Text) -> ShiftPlan {
  starts = time.TimeOfDay { hour: minutes / 60, minute: minutes % 60, second: 0, ms: 0 }
  ShiftPlan { name, starts }
}

// Shift 1 starts at 06:00 on the first day of 1970.
pub fn usual_schedule() -> Schedule {
  first_day = time.date(Moment.epoch())
  Schedule([(1, Hours { first_day, zone: "UTC", shifts: timetable.usual_shifts() })])
}

// This is on time for any shift from the first on.
pub fn report_of(cashier_id: Str, poor: [Area]) -> Report {
  Report { cashier_id, filed_at: Moment.epoch(), first_findings: found(poor) }
}

pub fn late_report_of(shift: Int, poor: [Area]) -> Report {
  Report { ..report_of("bo", poor), filed_at: usual_schedule().start_of(shift) + 1h + 1ms }
}
