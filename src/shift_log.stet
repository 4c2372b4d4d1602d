// A week of shifts at a glance, for a manager.
import time
import server/backend { Now, Staff }
import ../share/verdicts { Outcome }
import ./judging
import ./schedule { Shift, days_after }
import ./state { Span, State }

pub data Entry {
  shift: Shift,
  cashier: Text?,
  covered_for_name: Text?,
  missed_by_name: Text?,
  outcome: Outcome,
  is_late: Bool,
  is_corrected: Bool,
  is_explained: Bool,
}

pub data LoggedDay { key day: time.Date, entries: List<Entry> }

// `earlier` and `later` are the Mondays of the weeks beside this one, if the log has them.
pub data Week { monday: time.Date, days: List<LoggedDay>, earlier: time.Date?, later: time.Date? }

// The week that has `day` in it, or the nearest that the log has. This is none until the hours are
// set.
export query week(manager: Staff, db: State, now: Now, day: time.Date?) -> Week? {
  claim if succeeds and result is some(shown) {
    db.span(:ever, now) is some(covered) and every logged in shown.days {
      every one in logged.entries { one.is_true_of(db, covered) }
    }
  }

  span = try db.span(:ever, now)
  first_monday = span.schedule.shift(span.first).day.monday()
  last_monday = span.schedule.shift(span.last).day.monday()
  monday = min(max(day?.monday() else last_monday, first_monday), last_monday)
  Week {
    monday,
    days: monday.through(days_after(monday, 6))
      .map(one_day => logged_day(manager, db, span, one_day))
      .filter(logged => not logged.entries.is_empty()),
    earlier: if monday > first_monday { days_after(monday, -7) } else { none },
    later: if monday < last_monday { days_after(monday, 7) } else { none },
  }
}

// A day is shown whole once it has begun, and is empty if it's outside the span.
fn logged_day(manager: Staff, db: State, span: Span, day: time.Date) -> LoggedDay {
  claim every one in result.entries { one.is_true_of(db, span) }

  first = max(span.first, span.schedule.first_shift_from(day))
  end = span.schedule.first_shift_from(days_after(day, 1))
  var entries = List<Entry>()
  if first <= span.last {
    for number in first..end { entries.push(entry(manager, db, span, number)) }
  }

  LoggedDay { day, entries }
}

fn entry(manager: Staff, db: State, span: Span, number: Int) -> Entry {
  claim result.shift.number == number and result.is_true_of(db, span)

  reports = db.all_reports(manager)
  arrival = reports.get(number)
  Entry {
    shift: span.schedule.shift(number),
    cashier: arrival.map(filed => db.name_of(manager, filed.cashier_id)),
    covered_for_name: db.covered_for_id(manager, number).map(id => db.name_of(manager, id)),
    missed_by_name: db.missed_by_id(manager, number, span.open).map(id => db.name_of(manager, id)),
    outcome: judging.outcome(reports, span.schedule, number, span.open),
    is_late: judging.has_late_report(reports, span.schedule, number),
    is_corrected: arrival?.correction is not none,
    is_explained: db.is_explained(manager, number),
  }
}

// It has its own shift's outcome, beside the name of that shift's own cashier. It names the person
// who was on the shift just when they missed its report, or were covered.
spec fn Entry.is_true_of(self, db: State, span: Span) -> Bool {
  number = @shift.number
  @outcome == judging.outcome(db.saved_reports(), span.schedule, number, span.open)
    and @cashier == db.cashier_name(number)
    and @missed_by_name == (if db.is_missed(number, span.open) { db.name_on(number) } else { none })
    and @covered_for_name == if db.is_cover(number) { db.name_on(number) } else { none }
}
