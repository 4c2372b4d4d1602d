// One shift in full: its two reports, and what they say about it.
import calls
import zone { LocalTime }
import server/backend { Now, User }
import ../share/ratings { Findings, RatingChange }
import ../share/verdicts { Outcome }
import ./report { Report }
import ./schedule { Schedule, Shift }
import ./state { State }

// A report's Correction as it's shown, with what the report first said.
pub data Amendment {
  corrected_at: LocalTime,
  first_findings: Findings,
  rating_change: RatingChange<LocalTime>?,
}

// A report as it's shown. `cashier` is none if the reader may not know who filed it.
pub data Filing {
  cashier: Text?,
  filed: LocalTime,
  is_late: Bool,
  is_locked: Bool,
  findings: Findings,
  amendment: Amendment?,
}

// `is_mine` says that the reader worked the shift or missed it.
// `is_double` says that the same cashier took the next shift, and so rated their own work.
// `is_past_first_hour` says that a rating which is changed now would make the arrival report late.
pub data Sheet {
  shift: Shift,
  is_mine: Bool,
  covered_for_name: Text?,
  missed_by_name: Text?,
  is_double: Bool,
  is_past_first_hour: Bool,
  arrival: Filing?,
  next: Filing?,
  outcome: Outcome,
}

export query sheet(user: User, db: State, now: Now, number: Int) -> Sheet {
  // Whatever the time, a shift that has a report opens for its cashier and for every manager.
  claim if db.schedule() is not none and db.saved_reports().row(number) is some(filed) {
    succeeds == (state.is_manager(user) or filed.cashier_id == user.id)
  }

  // It shows the shift that was asked for, with the two reports that judged it.
  claim if succeeds {
    result.shift.number == number
      and db.has_outcome(number, now, result.outcome)
      and result.arrival?.findings == db.saved_reports().row(number)?.findings()
  }

  // A cashier who missed it isn't shown the next one.
  claim if succeeds {
    if state.is_manager(user) or result.arrival is not none {
      result.next?.findings == db.saved_reports().row(number + 1)?.findings()
    } else {
      result.next is none
    }
  }

  // Each report that's shown says whether a rating was changed, and when.
  claim if succeeds and db.schedule() is some(times) {
    shows_rating_change(result.arrival, db, times, number)
      and if result.next is not none { shows_rating_change(result.next, db, times, number + 1) }
  }

  schedule = db.schedule() else fail calls.not_found("The store has no shifts yet.")
  open_shift = schedule.open_shift(now)
  (arrival, next) = db.reports_around(user, number, open_shift)
  Sheet {
    shift: schedule.shift(number),
    is_mine: arrival?.cashier_id == user.id or db.is_missed_by_user(user, number, open_shift),
    covered_for_name: db.covered_for_name(user, number),
    missed_by_name: db.missed_by_name(user, number, open_shift),
    is_double: arrival is some(own) and next?.cashier_id == own.cashier_id,
    is_past_first_hour: schedule.is_late(number, now),
    arrival: arrival.map(filed => filing(db, user, schedule, number, filed)),
    next: next.map(filed => filing(db, user, schedule, number + 1, filed)),
    outcome: db.outcome(user, schedule, number, open_shift),
  }
}

fn filing(db: State, user: User, schedule: Schedule, number: Int, filed: Report) -> Filing {
  claim result.is_locked == db.has_later_report(number)

  Filing {
    cashier: db.name_if_allowed(user, filed.cashier_id),
    filed: schedule.clock(number, filed.filed_at),
    is_late: schedule.is_late(number, filed.counts_as_filed_at()),
    is_locked: db.is_locked(number),
    findings: filed.findings(),
    amendment: filed.correction.map(correction => Amendment {
      corrected_at: schedule.clock(number, correction.corrected_at),
      first_findings: filed.first_findings,
      rating_change: filed.rating_change().map(change => RatingChange {
        made_at: change.made_at.map(moment => schedule.clock(number, moment)),
      }),
    }),
  }
}

spec fn shows_rating_change(shown: Filing?, db: State, times: Schedule, number: Int) -> Bool {
  (sent, saved) = (shown?.amendment?.rating_change, db.saved_reports().row(number)?.rating_change())
  (sent is none) == (saved is none)
    and sent?.made_at == (saved?.made_at).map(moment => times.clock(number, moment))
}
