// Filing an arrival report, and correcting it.
import calls { Edit }
import time
import server/backend { Now, Tx, User }
import ../share/ratings { Findings }
import ./schedule { Schedule, Shift }
import ./state { Filer, State, WaitReason }

// Why the user has to leave the report for someone else, and until when.
pub data Wait { reason: WaitReason, until: time.TimeOfDay }

// The shift whose report is open, and the one after it.
pub data CheckIn {
  shift: Shift,
  filer: Filer,
  wait: Wait?,
  is_late: Bool,
  next_shift: Shift,
  next_opens: time.TimeOfDay,
}

// This is none until a manager has set the hours. It leaves out the previous report, so that a
// cashier rates what they see.
export query current(user: User, db: State, now: Now) -> CheckIn? {
  // The form is held back just when they have to wait, unless a later report rules filing out.
  claim if succeeds and result is some(open) {
    shift = open.shift.number
    (open.wait is not none)
      == (db.has_to_wait(user.id, shift, now) and not db.has_later_report(shift))
  }

  // Whoever is told to wait is free to file at the time that they're told, and the report doesn't
  // close for 15 minutes after that.
  claim if succeeds and result is some(open) and open.wait is some(wait) {
    shift = open.shift.number
    db.schedule() is some(times)
      and wait.until == times.clock(shift, times.end_of_wait(shift)).time
      and not db.has_to_wait(user.id, shift, times.end_of_wait(shift))
      and times.end_of_wait(shift) + 15m <= times.opening_of(shift + 1)
      and not db.has_later_report(shift)
  }

  schedule = try db.schedule()
  number = schedule.open_shift(now)
  CheckIn {
    shift: schedule.shift(number),
    filer: db.filer(user, number),
    wait: db.own_wait_reason(user, schedule, number, now).map(reason => Wait {
      reason,
      until: schedule.clock(number, schedule.end_of_wait(number)).time,
    }),
    is_late: schedule.is_late(number, now),
    next_shift: schedule.shift(number + 1),
    next_opens: schedule.clock(number, schedule.opening_of(number + 1)).time,
  }
}

// The user's own coming shifts, with the soonest first.
export query coming(user: User, db: State, now: Now) -> List<Shift> {
  claim succeeds
    and if db.schedule() is some(times) {
      are_coming(result, db, times, user.id, times.open_shift(now))
    } else {
      result.is_empty()
    }

  schedule = db.schedule() else return []
  coming_from(user, db, schedule, schedule.open_shift(now))
}

fn coming_from(user: User, db: State, schedule: Schedule, open: Int) -> List<Shift> {
  claim are_coming(result, db, schedule, user.id, open)

  db.coming_shifts(user, open).map(number => schedule.shift(number))
}

// These are each of their places that's still to be reported on, once, and nobody else's.
pub spec fn are_coming(shifts: [Shift], db: State, times: Schedule, id: Str, open: Int) -> Bool {
  is_soonest_first = shifts.strictly_sorted((a, b) => a.number < b.number)
  has_all = every number: Int {
    if number >= open and db.is_expected(id, number) { shifts.any(one => one.number == number) }
  }

  is_soonest_first and has_all and every one in shifts {
    one.number >= open
      and db.is_expected(id, one.number)
      and identical(one, times.shift(one.number))
  }
}

// The page names the shift that it showed, so a form that was left open can't file for a later one.
export mutation file(edit db: State, edit tx: Tx, shift: Int, findings: Findings) {
  claim succeeds
    == ((old db).awaits_report(shift, (old tx).now)
      and not (old db).has_to_wait((old tx).user_id, shift, (old tx).now))
  claim if succeeds { db.saved_reports().row(shift)?.findings() == findings }

  db.file_report(tx, shift, findings)
}

export mutation correct(
  user: User,
  edit db: State,
  edit tx: Tx,
  shift: Int,
  change: Edit<Findings>,
) -> Findings {
  // Its cashier's correction is accepted until it's locked, unless their screen was out of date.
  claim if (old db).saved_reports().row(shift) is some(filed)
      and filed.cashier_id == user.id
      and (old tx).user_id == user.id
      and change.over(filed.findings()) returns _ {
    succeeds == (not (old db).has_later_report(shift))
  }

  // What's saved is what the cashier typed.
  claim if succeeds {
    (old db).saved_reports().row(shift) is some(filed)
      and change.over(filed.findings()) == result
      and db.saved_reports().row(shift)?.findings() == result
  }

  findings = change.over(db.own_report(user, shift).findings())
  db.correct_report(tx, shift, findings)
  findings
}
