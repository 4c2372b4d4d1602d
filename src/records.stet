// A cashier's record: the shifts that they worked, how those were judged, and the ones they missed.
import calls
import fields
import server/backend { Now, User }
import ../share/period { Period }
import ../share/tally
import ../share/tally { Tally }
import ../share/verdicts { Outcome }
import ./judging
import ./schedule { Shift }
import ./state
import ./state { Span, State }

pub data Worked {
  shift: Shift,
  outcome: Outcome,
  is_explained: Bool,
  is_answered: Bool,
  is_reply_outdated: Bool,
}

pub Worked is fields.Fields

pub data Record { name: Text, tally: Tally, shifts: List<Worked>, missed: List<Worked> }

// With no `cashier_id`, this is the user's own record.
export query record(user: User, db: State, now: Now, cashier_id: Text?, period: Period) -> Record {
  spec whose = cashier_id else user.id
  claim succeeds
    == ((state.is_manager(user) or whose == user.id) and db.names.row(whose) is not none)
  claim if succeeds { db.names.row(whose) == result.name }

  claim if succeeds {
    if db.span(period, now) is some(covered) {
      are_worked_by(result.shifts, user, db, covered, whose)
        and are_missed_by(result.missed, user, db, covered, whose)
    } else {
      result.shifts.is_empty() and result.missed.is_empty()
    }
  }

  // The tally counts those of its shifts that were judged.
  claim if succeeds {
    result.tally.counts(result.shifts.filter_map(one => one.outcome.handover()))
  }

  id = cashier_id else user.id
  name = db.name_if_allowed(user, id) else fail calls.not_found("There's no such record.")
  (shifts, missed): (List<Worked>, List<Worked>) = if db.span(period, now) is some(span) {
    (all_worked(user, db, span, id), all_missed(user, db, span, id))
  } else {
    ([], [])
  }

  Record {
    name,
    tally: tally.count(shifts.filter_map(one => one.outcome.handover())),
    shifts,
    missed,
  }
}

fn all_worked(user: User, db: State, span: Span, cashier_id: Str) -> List<Worked> {
  claim succeeds == (state.is_manager(user) or cashier_id == user.id)
  claim if succeeds { are_worked_by(result, user, db, span, cashier_id) }

  db.shifts_worked(user, cashier_id, span.first).map(number => worked(user, db, span, number))
}

fn all_missed(user: User, db: State, span: Span, id: Str) -> List<Worked> {
  claim succeeds == (state.is_manager(user) or id == user.id)
  claim if succeeds { are_missed_by(result, user, db, span, id) }

  db.shifts_missed(user, id, span).map(number => worked(user, db, span, number))
}

fn worked(user: User, db: State, span: Span, number: Int) -> Worked {
  claim if succeeds {
    result.shift.number == number and result.is_true_of(user, db, span)
  }

  Worked {
    shift: span.schedule.shift(number),
    outcome: db.outcome(user, span.schedule, number, span.open),
    is_explained: db.explanation(user, number) is not none,
    is_answered: db.reading(user, number)?.reply is not none,
    is_reply_outdated: db.is_reply_outdated(user, number),
  }
}

// These are the span's shifts that this cashier worked, each once, and no others.
pub spec fn are_worked_by(
  shifts: [Worked],
  user: User,
  db: State,
  span: Span,
  cashier_id: Str,
) -> Bool {
  is_newest_first = shifts.strictly_sorted((a, b) => a.shift.number > b.shift.number)
  has_just_theirs = every number: Int {
    (any one in shifts { one.shift.number == number })
      == (number >= span.first and db.saved_reports().row(number)?.cashier_id == cashier_id)
  }

  is_newest_first and has_just_theirs and every one in shifts { one.is_true_of(user, db, span) }
}

// These are the span's shifts that this person missed, each once, and no others.
pub spec fn are_missed_by(shifts: [Worked], user: User, db: State, span: Span, id: Str) -> Bool {
  is_newest_first = shifts.strictly_sorted((a, b) => a.shift.number > b.shift.number)
  has_just_theirs = every number: Int {
    (any one in shifts { one.shift.number == number })
      == (number >= span.first and db.has_missed(id, number, span.open))
  }

  is_newest_first and has_just_theirs and every one in shifts { one.is_true_of(user, db, span) }
}

pub spec fn Worked.is_true_of(self, user: User, db: State, span: Span) -> Bool {
  number = @shift.number
  @shift == span.schedule.shift(number)
    and judging.outcome(db.saved_reports(), span.schedule, number, span.open) returns _
    and @outcome == judging.outcome(db.saved_reports(), span.schedule, number, span.open)
    and @is_explained == (db.explanation(user, number) is not none)
    and @is_answered == (db.reading(user, number)?.reply is not none)
    and @is_reply_outdated == db.is_reply_outdated(user, number)
}
