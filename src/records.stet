// A cashier's record: the shifts that they worked, and how those were judged.
import calls
import fields
import server/backend { Now, User }
import ../share/period { Period }
import ../share/tally
import ../share/tally { Tally }
import ../share/verdicts { Outcome }
import ./judging
import ./schedule { Shift }
import ./state { Span, State }

pub data Worked { shift: Shift, outcome: Outcome, is_explained: Bool, is_answered: Bool }

pub Worked is fields.Fields

pub data Record { name: Text, tally: Tally, shifts: List<Worked> }

// With no `cashier_id`, this is the user's own record.
export query record(user: User, db: State, now: Now, cashier_id: Text?, period: Period) -> Record {
  // It has each shift of the period that this cashier worked, once, and no other.
  claim if succeeds {
    result.shifts.strictly_sorted((a, b) => a.shift.number > b.shift.number)
  }

  claim if succeeds and db.span(period, now) is some(covered) {
    every number: Int {
      (any one in result.shifts { one.shift.number == number })
        == (number >= covered.first
          and db.saved_reports().row(number)?.cashier_id == (cashier_id else user.id))
    }
  }

  // Each has its own outcome, and the tally counts those that were judged.
  claim if succeeds {
    every one in result.shifts { db.has_outcome(one.shift.number, now, one.outcome) }
  }

  claim if succeeds {
    result.tally.counts(result.shifts.filter_map(one => one.outcome.handover()))
  }

  id = cashier_id else user.id
  name = db.name_for(user, id) else fail calls.not_found("There's no such record.")
  shifts: List<Worked> = if db.span(period, now) is some(span) {
    db.shifts_worked(user, id, span.first).map(number => worked(user, db, span, number))
  } else {
    []
  }

  Record { name, tally: tally.count(shifts.filter_map(one => one.outcome.handover())), shifts }
}

fn worked(user: User, db: State, span: Span, number: Int) -> Worked {
  claim if succeeds {
    result.shift.number == number
      and result.outcome == judging.outcome(db.saved_reports(), number, span.open)
  }

  Worked {
    shift: span.schedule.shift(number),
    outcome: db.outcome(user, number, span.open),
    is_explained: db.explanation(user, number) is not none,
    is_answered: db.reading(user, number)?.reply is not none,
  }
}
