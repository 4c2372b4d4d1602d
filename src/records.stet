// A cashier's record: the shifts that they worked, and how those were judged.
import calls
import fields
import server/backend { Now, User }
import ../share/period { Period }
import ../share/tally
import ../share/tally { Tally }
import ../share/verdicts { Outcome }
import ./schedule { Shift }
import ./state { Span, State }

pub data Worked { shift: Shift, outcome: Outcome, is_explained: Bool, is_answered: Bool }

pub Worked is fields.Fields

pub data Record { name: Text, tally: Tally, shifts: List<Worked> }

// With no `cashier_id`, this is the user's own record.
export query record(user: User, db: State, now: Now, cashier_id: Text?, period: Period) -> Record {
  claim if succeeds {
    every one in result.shifts { db.has_outcome(one.shift.number, now, one.outcome) }
  }

  id = cashier_id else user.id
  name = db.name_for(user, id) else fail calls.not_found("There's no such record.")
  var shifts = List<Worked>()
  if db.span(period, now) is some(span) {
    for number in db.shifts_worked(user, id, span.first) {
      shifts.push(worked(user, db, span, number))
    }
  }

  Record { name, tally: tally.count(shifts.filter_map(one => one.outcome.handover())), shifts }
}

fn worked(user: User, db: State, span: Span, number: Int) -> Worked {
  Worked {
    shift: span.schedule.shift(number),
    outcome: db.outcome(user, number, span.open),
    is_explained: db.explanation(user, number) is not none,
    is_answered: db.reading(user, number)?.reply is not none,
  }
}
