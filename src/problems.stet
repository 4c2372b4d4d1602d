// The store's problems, for a manager: where each began, and how it ended.
import fields
import server/backend { Now, Staff }
import ../share/period { Period }
import ../share/ratings { Area }
import ./schedule { Schedule, Shift }
import ./state { State }
import ./tracing
import ./tracing { Ending, Problem }

// A shift, and who worked it.
pub data Turn { shift: Shift, cashier: Text, is_explained: Bool }

// `times_found` counts the reports that showed the problem.
pub data Traced {
  area: Area,
  origin: Turn?,
  first_seen: Shift,
  times_found: Int,
  ending: Ending,
  fixer: Turn?,
}

pub Traced is fields.Fields

// The newest come first.
export query list(manager: Staff, db: State, now: Now, period: Period) -> List<Traced> {
  span = db.span(period, now) else return []
  tracing.problems_since(db.all_reports(manager), span.first, span.open)
    .sorted_by(problem => -problem.first_seen)
    .map(problem => describe(manager, db, span.schedule, problem))
}

// The problems that one shift walked into.
export query found_by(manager: Staff, db: State, now: Now, shift: Int) -> List<Traced> {
  schedule = db.schedule() else return []
  open_shift = schedule.open_shift(now)
  Area.all
    .filter_map(area => tracing.trace(db.all_reports(manager), area, shift, open_shift))
    .map(problem => describe(manager, db, schedule, problem))
}

fn describe(manager: Staff, db: State, schedule: Schedule, problem: Problem) -> Traced {
  Traced {
    area: problem.area,
    origin: problem.origin.map(number => turn(manager, db, schedule, number)),
    first_seen: schedule.shift(problem.first_seen),
    times_found: problem.last_seen - problem.first_seen + 1,
    ending: problem.ending,
    fixer: if problem.ending is :fixed {
      turn(manager, db, schedule, problem.last_seen)
    } else {
      none
    },
  }
}

// The shift has to have a report.
pub fn turn(manager: Staff, db: State, schedule: Schedule, number: Int) -> Turn {
  filed = db.all_reports(manager).get(number) else panic("that shift has no report")
  Turn {
    shift: schedule.shift(number),
    cashier: db.name_of(manager, filed.cashier_id),
    is_explained: db.is_explained(manager, number),
  }
}
