// The store's problems, for a manager: where each began, and how it ended.
import server/backend { Now, Staff }
import ../share/period { Period }
import ../share/ratings { Area }
import ./judging
import ./schedule { Schedule, Shift }
import ./state { State }
import ./tracing
import ./tracing { Ending, Problem }

// A shift, and who worked it.
pub data Turn { shift: Shift, cashier: Text, is_explained: Bool }

// `times_found` counts the reports that showed the problem.
pub data Traced {
  area: Area,
  origin: Turn?,
  first_seen: Shift,
  times_found: Int,
  ending: Ending,
  fixer: Turn?,
}

// The newest come first.
export query list(manager: Staff, db: State, now: Now, period: Period) -> List<Traced> {
  claim succeeds

  // It lists the period's problems, all of them, and no others.
  claim if succeeds and db.span(period, now) is some(covered) {
    tell_of(result, db, tracing.problems_since(db.saved_reports(), covered.first, covered.open))
  }

  // Whatever the time, no poor rating since the period began is hidden from the manager.
  claim if succeeds and db.span(period, now) is some(covered) {
    every shift: Int {
      every area: Area {
        if shift >= covered.first
            and db.saved_reports().row(shift)?.findings().ratings.for_area(area) == :poor {
          result.any(traced => traced.covers(area, shift))
        }
      }
    }
  }

  span = db.span(period, now) else return []
  tracing.problems_since(db.all_reports(manager), span.first, span.open)
    .sorted_by(problem => -problem.first_seen)
    .map(problem => describe(manager, db, span.schedule, problem))
}

// The problems that one shift walked into.
export query found_by(manager: Staff, db: State, now: Now, shift: Int) -> List<Traced> {
  // There's one for each area that this shift found poor, and each blames whoever let it slip.
  claim if succeeds and db.schedule() is not none {
    every area in Area.all {
      result.any(traced => traced.covers(area, shift))
        == (db.saved_reports().row(shift)?.findings().ratings.for_area(area) == :poor)
    }
  }

  claim if succeeds {
    every traced in result {
      if traced.origin is some(blamed) {
        db.cashier_name(blamed.shift.number) == blamed.cashier
          and judging.was_judged(db.saved_reports(), blamed.shift.number, traced.area, :let_slip)
      }
    }
  }

  schedule = db.schedule() else return []
  open_shift = schedule.open_shift(now)
  reports = db.all_reports(manager)
  found = Area.all.filter_map(area => tracing.trace(reports, area, shift, open_shift))
  prove every area in Area.all {
    if reports.row(shift)?.findings().ratings.for_area(area) == :poor {
      found.any(it => it.area == area and it.first_seen <= shift <= it.last_seen)
    }
  }

  found.map(problem => describe(manager, db, schedule, problem))
}

fn describe(manager: Staff, db: State, schedule: Schedule, problem: Problem) -> Traced {
  claim result.tells_of(db, problem)

  Traced {
    area: problem.area,
    origin: problem.origin.map(number => turn(manager, db, schedule, number)),
    first_seen: schedule.shift(problem.first_seen),
    times_found: problem.last_seen - problem.first_seen + 1,
    ending: problem.ending,
    fixer: if problem.ending is :fixed {
      turn(manager, db, schedule, problem.last_seen)
    } else {
      none
    },
  }
}

// The shift has to have a report.
pub fn turn(manager: Staff, db: State, schedule: Schedule, number: Int) -> Turn {
  claim result.shift.number == number and db.cashier_name(number) == result.cashier

  filed = db.all_reports(manager).get(number) else panic("that shift has no report")
  Turn {
    shift: schedule.shift(number),
    cashier: db.name_of(manager, filed.cashier_id),
    is_explained: db.is_explained(manager, number),
  }
}

spec fn Traced.covers(self, area: Area, shift: Int) -> Bool {
  @area == area and @first_seen.number <= shift < @first_seen.number + @times_found
}

spec fn tell_of(shown: [Traced], db: State, problems: [Problem]) -> Bool {
  has_all = every problem in problems { shown.any(traced => traced.tells_of(db, problem)) }
  has_no_others = every traced in shown { problems.any(problem => traced.tells_of(db, problem)) }
  shown.size == problems.size and has_all and has_no_others
}

// The blame and the credit each go to the cashier of the shift that was traced.
spec fn Traced.tells_of(self, db: State, problem: Problem) -> Bool {
  fixed_by: Int? = if problem.ending is :fixed { problem.last_seen } else { none }
  @area == problem.area
    and @ending == problem.ending
    and @first_seen.number == problem.first_seen
    and @times_found == problem.last_seen - problem.first_seen + 1
    and names_shift(@origin, db, problem.origin)
    and names_shift(@fixer, db, fixed_by)
}

spec fn names_shift(shown: Turn?, db: State, shift: Int?) -> Bool {
  shown?.shift.number == shift
    and if shown is some(one) { db.cashier_name(one.shift.number) == one.cashier }
}
