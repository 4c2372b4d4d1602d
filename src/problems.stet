// The store's problems, for a manager: where each began, and how it ended.
import server/backend { Now, Staff }
import ../share/period { Period }
import ../share/ratings { Area }
import ../share/verdicts { Verdict }
import ./judging
import ./report { Reports }
import ./schedule { Schedule, Shift }
import ./state { State }
import ./tracing
import ./tracing { Ending, Problem }

// A shift, and who worked it.
pub data Turn { shift: Shift, cashier: Text, is_explained: Bool }

// Why a problem is untraced: the report before its first is missing or late, or its first is late.
pub type Gap = missing_before | late_before | found_late

// `times_found` counts the reports that showed the problem.
pub data Traced {
  area: Area,
  origin: Turn?,
  gap: Gap?,
  first_seen: Shift,
  times_found: Int,
  ending: Ending,
  fixer: Turn?,
}

// The newest come first.
export query list(manager: Staff, db: State, now: Now, period: Period) -> List<Traced> {
  claim succeeds

  // It lists the period's problems, all of them, and no others.
  claim if succeeds and db.span(period, now) is some(covered) {
    tell_of(
      result,
      db,
      tracing.problems_since(db.saved_reports(), covered.schedule, covered.first, covered.open),
    )
  }

  // Whatever the time, no poor rating since the period began is hidden from the manager.
  claim if succeeds and db.span(period, now) is some(covered) {
    every shift: Int {
      every area: Area {
        if shift >= covered.first
            and db.saved_reports().row(shift)?.findings().ratings.for_area(area) == :poor {
          result.any(traced => traced.covers(area, shift))
        }
      }
    }
  }

  claim if succeeds and db.span(period, now) is some(covered) {
    every traced in result { traced.is_fair(db, covered.schedule) }
  }

  span = db.span(period, now) else return []
  tracing.problems_since(db.all_reports(manager), span.schedule, span.first, span.open)
    .sorted_by(problem => -problem.first_seen)
    .map(problem => describe(manager, db, span.schedule, problem))
}

// The problems that one shift walked into.
export query found_by(manager: Staff, db: State, now: Now, shift: Int) -> List<Traced> {
  // There's one for each area that this shift found poor, and each blames whoever let it slip.
  claim if succeeds and db.schedule() is not none {
    every area in Area.all {
      result.any(traced => traced.covers(area, shift))
        == (db.saved_reports().row(shift)?.findings().ratings.for_area(area) == :poor)
    }
  }

  claim if succeeds and db.schedule() is some(current) {
    every traced in result { traced.is_fair(db, current) }
  }

  schedule = db.schedule() else return []
  open_shift = schedule.open_shift(now)
  reports = db.all_reports(manager)
  found = Area.all.filter_map(area => tracing.trace(reports, schedule, area, shift, open_shift))
  prove every area in Area.all {
    if reports.row(shift)?.findings().ratings.for_area(area) == :poor {
      found.any(it => it.area == area and it.first_seen <= shift <= it.last_seen)
    }
  }

  found.map(problem => describe(manager, db, schedule, problem))
}

fn describe(manager: Staff, db: State, schedule: Schedule, problem: Problem) -> Traced {
  claim result.tells_of(db, problem)

  Traced {
    area: problem.area,
    origin: problem.origin.map(number => turn(manager, db, schedule, number)),
    gap: if problem.origin is none {
      gap_at(db.all_reports(manager), schedule, problem.first_seen)
    } else {
      none
    },
    first_seen: schedule.shift(problem.first_seen),
    times_found: problem.last_seen - problem.first_seen + 1,
    ending: problem.ending,
    fixer: problem.fixer.map(number => turn(manager, db, schedule, number)),
  }
}

fn gap_at(reports: Reports, schedule: Schedule, first_seen: Int) -> Gap {
  if judging.has_late_report(reports, schedule, first_seen) { return :found_late }
  if reports.has(first_seen - 1) { :late_before } else { :missing_before }
}

// The shift has to have a report.
pub fn turn(manager: Staff, db: State, schedule: Schedule, number: Int) -> Turn {
  claim result.shift.number == number and db.cashier_name(number) == result.cashier

  filed = db.all_reports(manager).get(number) else panic("that shift has no report")
  Turn {
    shift: schedule.shift(number),
    cashier: db.name_of(manager, filed.cashier_id),
    is_explained: db.is_explained(manager, number),
  }
}

spec fn Traced.covers(self, area: Area, shift: Int) -> Bool {
  @area == area and @first_seen.number <= shift < @first_seen.number + @times_found
}

// Whoever is named worked a shift that was judged so, which means that no late report had a part.
spec fn Traced.is_fair(self, db: State, schedule: Schedule) -> Bool {
  earned(@origin, db, schedule, @area, :let_slip) and earned(@fixer, db, schedule, @area, :fixed)
}

spec fn earned(named: Turn?, db: State, schedule: Schedule, area: Area, verdict: Verdict) -> Bool {
  one = named else return true
  db.cashier_name(one.shift.number) == one.cashier
    and judging.was_judged(db.saved_reports(), schedule, one.shift.number, area, verdict)
}

spec fn tell_of(shown: [Traced], db: State, problems: [Problem]) -> Bool {
  has_all = every problem in problems { shown.any(traced => traced.tells_of(db, problem)) }
  has_no_others = every traced in shown { problems.any(problem => traced.tells_of(db, problem)) }
  shown.size == problems.size and has_all and has_no_others
}

// The blame and the credit each go to the cashier of the shift that was traced.
spec fn Traced.tells_of(self, db: State, problem: Problem) -> Bool {
  @area == problem.area
    and @ending == problem.ending
    and @first_seen.number == problem.first_seen
    and @times_found == problem.last_seen - problem.first_seen + 1
    and names_shift(@origin, db, problem.origin)
    and names_shift(@fixer, db, problem.fixer)
}

spec fn names_shift(shown: Turn?, db: State, shift: Int?) -> Bool {
  shown?.shift.number == shift
    and if shown is some(one) { db.cashier_name(one.shift.number) == one.cashier }
}
