// What a manager sees first: how the store stands, who repairs things, and when problems start.
import fields
import server/backend { Now, Staff }
import ../share/period { Period }
import ../share/ratings { Ratings }
import ../share/tally
import ../share/tally { Tally }
import ../share/verdicts { Handover }
import ./judging
import ./problems
import ./problems { Traced, Turn }
import ./report
import ./report { Reports }
import ./schedule { Schedule, Shift }
import ./starts
import ./starts { Judged, Starts }
import ./state { Span, State }

// The newest report, however old it is.
pub data Latest { turn: Turn, ratings: Ratings, problems: List<Traced> }

pub data Standing { id: Text, name: Text, judged: Int, tally: Tally, repair_rate: F64? }

pub Standing is fields.Fields

pub data Overview {
  latest: Latest?,
  reports_filed: Int,
  reports_missing: Int,
  shifts_judged: Int,
  tally: Tally,
  standings: List<Standing>,
  starts: List<Starts>,
}

// This is none until the hours are set.
export query overview(manager: Staff, db: State, now: Now, period: Period) -> Overview? {
  span = try db.span(period, now)
  reports = db.all_reports(manager)
  judged = judged_shifts(reports, span)
  closed_filed = reports.all().from(span.first).before(span.open).count()
  Overview {
    latest: latest(manager, db, now, span.schedule),
    reports_filed: reports.all().from(span.first).count(),
    reports_missing: max(0, span.open - span.first) - closed_filed,
    shifts_judged: judged.size,
    tally: tally.count(judged.map(one => one.handover)),
    standings: standings(manager, db, judged),
    starts: starts.by_shift(judged),
  }
}

fn judged_shifts(reports: Reports, span: Span) -> List<Judged> {
  reports.all().from(span.first).to_list().filter_map(((number, filed)) => {
    handover = try judging.outcome(reports, number, span.open).handover()
    some(Judged { shift: span.schedule.shift(number), cashier_id: filed.cashier_id, handover })
  })
}

fn latest(manager: Staff, db: State, now: Now, schedule: Schedule) -> Latest? {
  reports = db.all_reports(manager)
  number = try report.latest_shift(reports)
  Latest {
    turn: problems.turn(manager, db, schedule, number),
    ratings: (try reports.get(number)).findings().ratings,
    problems: problems.found_by(manager, db, now, number),
  }
}

fn standings(manager: Staff, db: State, judged: [Judged]) -> List<Standing> {
  var by_cashier = Map<Text, List<Handover>>()
  for one in judged {
    by_cashier.get_or_insert(one.cashier_id, []).push(one.handover)
  }

  by_cashier.map((id, handovers) => {
    total = tally.count(handovers)
    name = db.name_of(manager, id)
    Standing { id, name, judged: handovers.size, tally: total, repair_rate: total.repair_rate() }
  })
}
