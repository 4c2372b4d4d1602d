// What a manager sees first: how the store stands, who repairs things, and when problems start.
import server/backend { Now, Staff }
import ../share/period { Period }
import ../share/ratings { Ratings }
import ../share/tally
import ../share/tally { Tally }
import ./history { History, history_of }
import ./problems
import ./problems { Traced, Turn }
import ./report
import ./schedule { Schedule, Shift }
import ./standings
import ./standings { Standing }
import ./starts
import ./starts { Starts }
import ./state { Span, State }

// The newest report, however old it is.
pub data Latest { turn: Turn, ratings: Ratings, problems: List<Traced> }

// The open shift, while it has started and has no report. `person` is none if nobody is on it.
pub data Due { shift: Shift, person: Text? }

// `reports_late` is those of `reports_filed` that were late.
pub data Overview {
  latest: Latest?,
  due: Due?,
  reports_filed: Int,
  reports_late: Int,
  reports_missing: Int,
  shifts_judged: Int,
  tally: Tally,
  standings: List<Standing>,
  starts: List<Starts>,
  worst_shift: Starts?,
}

// This is none until the hours are set.
export query overview(manager: Staff, db: State, now: Now, period: Period) -> Overview? {
  claim succeeds and (result is none) == (db.schedule() is none)

  // Every figure is drawn from the period's judged shifts and its late and missed reports, and from
  // all of them.
  claim if succeeds and result is some(shown) {
    db.span(period, now) is some(covered) and shown.sums_up(db, history_of(manager, db, covered))
  }

  // The heat maps add up to what was let slip.
  claim if succeeds and result is some(shown) {
    shown.starts.sum(row => row.total) == shown.tally.let_slip
  }

  span = try db.span(period, now)
  reports = db.all_reports(manager)
  past = history_of(manager, db, span)

  // The heat maps count slips by shift and the tally by handover, which comes to the same.
  prove past.judged.sum(starts.times_slipped)
    == past.judged.map(one => one.handover).sum(handover => handover.times(:let_slip))
  by_shift = starts.by_shift(past.judged)
  closed_filed = reports.all().from(span.first).before(span.open).count()
  Overview {
    latest: latest(manager, db, now, span.schedule),
    due: due(manager, db, now, span),
    reports_filed: reports.all().from(span.first).count(),
    reports_late: past.late.size,
    reports_missing: max(0, span.open - span.first) - closed_filed,
    shifts_judged: past.judged.size,
    tally: tally.count(past.judged.map(one => one.handover)),
    standings: standings.by_cashier(manager, db, past),
    starts: by_shift,
    worst_shift: starts.worst(by_shift),
  }
}

fn latest(manager: Staff, db: State, now: Now, schedule: Schedule) -> Latest? {
  reports = db.all_reports(manager)
  number = try report.latest_shift(reports)
  Latest {
    turn: problems.turn(manager, db, schedule, number),
    ratings: (try reports.get(number)).findings().ratings,
    problems: problems.found_by(manager, db, now, number),
  }
}

fn due(manager: Staff, db: State, now: Now, span: Span) -> Due? {
  if now < span.schedule.start_of(span.open) or db.all_reports(manager).has(span.open) {
    return none
  }

  Due {
    shift: span.schedule.shift(span.open),
    person: db.all_places(manager).get(span.open).map(id => db.name_of(manager, id)),
  }
}

// ## What the claims mean

spec fn Overview.sums_up(self, db: State, past: History) -> Bool {
  @shifts_judged == past.judged.size
    and @reports_late == past.late.size
    and @tally.counts(past.judged.map(one => one.handover))
    and standings.are_standings_of(@standings, db, past)
    and starts.are_starts_of(@starts, past.judged)
    and @worst_shift == starts.worst(@starts)
}
