// What a manager sees first: how the store stands, who repairs things, and when problems start.
import fields
import server/backend { Now, Staff }
import ../share/period { Period }
import ../share/ratings { Ratings }
import ../share/tally
import ../share/tally { Tally }
import ./judging
import ./problems
import ./problems { Traced, Turn }
import ./report
import ./report { Reports }
import ./schedule { Schedule, Shift }
import ./starts
import ./starts { Judged, Starts }
import ./state { Span, State }

// The newest report, however old it is.
pub data Latest { turn: Turn, ratings: Ratings, problems: List<Traced> }

// The open shift, while it has started and has no report. `person` is none if nobody is on it.
pub data Due { shift: Shift, person: Text? }

pub data Standing {
  id: Text,
  name: Text,
  judged: Int,
  late: Int,
  missed: Int,
  tally: Tally,
  repair_rate: F64?,
}

pub Standing is fields.Fields

// `reports_late` is those of `reports_filed` that were late.
pub data Overview {
  latest: Latest?,
  due: Due?,
  reports_filed: Int,
  reports_late: Int,
  reports_missing: Int,
  shifts_judged: Int,
  tally: Tally,
  standings: List<Standing>,
  starts: List<Starts>,
  worst_shift: Starts?,
}

// This is none until the hours are set.
export query overview(manager: Staff, db: State, now: Now, period: Period) -> Overview? {
  claim succeeds and (result is none) == (db.schedule() is none)

  // Every figure is drawn from the period's judged shifts and its late and missed reports, and from
  // all of them.
  claim if succeeds and result is some(shown) {
    db.span(period, now) is some(covered)
      and shown.sums_up(
        db,
        judged_shifts(db.saved_reports(), covered),
        late_reports(db.saved_reports(), covered),
        missed_reports(manager, db, covered),
      )
  }

  // The heat maps add up to what was let slip.
  claim if succeeds and result is some(shown) {
    shown.starts.sum(row => row.total) == shown.tally.let_slip
  }

  span = try db.span(period, now)
  reports = db.all_reports(manager)
  judged = judged_shifts(reports, span)
  late = late_reports(reports, span)
  prove judged.sum(starts.times_slipped)
    == judged.map(one => one.handover).sum(handover => handover.times(:let_slip))
  by_shift = starts.by_shift(judged)
  closed_filed = reports.all().from(span.first).before(span.open).count()
  Overview {
    latest: latest(manager, db, now, span.schedule),
    due: due(manager, db, now, span),
    reports_filed: reports.all().from(span.first).count(),
    reports_late: late.size,
    reports_missing: max(0, span.open - span.first) - closed_filed,
    shifts_judged: judged.size,
    tally: tally.count(judged.map(one => one.handover)),
    standings: standings(manager, db, judged, late, missed_reports(manager, db, span)),
    starts: by_shift,
    worst_shift: starts.worst(by_shift),
  }
}

spec fn Overview.sums_up(
  self,
  db: State,
  judged: [Judged],
  late: [Lapse],
  missed: [Lapse],
) -> Bool {
  @shifts_judged == judged.size
    and @reports_late == late.size
    and @tally.counts(judged.map(one => one.handover))
    and are_standings_of(@standings, db, judged, late, missed)
    and starts.are_starts_of(@starts, judged)
    and @worst_shift == starts.worst(@starts)
}

fn judged_shifts(reports: Reports, span: Span) -> List<Judged> {
  // Each judged shift of the span is here once, and no other.
  claim result.strictly_sorted((a, b) => a.shift.number < b.shift.number)
  claim every number: Int {
    (any one in result { one.shift.number == number })
      == (number >= span.first and judging.is_judged(reports, span.schedule, number))
  }

  // It comes with its own cashier, its own verdicts and its own day.
  claim every one in result {
    reports.row(one.shift.number)?.cashier_id == one.cashier_id
      and judging.outcome(reports, span.schedule, one.shift.number, span.open)
        == :judged(one.handover)
      and one.shift == span.schedule.shift(one.shift.number)
  }

  filed = reports.all().from(span.first).keys()
  numbers =
    filed.filter(number => judging.outcome(reports, span.schedule, number, span.open) is :judged(_))
  prove numbers.strictly_sorted((a, b) => a < b)
  prove every number: Int {
    numbers.has(number)
      == (number >= span.first and judging.is_judged(reports, span.schedule, number))
  }

  numbers.map(number => judged_shift(reports, span, number))
}

fn judged_shift(reports: Reports, span: Span, number: Int) -> Judged {
  claim result.shift.number == number

  filed = reports.get(number) else panic("that shift has no report")
  :judged(handover) =
    judging.outcome(reports, span.schedule, number, span.open) else panic("that shift is unjudged")
  Judged { shift: span.schedule.shift(number), cashier_id: filed.cashier_id, handover }
}

// A report that was late or missed, and whose it was.
data Lapse { shift: Int, cashier_id: Text }

fn late_reports(reports: Reports, span: Span) -> List<Lapse> {
  // Each late report of the span is here once, with its own cashier, and no other is.
  claim result.strictly_sorted((a, b) => a.shift < b.shift)
  claim every number: Int {
    (any one in result { one.shift == number })
      == (number >= span.first and judging.is_late(reports, span.schedule, number))
  }

  claim every one in result { reports.row(one.shift)?.cashier_id == one.cashier_id }

  numbers = reports.all().from(span.first).keys()
  numbers
    .filter(number => judging.has_late_report(reports, span.schedule, number))
    .map(shift => Lapse {
      shift,
      cashier_id: reports.get(shift)?.cashier_id else panic("that shift has no report"),
    })
}

fn missed_reports(manager: Staff, db: State, span: Span) -> List<Lapse> {
  // Each missed report of the span is here once, with the person who missed it, and no other is.
  claim result.strictly_sorted((a, b) => a.shift < b.shift)
  claim every number: Int {
    every id: Text {
      (any one in result { one.shift == number and one.cashier_id == id })
        == (number >= span.first and db.has_missed(id, number, span.open))
    }
  }

  numbers = db.all_places(manager).all().from(span.first).keys()
  numbers
    .filter(number => db.missed_by_id(manager, number, span.open) is not none)
    .map(shift => Lapse {
      shift,
      cashier_id: db.missed_by_id(manager, shift, span.open)
        else panic("nobody missed that report"),
    })
}

fn latest(manager: Staff, db: State, now: Now, schedule: Schedule) -> Latest? {
  reports = db.all_reports(manager)
  number = try report.latest_shift(reports)
  Latest {
    turn: problems.turn(manager, db, schedule, number),
    ratings: (try reports.get(number)).findings().ratings,
    problems: problems.found_by(manager, db, now, number),
  }
}

fn due(manager: Staff, db: State, now: Now, span: Span) -> Due? {
  if now < span.schedule.start_of(span.open) or db.all_reports(manager).has(span.open) {
    return none
  }

  Due {
    shift: span.schedule.shift(span.open),
    person: db.all_places(manager).get(span.open).map(id => db.name_of(manager, id)),
  }
}

// Everyone who has a judged shift, or a late or missed report, has one standing, which counts their
// own and no others.
spec fn are_standings_of(
  shown: [Standing],
  db: State,
  judged: [Judged],
  late: [Lapse],
  missed: [Lapse],
) -> Bool {
  has_everyone = every one in judged { shown.any(standing => standing.id == one.cashier_id) }
  has_latecomers = every one in late { shown.any(standing => standing.id == one.cashier_id) }
  has_missers = every one in missed { shown.any(standing => standing.id == one.cashier_id) }
  has_no_repeats = every j in 0..shown.size {
    every i in 0..j { shown[i].id != shown[j].id }
  }

  has_everyone and has_latecomers and has_missers and has_no_repeats and every standing in shown {
    standing.sums_up(db, judged.filter(one => one.cashier_id == standing.id))
      and standing.late == late.filter(one => one.cashier_id == standing.id).size
      and standing.missed == missed.filter(one => one.cashier_id == standing.id).size
  }
}

spec fn Standing.sums_up(self, db: State, own: [Judged]) -> Bool {
  db.names.row(@id) == @name
    and @judged == own.size
    and @tally.counts(own.map(one => one.handover))
    and identical(@repair_rate, @tally.repair_rate())
}

fn standings(
  manager: Staff,
  db: State,
  judged: [Judged],
  late: [Lapse],
  missed: [Lapse],
) -> List<Standing> {
  claim are_standings_of(result, db, judged, late, missed)

  judged_by = judged.group_by(one => one.cashier_id)
  late_by = late.group_by(one => one.cashier_id)
  missed_by = missed.group_by(one => one.cashier_id)
  filers = judged_by.keys() + late_by.keys().filter(id => not judged_by.has(id))
  ids = filers + missed_by.keys().filter(id => not filers.has(id))
  prove every j in 0..ids.size {
    every i in 0..j { ids[i] != ids[j] }
  }

  prove every one in judged { ids.has(one.cashier_id) }
  prove every one in late { ids.has(one.cashier_id) }
  prove every one in missed { ids.has(one.cashier_id) }
  shown = ids.map(
    id => standing_of(
      manager,
      db,
      id,
      judged_by.get(id) else [],
      late_by.get(id)?.size else 0,
      missed_by.get(id)?.size else 0,
    )
  )
  prove every one in shown {
    one.sums_up(db, judged.filter(own => own.cashier_id == one.id))
  }

  prove every one in shown {
    one.late == late.filter(own => own.cashier_id == one.id).size
  }

  prove every one in shown {
    one.missed == missed.filter(own => own.cashier_id == one.id).size
  }

  shown
}

fn standing_of(
  manager: Staff,
  db: State,
  id: Str,
  own: [Judged],
  late: Int,
  missed: Int,
) -> Standing {
  claim result.id == id
    and result.sums_up(db, own)
    and result.late == late
    and result.missed == missed

  total = tally.count(own.map(one => one.handover))
  name = db.name_of(manager, id)
  Standing {
    id,
    name,
    judged: own.size,
    late,
    missed,
    tally: total,
    repair_rate: total.repair_rate(),
  }
}
