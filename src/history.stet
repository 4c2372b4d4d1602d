// What the overview's figures are drawn from: a period's judged shifts, and its late and missed
// reports.
import server/backend { Staff }
import ../share/verdicts { Handover }
import ./judging
import ./report { Reports }
import ./schedule { Shift }
import ./state { Span, State }

pub data Judged { shift: Shift, cashier_id: Text, handover: Handover }

// A report that was late or missed, and whose it was.
pub data Lapse { shift: Int, cashier_id: Text }

// Each list has the oldest shift first.
pub data History { judged: List<Judged>, late: List<Lapse>, missed: List<Lapse> }

pub fn history_of(manager: Staff, db: State, span: Span) -> History {
  claim identical(result.judged, judged_shifts(db.saved_reports(), span))
  claim are_lapses(result.late, db, span, :late) and are_lapses(result.missed, db, span, :missed)

  History {
    judged: judged_shifts(db.all_reports(manager), span),
    late: lapses(manager, db, span, :late),
    missed: lapses(manager, db, span, :missed),
  }
}

fn judged_shifts(reports: Reports, span: Span) -> List<Judged> {
  // Each judged shift of the span is here once, and no other.
  claim result.strictly_sorted((a, b) => a.shift.number < b.shift.number)
  claim every number: Int {
    (any one in result { one.shift.number == number })
      == (number >= span.first and judging.is_judged(reports, span.schedule, number))
  }

  // It comes with its own cashier, its own verdicts and its own day.
  claim every one in result {
    reports.row(one.shift.number)?.cashier_id == one.cashier_id
      and judging.outcome(reports, span.schedule, one.shift.number, span.open)
        == :judged(one.handover)
      and one.shift == span.schedule.shift(one.shift.number)
  }

  filed = reports.all().from(span.first).keys()
  numbers =
    filed.filter(number => judging.outcome(reports, span.schedule, number, span.open) is :judged(_))

  // The claims are shown of the numbers first, since `map` keeps their order and drops none.
  prove numbers.strictly_sorted((a, b) => a < b)
  prove every number: Int {
    numbers.has(number)
      == (number >= span.first and judging.is_judged(reports, span.schedule, number))
  }

  numbers.map(number => judged_shift(reports, span, number))
}

fn judged_shift(reports: Reports, span: Span, number: Int) -> Judged {
  claim result.shift.number == number

  filed = reports.get(number) else panic("that shift has no report")
  :judged(handover) =
    judging.outcome(reports, span.schedule, number, span.open) else panic("that shift is unjudged")
  Judged { shift: span.schedule.shift(number), cashier_id: filed.cashier_id, handover }
}

type Fault = late | missed

fn lapses(manager: Staff, db: State, span: Span, fault: Fault) -> List<Lapse> {
  claim are_lapses(result, db, span, fault)

  var found = List<Lapse>()
  shifts = shifts_to_check(manager, db, span, fault)
  for done, shift in shifts {
    invariant found.strictly_sorted((a, b) => a.shift < b.shift)
    invariant every one in found {
      shifts[..done].has(one.shift) and at_fault(db, span, fault, one.shift) == one.cashier_id
    }

    invariant every checked in shifts[..done] {
      at_fault(db, span, fault, checked) is none or found.any(one => one.shift == checked)
    }

    cashier_id = id_at_fault(manager, db, span, fault, shift) else continue
    found.push(Lapse { shift, cashier_id })
  }

  found
}

// Only a shift that has a report can be late, and only one that has a place can be missed.
fn shifts_to_check(manager: Staff, db: State, span: Span, fault: Fault) -> List<Int> {
  claim result.strictly_sorted((a, b) => a < b)
  claim every shift: Int {
    has_row = match fault {
      :late => db.saved_reports().row(shift) is not none
      :missed => db.saved_places().row(shift) is not none
    }

    result.has(shift) == (shift >= span.first and has_row)
  }

  match fault {
    :late => db.all_reports(manager).all().from(span.first).keys()
    :missed => db.all_places(manager).all().from(span.first).keys()
  }
}

fn id_at_fault(manager: Staff, db: State, span: Span, fault: Fault, shift: Int) -> Text? {
  claim result == at_fault(db, span, fault, shift)

  reports = db.all_reports(manager)
  match fault {
    :late if judging.has_late_report(reports, span.schedule, shift) =>
      reports.get(shift)?.cashier_id
    :late => none
    :missed => db.missed_by_id(manager, shift, span.open)
  }
}

// ## What the claims mean

// Each of the span's reports that has this fault is here once, with the person whose it was, and no
// other is.
spec fn are_lapses(found: [Lapse], db: State, span: Span, fault: Fault) -> Bool {
  found.strictly_sorted((a, b) => a.shift < b.shift) and every number: Int {
    every id: Text {
      (any one in found { one.shift == number and one.cashier_id == id })
        == (number >= span.first and at_fault(db, span, fault, number) == id)
    }
  }
}

// Whoever filed a shift's late report, or whoever missed its report, if anyone did.
spec fn at_fault(db: State, span: Span, fault: Fault, shift: Int) -> Text? {
  match fault {
    :late if judging.is_late(db.saved_reports(), span.schedule, shift) =>
      db.saved_reports().row(shift)?.cashier_id
    :missed if db.is_missed(shift, span.open) => db.saved_places().row(shift)
    else => none
  }
}
