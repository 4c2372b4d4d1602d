import ../share/ratings { Area }
import ../share/verdicts { Verdict }
import ./check_in { found }
import ./report { Correction }

pub fn report_of(cashier_id: Str, poor: [Area]) -> Report {
  Report { cashier_id, filed_at: Moment.epoch(), first_findings: found(poor) }
}

fn verdicts(arrival: Report, next: Report) -> List<Verdict> {
  handover = outcome(1, arrival, next, 2).handover() else panic("it wasn't judged")
  Area.all.map(area => handover.verdict(area))
}

test "each area gets its own verdict" {
  expect verdicts(report_of("ann", [:shelves, :trash]), report_of("bo", [:trash, :register]))
    == [:fixed, :kept_up, :inherited, :let_slip]
}

test "a corrected report is judged by its correction" {
  correction = Correction { made_at: Moment.epoch(), findings: found([:coffee]) }
  corrected = Report { ..report_of("ann", [:trash]), correction }
  expect verdicts(corrected, report_of("bo", [])) == [:kept_up, :fixed, :kept_up, :kept_up]
  expect verdicts(report_of("bo", []), corrected) == [:kept_up, :let_slip, :kept_up, :kept_up]
}

test "a report isn't missing until it's too late to file it" {
  filed = report_of("ann", [])
  expect outcome(5, filed, none, each(5, 6)) is :awaiting_next_report
  expect outcome(5, filed, none, 7) is :next_report_missing
  expect outcome(5, none, none, 4) is :not_begun
  expect outcome(5, none, none, 5) is :awaiting_report
  expect outcome(5, none, filed, 6) is :report_missing
}
