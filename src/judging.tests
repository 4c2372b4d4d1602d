import server/store
import ./check_in { found }
import ./report { Correction, Report }

pub fn report_of(cashier_id: Str, poor: [Area]) -> Report {
  Report { cashier_id, filed_at: Moment.epoch(), first_findings: found(poor) }
}

fn outcome_between(shift: Int, arrival: Report?, next: Report?, open_shift: Int) -> Outcome {
  var reports: Reports = store.Table()
  if arrival is some(own) { reports.put(shift, own) }
  if next is some(following) { reports.put(shift + 1, following) }

  // The reports on either side make no difference.
  for other in [shift - 1, shift + 2] { reports.put(other, report_of("cy", Area.all)) }
  outcome(reports, shift, open_shift)
}

fn verdicts(arrival: Report, next: Report) -> List<Verdict> {
  handover = outcome_between(1, arrival, next, 2).handover() else panic("it wasn't judged")
  Area.all.map(area => handover.verdict(area))
}

test "each area gets its own verdict" {
  expect verdicts(report_of("ann", [:shelves, :trash]), report_of("bo", [:trash, :register]))
    == [:fixed, :kept_up, :inherited, :let_slip]
}

test "a corrected report is judged by its correction" {
  correction = Correction { made_at: Moment.epoch(), findings: found([:coffee]) }
  corrected = Report { ..report_of("ann", [:trash]), correction }
  expect verdicts(corrected, report_of("bo", [])) == [:kept_up, :fixed, :kept_up, :kept_up]
  expect verdicts(report_of("bo", []), corrected) == [:kept_up, :let_slip, :kept_up, :kept_up]
}

test "a report isn't missing until it's too late to file it" {
  filed = report_of("ann", [])
  expect outcome_between(5, filed, none, each(5, 6)) is :awaiting_next_report
  expect outcome_between(5, filed, none, 7) is :next_report_missing
  expect outcome_between(5, none, none, 4) is :not_begun
  expect outcome_between(5, none, none, 5) is :awaiting_report
  expect outcome_between(5, none, filed, 6) is :report_missing
}
