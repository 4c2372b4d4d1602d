import server/store
import ../share/ratings { Findings }
import ./report { Correction, Report }
import ./samples { found, late_report_of, report_of, usual_schedule }

fn outcome_between(shift: Int, arrival: Report?, next: Report?, open_shift: Int) -> Outcome {
  var reports: Reports = store.Table()
  if arrival is some(own) { reports.put(shift, own) }
  if next is some(following) { reports.put(shift + 1, following) }

  // The reports on either side make no difference.
  for other in [shift - 1, shift + 2] { reports.put(other, report_of("cy", Area.all)) }
  outcome(reports, usual_schedule(), shift, open_shift)
}

fn verdicts(arrival: Report, next: Report) -> List<Verdict> {
  handover = outcome_between(1, arrival, next, 2).handover() else panic("it wasn't judged")
  Area.all.map(area => handover.verdict(area))
}

test "each area gets its own verdict" {
  expect verdicts(report_of("ann", [:shelves, :trash]), report_of("bo", [:trash, :register]))
    == [:fixed, :kept_up, :inherited, :let_slip]
}

test "a corrected report is judged by its correction" {
  correction = Correction { corrected_at: Moment.epoch(), findings: found([:coffee]) }
  corrected = Report { ..report_of("ann", [:trash]), correction }
  expect verdicts(corrected, report_of("bo", [])) == [:kept_up, :fixed, :kept_up, :kept_up]
  expect verdicts(report_of("bo", []), corrected) == [:kept_up, :let_slip, :kept_up, :kept_up]
}

test "a report isn't missing until it's too late to file it" {
  filed = report_of("ann", [])
  expect outcome_between(5, filed, none, each(5, 6)) is :awaiting_next_report
  expect outcome_between(5, filed, none, 7) is :next_report_missing
  expect outcome_between(5, none, none, 4) is :not_begun
  expect outcome_between(5, none, none, 5) is :awaiting_report
  expect outcome_between(5, none, filed, 6) is :report_missing
}

test "a shift that has two reasons gives the one about its own report" {
  (late, next_late) = (late_report_of(5, []), late_report_of(6, []))
  expect outcome_between(5, report_of("ann", []), next_late, 6) is :next_report_late
  expect outcome_between(5, late, each(some(next_late), report_of("cy", []), none), each(6, 7))
    is :report_late
  expect outcome_between(5, none, next_late, 6) is :report_missing
}

// Shift 2 starts at 14:00.
fn is_second_late(filed: Report) -> Bool { usual_schedule().is_late(2, filed.counts_as_filed_at()) }

fn saved_earlier(filed_at: Duration, corrected_at: Duration, poor: [Area]) -> Report {
  correction = Correction {
    corrected_at: Moment.epoch() + corrected_at,
    findings: found(poor, note: "Hm"),
  }

  Report { ..report_of("bo", []), filed_at: Moment.epoch() + filed_at, correction }
}

test "an older report is late if it was filed late, or its late correction differs in a rating" {
  (filed, is_late) = each(
    (saved_earlier(14h, 15h, [:trash]), false),
    (saved_earlier(14h, 21h, []), false),
    (saved_earlier(14h, 21h, [:trash]), true),
    (saved_earlier(16h, 21h, []), true),
  )
  expect is_second_late(filed) == is_late

  // A new note changes nothing about that.
  noted = Findings { ..filed.findings(), note: "More" }
  expect is_second_late(filed.corrected(noted, Moment.epoch() + 21h + 30m)) == is_late
}

test "a late report stays late if it's corrected after the clock is set back" {
  late = report_of("bo", []).corrected(found([:trash]), Moment.epoch() + 21h)
  expect is_second_late(late.corrected(found([]), Moment.epoch() + 14h))
}
