// Judges a shift by its own report and the next one.
import ../share/ratings { Area, Findings }
import ../share/verdicts { Handover, Outcome, Verdict }
import ./report { Report, Reports }
import ./schedule { Schedule }

// This finds both reports itself, so no caller can pair the wrong two. `open_shift` only tells a
// report that's still to come from one that's missing.
pub fn outcome(reports: Reports, schedule: Schedule, shift: Int, open_shift: Int) -> Outcome {
  spec arrival = reports.row(shift)
  spec next = reports.row(shift + 1)

  // A shift is judged just when it and the very next one have reports that are on time, and by what
  // those say now.
  claim (result is :judged(_)) == is_judged(reports, schedule, shift)
  claim if result is :judged(handover) {
    arrival is some(own)
      and handover.found == own.findings().ratings
      and next is some(following)
      and handover.left == following.findings().ratings
  }

  // Otherwise, it's given the reason that's true of it. One about its own report comes first.
  claim (result is :not_begun) == (arrival is none and shift > open_shift)
  claim (result is :awaiting_report) == (arrival is none and shift == open_shift)
  claim (result is :report_missing) == is_missing(reports, shift, open_shift)
  claim (result is :report_late) == is_late(reports, schedule, shift)

  spec has_own = is_on_time(reports, schedule, shift)
  claim (result is :next_report_missing) == (has_own and is_missing(reports, shift + 1, open_shift))
  claim (result is :next_report_late) == (has_own and is_late(reports, schedule, shift + 1))
  claim (result is :awaiting_next_report) == (has_own and next is none and shift + 1 >= open_shift)

  match (reports.get(shift), reports.get(shift + 1)) {
    (some(own), _) if schedule.is_late(shift, own.counts_as_filed_at()) => :report_late
    (some(_), some(following)) if schedule.is_late(shift + 1, following.counts_as_filed_at()) =>
      :next_report_late
    (some(own), some(following)) =>
      :judged(Handover { found: own.findings().ratings, left: following.findings().ratings })
    (some(_), none) if open_shift - 1 > shift => :next_report_missing
    (some(_), none) => :awaiting_next_report
    (none, _) if shift < open_shift => :report_missing
    (none, _) if shift == open_shift => :awaiting_report
    (none, _) => :not_begun
  }
}

// Whatever a report said, once its cashier has changed a rating more than an hour in, neither they
// nor the cashier before gets any blame or credit from it.
pub proof fn late_change_judges_nobody(
  reports: Reports,
  schedule: Schedule,
  shift: Int,
  was: Report,
  findings: Findings,
  now: Moment,
) {
  require reports.row(shift) == was.corrected(findings, now) and shift > Int.min_value()
  require findings.ratings != was.findings().ratings and now > schedule.start_of(shift) + 1h
  claim if outcome(reports, schedule, shift, shift) returns own { own is not :judged(_) }
  claim if outcome(reports, schedule, shift - 1, shift) returns before { before is not :judged(_) }
}

pub fn has_late_report(reports: Reports, schedule: Schedule, shift: Int) -> Bool {
  claim result == is_late(reports, schedule, shift)

  reports.get(shift) is some(filed) and schedule.is_late(shift, filed.counts_as_filed_at())
}

pub spec fn is_judged(reports: Reports, schedule: Schedule, shift: Int) -> Bool {
  is_on_time(reports, schedule, shift)
    and shift < Int.max_value()
    and is_on_time(reports, schedule, shift + 1)
}

pub spec fn is_late(reports: Reports, schedule: Schedule, shift: Int) -> Bool {
  reports.row(shift) is some(filed) and filed.counts_as_filed_at() > schedule.start_of(shift) + 1h
}

spec fn is_on_time(reports: Reports, schedule: Schedule, shift: Int) -> Bool {
  reports.row(shift) is not none and not is_late(reports, schedule, shift)
}

// A report is only missing once it's too late to file it.
pub spec fn is_missing(reports: Reports, shift: Int, open_shift: Int) -> Bool {
  reports.row(shift) is none and shift < open_shift
}

pub spec fn was_judged(
  reports: Reports,
  schedule: Schedule,
  shift: Int,
  area: Area,
  verdict: Verdict,
) -> Bool {
  outcome(reports, schedule, shift, shift) is :judged(handover)
    and handover.verdict(area) == verdict
}
