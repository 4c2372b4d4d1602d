// Judges a shift by its own report and the next one.
import ../share/verdicts { Handover, Outcome }
import ./report { Report }

// `open_shift` only tells a report that's still to come from one that's missing.
pub fn outcome(shift: Int, arrival: Report?, next: Report?, open_shift: Int) -> Outcome {
  // A shift is judged just when it has both reports, and by what those say now.
  claim (result is :judged(_)) == (arrival is not none and next is not none)
  claim if result is :judged(handover) {
    arrival is some(own)
      and handover.found == own.findings().ratings
      and next is some(following)
      and handover.left == following.findings().ratings
  }

  match (arrival, next) {
    (some(own), some(following)) =>
      :judged(Handover { found: own.findings().ratings, left: following.findings().ratings })
    (some(_), none) if open_shift - 1 > shift => :next_report_missing
    (some(_), none) => :awaiting_next_report
    (none, _) if shift < open_shift => :report_missing
    (none, _) if shift == open_shift => :awaiting_report
    (none, _) => :not_begun
  }
}
