// What a shift did to each area.
import ./ratings { Area, Rating, Ratings }

pub table Verdict | label: Str  | meaning: Str {
  fixed           | "Fixed"     | "Found poor, left fine"
  kept_up         | "Kept up"   | "Found fine, left fine"
  inherited       | "Inherited" | "Found poor, left poor"
  let_slip        | "Let slip"  | "Found fine, left poor"
}

table compare(found: Rating, left: Rating) -> Verdict {
  :poor | :fine => :fixed
  :fine | :fine => :kept_up
  :poor | :poor => :inherited
  :fine | :poor => :let_slip
}

// How a shift found the store, and how it left it, which is how the next cashier found it.
pub data Handover { found: Ratings, left: Ratings }

pub fn Handover.verdict(self, area: Area) -> Verdict {
  // Nobody is blamed for what was poor when they arrived, or for what they left fine.
  claim if @found.for_area(area) is :poor { result is :fixed | :inherited }
  claim if @found.for_area(area) is :fine { result is :kept_up | :let_slip }
  claim (@left.for_area(area) is :fine) == (result is :fixed | :kept_up)

  compare(@found.for_area(area), @left.for_area(area))
}

pub spec fn Handover.times(self, verdict: Verdict) -> Int {
  Area.all.count(area => @verdict(area) == verdict)
}

// Every case but the first is a reason why a shift is unjudged.
pub type Outcome =
  | judged(Handover)
  | not_begun
  | awaiting_report
  | awaiting_next_report
  | report_missing
  | next_report_missing
  | report_late
  | next_report_late

pub fn Outcome.handover(self) -> Handover? {
  claim every one: Handover { (result == one) == (self == :judged(one)) }

  if self is :judged(handover) { handover } else { none }
}

pub const missed_label = "Missed report"

pub table outcome_label(outcome: Outcome) -> Str {
  :judged(_)            => "Judged"
  :not_begun            => "Still to come"
  :awaiting_report      => "Report due"
  :awaiting_next_report => "Awaiting next report"
  :report_missing       => "No report"
  :next_report_missing  => "Next report missing"
  :report_late          => "Report late"
  :next_report_late     => "Next report late"
}
