// An arrival report, as it's saved.
part older_reports

import server/store
import ../share/ratings { Findings, RatingChange }

// A correction goes beside what was first said, so that a quiet change can't shift the blame.
pub data Report {
  cashier_id: Text,
  filed_at: Moment,
  first_findings: Findings,
  correction: Correction? = none,
}

// Older corrections lack the last two fields, so read those through the Report.
pub data Correction {
  corrected_at: Moment,  // moves with every correction, even one to the note alone
  findings: Findings,
  counts_as_filed_at: Moment? = none,           // decides whether the report is late
  rating_change: RatingChange<Moment>? = none,  // is for the screens, and decides nothing
}

// Earlier releases saved the fields under these names.
pub Correction is store.Row {
  corrected_at as "made_at"
  counts_as_filed_at as "rated_at"
  rating_change as "rerating"
}

// What the report says now.
pub fn Report.findings(self) -> Findings {
  claim result == if @correction is some(latest) { latest.findings } else { @first_findings }

  @correction?.findings else @first_findings
}

// A report is as late as its filing or its latest change of rating. So this is usually the time of
// `rating_change`, but it's never before the filing, and for an older report it may be a guess.
pub fn Report.counts_as_filed_at(self) -> Moment {
  claim if @correction is none { result == @filed_at }
  claim if @correction?.counts_as_filed_at is some(saved) { result == max(@filed_at, saved) }

  // An older correction counts as a change of rating just if it differs from what was first said.
  claim if @correction is some(older) and older.counts_as_filed_at is none {
    result
      == if older.findings.ratings == @first_findings.ratings {
        @filed_at
      } else {
        max(@filed_at, older.corrected_at)
      }
  }

  latest = @correction else return @filed_at
  max(@filed_at, latest.counts_as_filed_at else @guess_rating_time(latest))
}

// This is none if no rating is known to have changed. Its time is never a guess.
pub fn Report.rating_change(self) -> RatingChange<Moment>? {
  // A report can't differ in a rating, or be made late by a correction, without saying so.
  claim if @findings().ratings != @first_findings.ratings or @counts_as_filed_at() > @filed_at {
    result is not none
  }

  // The time of a correction that may have changed only the note is never given for it.
  claim if result?.made_at is some(time) {
    @correction?.rating_change?.made_at == time or @correction?.counts_as_filed_at == time
  }

  latest = try @correction
  if latest.rating_change is some(saved) { saved } else { @infer_rating_change(latest) }
}

pub fn Report.corrected(self, findings: Findings, now: Moment) -> Report {
  var correction = Correction {
    corrected_at: now,
    findings,
    counts_as_filed_at: @counts_as_filed_at(),
    rating_change: @rating_change(),
  }

  // Neither time moves back, so a clock that's been set back can't make a late report punctual.
  if findings.ratings != @findings().ratings {
    correction.counts_as_filed_at = max(@counts_as_filed_at(), now)
    correction.rating_change = RatingChange {
      made_at: max(@rating_change()?.made_at else now, now),
    }
  }

  Report { ..self, correction }
}

pub data ReportIndexes { cashier: store.Index<Text> }

pub ReportIndexes is store.Indexes<Int, Report> {
  fn add_keys(edit self, _shift: Int, report: Report) { @cashier.add(report.cashier_id) }
}

// The key is the shift's number, so no shift can have two.
pub type Reports = store.Table<Int, Report, store.InMemory, ReportIndexes>

// The last shift that has a report.
pub fn latest_shift(reports: Reports) -> Int? {
  claim if result is some(latest) { reports.row(latest) is not none }
  claim every shift: Int {
    if reports.row(shift) is not none { result is some(latest) and shift <= latest }
  }

  reports.all().reversed().limit(1).keys().first()
}

// Where the store's records end. That's the open shift, unless the clock has been set back.
pub fn last_on_record(reports: Reports, open_shift: Int) -> Int {
  claim result == open_shift or (result > open_shift and reports.row(result) is not none)
  claim every shift: Int {
    if reports.row(shift) is not none { shift <= result }
  }

  max(open_shift, latest_shift(reports) else open_shift)
}
