// An arrival report, as it's saved.
import server/store
import ../share/ratings { Findings }

// A correction goes beside what was first said, so that a quiet change can't shift the blame.
pub data Report {
  cashier_id: Text,
  filed_at: Moment,
  first_findings: Findings,
  correction: Correction? = none,
}

// The last two are for the methods of those names. Corrections that were saved before they were
// kept have none.
pub data Correction {
  made_at: Moment,
  findings: Findings,
  rated_at: Moment? = none,
  rerating: Rerating? = none,
}

// The latest change of rating. An older report may not hold its time.
pub data Rerating { made_at: Moment? }

// What the report says now.
pub fn Report.findings(self) -> Findings {
  claim result == if @correction is some(latest) { latest.findings } else { @first_findings }

  @correction?.findings else @first_findings
}

// When a rating was last given or changed, which decides whether the report is late.
pub fn Report.rated_at(self) -> Moment {
  claim if @correction is none { result == @filed_at }
  claim if @correction?.rated_at is some(saved) { result == max(@filed_at, saved) }

  // An older correction counts as a change of rating just if it differs from what was first said.
  claim if @correction is some(older) and older.rated_at is none {
    result
      == if older.findings.ratings == @first_findings.ratings {
        @filed_at
      } else {
        max(@filed_at, older.made_at)
      }
  }

  latest = @correction else return @filed_at
  differs = latest.findings.ratings != @first_findings.ratings
  max(@filed_at, latest.rated_at else if differs { latest.made_at } else { @filed_at })
}

// This is none if no rating is known to have changed. Unlike `rated_at`, it never guesses a time.
pub fn Report.rerating(self) -> Rerating? {
  // A report can't differ in a rating, or be made late by a correction, without saying so.
  claim if @findings().ratings != @first_findings.ratings or @rated_at() > @filed_at {
    result is not none
  }

  // The time of a correction that may have changed only the note is never given for it.
  claim if result?.made_at is some(time) {
    @correction?.rerating?.made_at == time or @correction?.rated_at == time
  }

  latest = try @correction
  if latest.rerating is some(saved) { return saved }
  if latest.rated_at is some(made_at) and made_at > @filed_at { return Rerating { made_at } }
  if latest.findings.ratings == @first_findings.ratings { none } else { Rerating { made_at: none } }
}

pub fn Report.corrected(self, findings: Findings, now: Moment) -> Report {
  // A clock that's been set back mustn't make a late report punctual again.
  is_rerated = findings.ratings != @findings().ratings
  rated_at = if is_rerated { max(@rated_at(), now) } else { @rated_at() }
  rerating = if is_rerated {
    some(Rerating { made_at: max(@rerating()?.made_at else now, now) })
  } else {
    @rerating()
  }

  Report { ..self, correction: Correction { made_at: now, findings, rated_at, rerating } }
}

pub data ReportIndexes { cashier: store.Index<Text> }

pub ReportIndexes is store.Indexes<Int, Report> {
  fn add_keys(edit self, _shift: Int, report: Report) { @cashier.add(report.cashier_id) }
}

// The key is the shift's number, so no shift can have two.
pub type Reports = store.Table<Int, Report, store.InMemory, ReportIndexes>

// The last shift that has a report.
pub fn latest_shift(reports: Reports) -> Int? {
  claim if result is some(latest) { reports.row(latest) is not none }
  claim every shift: Int {
    if reports.row(shift) is not none { result is some(latest) and shift <= latest }
  }

  reports.all().reversed().limit(1).keys().first()
}

// Where the store's records end. That's the open shift, unless the clock has been set back.
pub fn last_on_record(reports: Reports, open_shift: Int) -> Int {
  claim result == open_shift or (result > open_shift and reports.row(result) is not none)
  claim every shift: Int {
    if reports.row(shift) is not none { shift <= result }
  }

  max(open_shift, latest_shift(reports) else open_shift)
}
