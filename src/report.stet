// An arrival report, as it's saved.
import server/store
import ../share/ratings { Findings }

pub data Report { cashier_id: Text, filed_at: Moment, findings: Findings }

pub data ReportIndexes { cashier: store.Index<Text> }

pub ReportIndexes is store.Indexes<Int, Report> {
  fn add_keys(edit self, _shift: Int, report: Report) { @cashier.add(report.cashier_id) }
}

// The key is the shift's number, so no shift can have two.
pub type Reports = store.Table<Int, Report, store.InMemory, ReportIndexes>

// The last shift that has a report.
pub fn latest_shift(reports: Reports) -> Int? {
  claim if result is some(latest) { reports.row(latest) is not none }
  claim every shift: Int {
    if reports.row(shift) is not none { result is some(latest) and shift <= latest }
  }

  reports.all().reversed().limit(1).keys().first()
}
