// Which shift is open, which shifts have reports, and which shifts a period covers.
part of state

// This is none until a manager has set the hours.
pub fn State.schedule(self) -> Schedule? {
  claim if result is some(current) { current.is_made_of(@hours.entries()) }

  if @hours.size() > 0 { Schedule(@hours.all().to_list()) } else { none }
}

fn State.open_shift(self, now: Moment) -> Int? {
  claim result == @schedule()?.open_shift(now)
  claim if result is some(open) { @has_hours_by(open) }

  (try @schedule()).open_shift(now)
}

// Where the store's records begin. The shifts before its first report aren't counted as missing.
pub fn State.first_shift(self, open_shift: Int) -> Int {
  claim if @reports.size() > 0 { @reports.row(result) is not none } else { result == open_shift }
  claim every shift: Int {
    if @reports.row(shift) is not none { result <= shift }
  }

  @reports.all().limit(1).keys().first() else open_shift
}

fn State.has_reports_from(self, shift: Int) -> Bool {
  report.latest_shift(@reports) is some(latest) and latest >= shift
}

fn State.has_reports_by(self, cashier_id: Str) -> Bool {
  claim result == any shift: Int { @reports.row(shift)?.cashier_id == cashier_id }

  @reports.count_by(it => it.cashier, cashier_id) > 0
}

// The shifts that someone has worked, from `first` on.
fn State.shifts_worked(self, cashier_id: Str, first: Int) -> List<Int> {
  claim result.strictly_sorted((a, b) => a < b)
  claim every shift: Int {
    result.has(shift) == (shift >= first and @reports.row(shift)?.cashier_id == cashier_id)
  }

  @reports.all_with_key(it => it.cashier, cashier_id).from(first).keys()
}

// Such a shift has had its turn, whatever the clock says now.
fn State.is_on_record_from(self, shift: Int) -> Bool {
  @has_reports_from(shift) or @explanations.all().from(shift).limit(1).count() > 0
}

// Any later report locks this one, so a missing report doesn't leave it open for good.
pub fn State.is_locked(self, shift: Int) -> Bool {
  claim result == @has_later_report(shift)

  report.latest_shift(@reports) is some(latest) and latest > shift
}

// The shifts that a screen covers, from `first` through `last`, and the one that's open now.
pub data Span { schedule: Schedule, first: Int, last: Int, open: Int }

pub fn State.span(self, period: Period, now: Moment) -> Span? {
  claim result?.open == @open_shift(now) and identical(result?.schedule, @schedule())

  // "All time" leaves out no report.
  claim if period is :ever and result is some(span) { span.first == @first_shift(span.open) }

  current = try @schedule()
  open = current.open_shift(now)
  var first = @first_shift(open)
  if period.days is some(days) {
    first = max(first, current.first_shift_from(days_after(current.shift(open).day, 1 - days)))
  }

  Span { schedule: current, first, last: report.last_on_record(@reports, open), open }
}
