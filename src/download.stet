// A record as a CSV file, for a spreadsheet.
import csv
import time
import unicode
import server/backend { Now, User }
import ../share/period { Period }
import ../share/ratings { Area, Ratings }
import ../share/verdicts { Outcome, missed_label, outcome_label }
import ./records
import ./records { Record, Worked }
import ./schedule { Shift }
import ./state { State }

pub data Download { file_name: Text, text: Text }

// One shift, without whatever the reader may not know.
pub data Row {
  shift: Shift,
  outcome: Outcome,
  found: Ratings?,
  left: Ratings?,
  covered_for: Text?,
  next_cashier: Text?,
  note: Text?,
  explanation: Text?,
  reply: Text?,
}

// With no `cashier_id`, this is the user's own record. It starts from what the record's screen is
// sent, so that the two can't disagree.
export query record(
  user: User,
  db: State,
  now: Now,
  cashier_id: Text?,
  period: Period,
) -> Download {
  shown = records.record(user, db, now, cashier_id, period)
  (today, rows): (time.Date, List<Row>) = if db.schedule() is some(schedule) {
    (schedule.today(now), rows_of(user, db, shown, schedule.open_shift(now)))
  } else {
    (time.date(now), [])
  }

  Download { file_name: "{shown.name} {today}.csv", text: csv_of(rows) }
}

fn rows_of(user: User, db: State, shown: Record, open_shift: Int) -> List<Row> {
  (shown.shifts + shown.missed)
    .sorted_by(one => one.shift.number)
    .map(one => row_of(user, db, one, open_shift))
}

fn row_of(user: User, db: State, listed: Worked, open_shift: Int) -> Row {
  number = listed.shift.number
  (arrival, next) = db.reports_around(user, number, open_shift)
  Row {
    shift: listed.shift,
    outcome: listed.outcome,
    found: arrival?.findings().ratings,
    left: next?.findings().ratings,
    covered_for: db.covered_for(user, number),
    next_cashier: if next is some(filed) { db.name_for(user, filed.cashier_id) } else { none },
    note: arrival?.findings().note,
    explanation: db.explanation(user, number)?.text,
    reply: db.reading(user, number)?.reply?.text,
  }
}

fn csv_of(rows: [Row]) -> Text {
  // Only the day is left for a spreadsheet to convert, so a shift that's called 6-2 isn't a date.
  formats = headings().map(name => if name == "Day" { csv.ColumnFormat.general } else { :words })
  var sheet = csv.Writer.for_people(',', formats)
  sheet.write_row(headings())
  for row in rows { sheet.write_row(row.cells()) }

  // Without this mark, Excel garbles letters such as é.
  "\u{feff}{sheet.take_text()}"
}

fn headings() -> List<Text> {
  var names: List<Text> = ["Day", "Shift", "Status"]
  for area in Area.all {
    names.append(["{area.label} found", "{area.label} left", "{area.label} verdict"])
  }

  names + ["Covered for", "Next cashier", "Note", "Explanation", "Reply"]
}

fn Row.cells(self) -> List<Text> {
  status = if @outcome is :report_missing { missed_label } else { outcome_label(@outcome) }
  var cells: List<Text> = ["{@shift.day}", typed_cell(@shift.name), status]
  for area in Area.all {
    cells.push(@found?.for_area(area).label else "")
    cells.push(@left?.for_area(area).label else "")
    cells.push(@outcome.handover()?.verdict(area).label else "")
  }

  for typed in [@covered_for, @next_cashier, @note, @explanation, @reply] {
    cells.push(typed_cell(typed else ""))
  }

  cells
}

// The writer puts an apostrophe before a formula, but not if a space or a NUL comes first. Some
// spreadsheets drop those as they open a file and would then run it, so they're dropped here.
fn typed_cell(typed: Str) -> Text {
  text = typed.replace("\u{0}", "")
  trimmed = unicode.trim(text)
  if trimmed.is_empty() or trimmed[0] is '=' | '+' | '-' | '@' { trimmed } else { text }
}
