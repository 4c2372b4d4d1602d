// A record as a CSV file, for a spreadsheet.
import csv
import time
import unicode
import server/backend { Now, User }
import ../share/period { Period }
import ../share/ratings { Area, Ratings }
import ../share/verdicts { Outcome, missed_label, outcome_label }
import ./records
import ./records { ListedShift }
import ./schedule { Shift }
import ./state
import ./state { State }

pub data Download { file_name: Text, text: Text }

pub data ReplyCell { text: Text, is_outdated: Bool }

// One shift, without whatever the reader may not know.
pub data Row {
  shift: Shift,
  outcome: Outcome,
  found: Ratings?,
  left: Ratings?,
  covered_for_name: Text?,
  next_cashier: Text?,
  note: Text?,
  explanation: Text?,
  reply: ReplyCell?,
}

// With no `cashier_id`, this is the user's own record. It starts from what the record's screen is
// sent, so that the two can't disagree.
export query record(
  user: User,
  db: State,
  now: Now,
  cashier_id: Text?,
  period: Period,
) -> Download {
  // Whoever can open the record can download it, and nobody else.
  spec whose = cashier_id else user.id
  claim succeeds
    == ((state.is_manager(user) or whose == user.id) and db.names.row(whose) is not none)

  // This holds whatever anyone typed.
  claim if succeeds { runs_nothing(result.text) }

  shown = records.record(user, db, now, cashier_id, period)
  (today, rows): (time.Date, List<Row>) = if db.schedule() is some(schedule) {
    open_shift = schedule.open_shift(now)
    prove every one in shown.shifts { db.answers_for(whose, one.shift.number, open_shift) }
    (schedule.today(now), rows_of(user, db, shown.shifts, open_shift))
  } else {
    (time.date(now), [])
  }

  Download { file_name: "{shown.name} {today}.csv", text: csv_of(rows) }
}

pub fn rows_of(user: User, db: State, listed: [ListedShift], open_shift: Int) -> List<Row> {
  claim if listed.all(one => may_open(user, db, one.shift.number, open_shift)) { succeeds }
  claim if succeeds { are_rows_of(result, listed, user, db) }

  // A record has its newest shift first, and a file its oldest.
  claim if succeeds and records.is_newest_first(listed) {
    result.strictly_sorted((a, b) => a.shift.number < b.shift.number)
  }

  var rows = listed.map(one => row_of(user, db, one, open_shift))
  rows.reverse()
  rows
}

fn row_of(user: User, db: State, listed: ListedShift, open_shift: Int) -> Row {
  claim if may_open(user, db, listed.shift.number, open_shift) { succeeds }
  claim if succeeds { result.is_for(listed) and result.is_true_of(user, db) }

  number = listed.shift.number
  (arrival, next) = db.reports_around(user, number, open_shift)
  Row {
    shift: listed.shift,
    outcome: listed.outcome,
    found: arrival?.findings().ratings,
    left: next?.findings().ratings,
    covered_for_name: db.covered_for_name(user, number),
    next_cashier: if next is some(filed) {
      db.name_if_allowed(user, filed.cashier_id)
    } else {
      none
    },
    note: arrival?.findings().note,
    explanation: db.explanation(user, number)?.text,
    reply: db.reply(user, number)
      .map(marked => ReplyCell { text: marked.reply.text, is_outdated: marked.is_outdated }),
  }
}

fn csv_of(rows: [Row]) -> Text {
  claim runs_nothing(result)

  // Only the day is left for a spreadsheet to convert, so a shift that's called 6-2 isn't a date.
  formats = headings().map(name => if name == "Day" { csv.ColumnFormat.general } else { :words })
  var sheet = csv.Writer.for_people(',', formats)
  sheet.write_row(headings())
  for row in rows { sheet.write_row(row.cells()) }

  // Without this mark, Excel garbles letters such as é.
  "\u{feff}{sheet.take_text()}"
}

fn headings() -> List<Text> {
  var names: List<Text> = ["Day", "Shift", "Status"]
  for area in Area.all {
    names.append(["{area.label} found", "{area.label} left", "{area.label} verdict"])
  }

  names + ["Covered for", "Next cashier", "Note", "Explanation", "Reply"]
}

fn Row.cells(self) -> List<Text> {
  status = if @outcome is :report_missing { missed_label } else { outcome_label(@outcome) }
  var cells: List<Text> = ["{@shift.day}", typed_cell(@shift.name), status]
  for area in Area.all {
    cells.push(@found?.for_area(area).label else "")
    cells.push(@left?.for_area(area).label else "")
    cells.push(@outcome.handover()?.verdict(area).label else "")
  }

  for typed in [@covered_for_name, @next_cashier, @note, @explanation] {
    cells.push(typed_cell(typed else ""))
  }

  mark = if @reply?.is_outdated == true { "(To an earlier version) " } else { "" }
  cells.push(mark + typed_cell(@reply?.text else ""))
  cells
}

// The writer puts an apostrophe before a formula, but not if a space or a NUL comes first. Some
// spreadsheets drop those as they open a file and would then run it, so they're dropped here.
fn typed_cell(typed: Str) -> Text {
  text = typed.replace("\u{0}", "")
  trimmed = unicode.trim(text)
  if trimmed.is_empty() or trimmed[0] is '=' | '+' | '-' | '@' { trimmed } else { text }
}

// ## What the claims mean

// After the three bytes of its mark, no formula begins where a spreadsheet might start a cell.
spec fn runs_nothing(file: Str) -> Bool { file.size >= 3 and csv.is_formula_free(file.bytes[3..]) }

// It's a shift that they worked or missed, or they're a manager and someone did.
spec fn may_open(user: User, db: State, shift: Int, open_shift: Int) -> Bool {
  any id: Text {
    db.answers_for(id, shift, open_shift) and (state.is_manager(user) or id == user.id)
  }
}

// Each shift has one row, in the opposite order.
pub spec fn are_rows_of(rows: [Row], listed: [ListedShift], user: User, db: State) -> Bool {
  rows.size == listed.size and every i, row in rows {
    row.is_for(listed[listed.size - 1 - i]) and row.is_true_of(user, db)
  }
}

spec fn Row.is_for(self, listed: ListedShift) -> Bool {
  @shift == listed.shift and @outcome == listed.outcome
}

// It has what its own shift's report and the very next one say now. A manager gets all of it, and
// a cashier gets no other person's name, and nothing of the report after a shift that they missed.
spec fn Row.is_true_of(self, user: User, db: State) -> Bool {
  (number, is_manager) = (@shift.number, state.is_manager(user))
  own = db.saved_reports().row(number)
  shows_next = (is_manager or own is not none) and number < Int.max_value()
  next = if shows_next { db.saved_reports().row(number + 1) } else { none }
  names_next = next is some(filed) and (is_manager or filed.cashier_id == user.id)
  @found == own?.findings().ratings
    and @left == next?.findings().ratings
    and @covered_for_name
      == (if is_manager and db.is_cover(number) { db.name_on(number) } else { none })
    and @next_cashier == (if names_next { db.cashier_name(number + 1) } else { none })
    and @note == own?.findings().note
    and @explanation == db.explanation(user, number)?.text
    and @reply?.text == db.reply(user, number)?.reply.text
    and @reply?.is_outdated == db.reply(user, number)?.is_outdated
}
