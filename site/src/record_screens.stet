// A cashier's record, as they see it and as a manager does.
import browser
import icons { Icon }
import extra/data_table
import ../../share/period { Period }
import ../../share/ratings { Area }
import ../../share/verdicts { Verdict, missed_label, outcome_label }
import ../../src/calendar
import ../../src/download
import ../../src/records { Record, ListedShift }
import ./layout { Heading }
import ./marks { RepliedBadge, VerdictBadge, VerdictIcon }
import ./period_picker { PeriodPicker }
import ./shell { Shell }
import ./tile { Tile, Tiles }
import ./wording { shift_text }

view OwnRecord(edit period: Period = :month) at "/record" in Shell {
  live record = await Server.records.record(none, @period)
  live this_year = await Server.calendar.this_year()

  <Heading title="My record" about={summary(@record)}>
    <RecordButtons id={none} period={edit @period}/>
  </Heading>
  <RecordBody record={@record} this_year={@this_year}/>
}

view TheirRecord(id: Text, edit period: Period = :month) at "/people/{id}" in Shell {
  live record = await Server.records.record(id, @period)
  live this_year = await Server.calendar.this_year()

  <Heading title="{@record.name}'s record" about={summary(@record)}>
    <RecordButtons id={id} period={edit @period}/>
  </Heading>
  <RecordBody record={@record} this_year={@this_year}/>
}

view RecordButtons(id: Text?, edit period: Period) {
  <div class="row">
    <PeriodPicker period={edit @period}/>
    <button
      on.click={
        file = await Server.download.record(id, @period)
        Files.download(File([file.text], file.file_name))
      }
    >
      <Icon name={icons.download}/>
      "Download"
    </button>
  </div>
}

fn summary(record: Record) -> Text {
  judged = record.shifts.count(listed => listed.outcome is :judged(_))
  missed = record.shifts.count(listed => listed.is_missed)
  worked = record.shifts.size - missed
  var counts = "{worked.with_noun("shift", "shifts")} worked, {judged} judged."
  if missed > 0 { counts += " {missed.with_noun("report", "reports")} missed." }

  found_poor = record.tally.found_poor()
  if found_poor == 0 { return counts }
  "{counts} Fixed {record.tally.fixed} of {found_poor.with_noun("thing", "things")} found poor."
}

view RecordBody(record: Record, this_year: Int?) {
  <Tiles>
    for verdict in Verdict.all {
      <Tile
        class={verdict.name}
        title={verdict.label}
        headline="{record.tally.for_verdict(verdict)}"
      >
        view icon() { <VerdictIcon verdict={verdict}/> }
        <small class="muted">{verdict.meaning}</small>
      </Tile>
    }
  </Tiles>
  <ShiftTable shifts={record.shifts} this_year={this_year}/>
}

fn shift_columns() -> List<data_table.Column> {
  var columns: List<data_table.Column> = [data_table.column("shift.day", "Shift", sortable: false)]
  for area in Area.all {
    columns.push(data_table.column(area.name, area.label, has_data: false))
  }

  columns.push(data_table.column("remarks", "Remarks", has_data: false))
  columns
}

view ShiftTable(shifts: List<ListedShift>, this_year: Int?) {
  live columns = shift_columns()
  live table = data_table.table(shifts, listed => "{listed.shift.number}", @columns)

  <data_table.Table
    table={@table}
    label="Shifts"
    empty="No shifts in this time. Each one that's checked in for is listed here."
  >
    view cell(listed, field) {
      <ShiftCell listed={listed} field={field} this_year={this_year}/>
    }
  </data_table.Table>
  if @table.page_count > 1 { <data_table.Footer table={@table}/> }
}

view ShiftCell(listed: ListedShift, field: Str, this_year: Int?) {
  if Area.from_name(field) is some(area) {
    if listed.outcome is :judged(handover) {
      <VerdictBadge verdict={handover.verdict(area)}/>
    } else {
      <span class="muted">"–"</span>
    }
  } else if field == "remarks" {
    if listed.explanation is :explained { <span class="badge">"Explained"</span> }
    <RepliedBadge stage={listed.explanation}/>
    " "
    if listed.is_missed {
      <span class="badge danger">{missed_label}</span>
    } else if listed.outcome is not :judged(_) {
      <span class="muted">{outcome_label(listed.outcome)}</span>
    }
  } else {
    <a class="row-link" href="/shifts/{listed.shift.number}">
      {shift_text(listed.shift, this_year)}
    </a>
  }
}
