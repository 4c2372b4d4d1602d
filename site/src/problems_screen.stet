// Every problem, with where it began and how it ended.
import fields
import extra/data_table
import extra/data_table { DataTable, FilterOption }
import ../../share/period { Period }
import ../../share/ratings { Area }
import ../../src/calendar
import ../../src/problems { Traced, Turn }
import ../../src/tracing { Ending }
import ./layout { Heading }
import ./marks { AreaIcon }
import ./period_picker { PeriodPicker }
import ./shell { Shell }
import ./wording { shift_text }

table ending_label(ending: Ending) -> Str {
  :fixed      => "Fixed"
  :still_poor => "Still poor"
  :lost_track => "Lost track"
}

// The search looks only at a row's fields, so these hold all the words that its cells show.
data Row {
  area: Area,
  first_seen: Int,
  began: Text,
  origin: Turn?,
  remark: Text,
  times_found: Int,
  ending: Ending,
  fixer: Turn?,
}

Row is fields.Fields

fn row_of(problem: Traced, this_year: Int?) -> Row {
  Traced { area, origin, gap, first_seen, times_found, ending, fixer } = problem

  // What a late report found may have begun on its own shift.
  bound = if gap == :found_late { "During or before" } else { "Before" }
  began = origin.map(turn => shift_text(turn.shift, this_year))
    else "{bound} {shift_text(first_seen, this_year)}"
  remark = match origin?.is_explained {
    none => "Untraced"
    some(true) => "Explained"
    some(false) => ""
  }

  Row { area, first_seen: first_seen.number, began, origin, remark, times_found, ending, fixer }
}

fn problem_columns() -> List<data_table.Column> {
  areas = Area.all.map(area => FilterOption { value: area.name, label: area.label })
  endings =
    Ending.all.map(ending => FilterOption { value: ending.name, label: ending_label(ending) })
  [
    data_table.column("area", "Area", options: areas),
    data_table.column("began", "Began", sortable: false),
    data_table.column("origin.cashier", "Let slip by", filter: true, also_shows: ["remark"]),
    data_table.column("times_found", "Shifts that found it"),
    data_table.column("ending", "Status", options: endings),
    data_table.column("fixer.cashier", "Fixed by"),
  ]
}

view ProblemsScreen(edit period: Period = :month) at "/problems" in Shell {
  live problems = await Server.problems.list(@period)
  live this_year = await Server.calendar.this_year()
  live columns = problem_columns()
  live table = data_table.table(
    @problems.map(problem => row_of(problem, @this_year)),
    problem => "{problem.area.name} {problem.first_seen}",
    @columns,
  )

  <Heading
    title="Problems"
    about="Each is traced to the shift that found it fine and left it poor."
  >
    <PeriodPicker period={edit @period}/>
  </Heading>
  <DataTable table={@table} label="Problems" empty="Nothing was rated poor in this time.">
    view cell(problem, field) { <ProblemCell problem={problem} field={field}/> }
  </DataTable>
}

view ProblemCell(problem: Row, field: Str) {
  match field {
    "area" => <span class="with-icon"><AreaIcon area={problem.area}/>{problem.area.label}</span>
    "began" => <a href="/shifts/{problem.origin?.shift.number else problem.first_seen}">
      {problem.began}
    </a>
    "origin.cashier" => if problem.origin is some(origin) {
      <span class="with-icon">
        "{origin.cashier} "
        if origin.is_explained {
          <a class="badge" href="/shifts/{origin.shift.number}">{problem.remark}</a>
        }
      </span>
    } else {
      <span class="muted">{problem.remark}</span>
    }
    "times_found" => "{problem.times_found}"
    "ending" => <span
      class="badge"
      class.success={problem.ending is :fixed}
      class.danger={problem.ending is :still_poor}
    >
      {ending_label(problem.ending)}
    </span>
    else => if problem.fixer is some(fixer) {
      <a href="/shifts/{fixer.shift.number}">{fixer.cashier}</a>
    }
  }
}
