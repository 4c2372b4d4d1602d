// Every problem, with where it began and how it ended.
import extra/data_table
import extra/data_table { DataTable, FilterOption }
import ../../share/period { Period }
import ../../share/ratings { Area }
import ../../src/problems { Traced, Turn }
import ../../src/tracing { Ending }
import ./layout { Heading }
import ./marks { AreaIcon }
import ./period_picker { PeriodPicker }
import ./shell { Shell }
import ./wording { shift_text }

table ending_label(ending: Ending) -> Str {
  :fixed      => "Fixed"
  :still_poor => "Still poor"
  :lost_track => "Lost track"
}

fn problem_columns() -> List<data_table.Column> {
  areas = Area.all.map(area => FilterOption { value: area.name, label: area.label })
  endings =
    Ending.all.map(ending => FilterOption { value: ending.name, label: ending_label(ending) })
  [
    data_table.column("area", "Area", options: areas),
    data_table.column("began", "Began", has_data: false),
    data_table.column("origin.cashier", "Let slip by", filter: true),
    data_table.column("times_found", "Shifts that found it"),
    data_table.column("ending", "Status", options: endings),
    data_table.column("fixer.cashier", "Fixed by"),
  ]
}

view ProblemsScreen(edit period: Period = :month) at "/problems" in Shell {
  live problems = await Server.problems.list(@period)
  live columns = problem_columns()
  live table = data_table.table(
    @problems,
    problem => "{problem.area.name} {problem.first_seen.number}",
    @columns,
  )

  <Heading
    title="Problems"
    about="Each is traced to the shift that found it fine and left it poor."
  >
    <PeriodPicker period={edit @period}/>
  </Heading>
  <DataTable table={@table} label="Problems" empty="Nothing was rated poor in this time.">
    view cell(problem, field) { <ProblemCell problem={problem} field={field}/> }
  </DataTable>
}

view ProblemCell(problem: Traced, field: Str) {
  match field {
    "area" => <span class="with-icon"><AreaIcon area={problem.area}/>{problem.area.label}</span>
    "began" => <Beginning problem={problem}/>
    "origin.cashier" => if problem.origin is some(origin) {
      <span class="with-icon">
        "{origin.cashier} "
        if origin.is_explained {
          <a class="badge" href="/shifts/{origin.shift.number}">"Explained"</a>
        }
      </span>
    } else {
      <span class="muted">"Untraced"</span>
    }
    "times_found" => "{problem.times_found}"
    "ending" => <span
      class="badge"
      class.success={problem.ending is :fixed}
      class.danger={problem.ending is :still_poor}
    >
      {ending_label(problem.ending)}
    </span>
    else => if problem.fixer is some(fixer) {
      <a href="/shifts/{fixer.shift.number}">{fixer.cashier}</a>
    }
  }
}

view Beginning(problem: Traced) {
  if problem.origin is some(origin) {
    <a href="/shifts/{origin.shift.number}">{shift_text(origin.shift)}</a>
  } else {
    <a href="/shifts/{problem.first_seen.number}">"Before {shift_text(problem.first_seen)}"</a>
  }
}
