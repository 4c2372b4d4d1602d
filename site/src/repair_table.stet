// The cashiers, with those who repair most of what they find at the top.
import avatar { Avatar }
import locale
import extra/data_table
import ../../share/verdicts { Verdict }
import ../../src/standings { Standing }

fn standing_columns() -> List<data_table.Column> {
  var columns: List<data_table.Column> = [
    data_table.column("name", "Cashier"),
    data_table.column("repair_rate", "Repair rate", width: 248),
    data_table.column("late", "Late reports", width: 120),
    data_table.column("missed", "Missed reports", width: 140),
    data_table.column("judged", "Shifts judged", cell_class: "wide-only"),
  ]
  for verdict in Verdict.all {
    columns.push(
      data_table.column("tally.{verdict.name}", verdict.label, width: 96, cell_class: "wide-only")
    )
  }

  columns
}

pub view RepairTable(standings: List<Standing>) {
  live columns = standing_columns()
  live table = data_table.table(
    standings,
    standing => standing.id,
    @columns,
    default_sort: "-repair_rate",
    is_paged: false,
  )

  <data_table.Table table={@table} label="Cashiers" empty="No shift in this time has been judged.">
    view cell(standing, field) {
      match field {
        "name" => <a class="row-link with-icon" href="/people/{standing.id}">
          <Avatar name={standing.name} aria-hidden="true"/><span>{standing.name}</span>
        </a>
        "repair_rate" => <RepairRate standing={standing}/>
        else => "{@table.cell_text(standing, field)}"
      }
    }
  </data_table.Table>
}

// The counts go beside the rate, since one out of one isn't ten out of ten.
view RepairRate(standing: Standing) {
  if standing.repair_rate is some(rate) {
    <span class="rate fixed">
      <span class="track" aria-hidden="true">
        <span class="bar" style.width="{rate * 100.0}%"></span>
      </span>
      <b>{locale.percent(rate)}</b>
      <small class="muted">" {standing.tally.fixed} of {standing.tally.found_poor()}"</small>
    </span>
  } else if standing.judged == 0 {
    <span class="muted">"No judged shift"</span>
  } else {
    <span class="muted">"Found nothing poor"</span>
  }
}
