// When problems start, drawn as two heat maps with a row for each shift.
import locale
import ../../share/ratings { Area }
import ../../src/starts { Starts }

data HeatRow { key label: Text, judged: Int, counts: List<Int?> }

const weekdays: [locale.Weekday] = [1, 2, 3, 4, 5, 6, 7]

pub view WhenProblemsStart(starts: List<Starts>, worst: Starts?) {
  <section>
    <hgroup><h2>"When problems start"</h2><p class="finding">{finding(starts, worst)}</p></hgroup>
    if starts.any(row => row.total > 0) {
      <div class="columns">
        <HeatMap
          caption="By day of the week"
          headings={weekdays.map(day => locale.weekday_name(day, short: true))}
          rows={starts.map(row => heat_row(row, row.by_weekday))}
        />
        <HeatMap
          caption="By area"
          headings={Area.all.map(area => Text(area.label))}
          rows={starts.map(row => heat_row(row, row.by_area.map(count => some(count))))}
        />
      </div>
    }
  </section>
}

fn heat_row(starts: Starts, counts: List<Int?>) -> HeatRow {
  HeatRow { label: starts.shift_name, judged: starts.judged, counts }
}

fn finding(starts: [Starts], worst: Starts?) -> Text {
  if starts.all(row => row.total == 0) {
    return "No problem has been traced to a shift in this time."
  }

  if starts.size == 1 { return "There's no other judged shift to compare with." }
  row = worst else return "No one shift stands out."
  slips = row.total.with_noun("slip", "slips")
  judged = row.judged.with_noun("judged shift", "judged shifts")
  "Problems start most often on the {row.shift_name} shift: {slips} in {judged}."
}

view HeatMap(caption: Str, headings: List<Text>, rows: List<HeatRow>) {
  live most = rows.flat_map(row => row.counts.map(count => count else 0)).max() else 0

  <div class="card">
    <table class="heat-map">
      <caption>{caption}</caption>
      <thead>
        <tr>
          <td></td> for heading in headings { <th scope="col">{heading}</th> }
        </tr>
      </thead>
      <tbody>
        for row in rows {
          <tr>
            <th scope="row">{row.label} <small>" {row.judged} judged"</small></th>
            for i, count in row.counts key i {
              if count is some(began) {
                <td class="heat-{heat(began, @most)}">"{began}"</td>
              } else {
                <td class="muted" aria-label="None judged">"–"</td>
              }
            }
          </tr>
        }
      </tbody>
    </table>
  </div>
}

// A shade from 0 to 4, of which only a count of zero gets the first.
fn heat(count: Int, most: Int) -> Int {
  if count == 0 { 0 } else { (count * 4).ceil_div(most) }
}
