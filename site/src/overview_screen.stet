// What a manager sees first.
import locale
import ../../share/period { Period }
import ../../share/ratings { Area }
import ../../src/calendar
import ../../src/overview { Due, Latest, Overview }
import ./heat_maps { WhenProblemsStart }
import ./layout { Heading }
import ./marks { AreaIcon }
import ./origin { Origin }
import ./period_picker { PeriodPicker }
import ./repair_table { RepairTable }
import ./shell { NoHours, Shell }
import ./tile { Tile, Tiles }
import ./wording { shift_text }

view OverviewScreen(edit period: Period = :month) at "/overview" in Shell {
  live found = await Server.overview.overview(@period)
  live this_year = await Server.calendar.this_year()

  if @found is some(overview) {
    if overview.due is some(due) { <ReportDue due={due}/> }
    if overview.latest is some(latest) {
      <LatestReport latest={latest} this_year={@this_year}/>
      <Trends overview={overview} period={edit @period}/>
    } else {
      <NoReports/>
    }
  } else {
    <NoHours/>
  }
}

view ReportDue(due: Due) {
  <p class="alert warning due" role="status">
    <span>
      "The {due.shift.name} shift began at {locale.time(due.shift.starts)}, and has no report yet. "
      if due.person is some(name) { <b>"{name} is due."</b> } else { "Nobody is on it." }
    </span>
  </p>
}

view NoReports() {
  <title>"Overview"</title>
  <div class="empty">
    <h1>"No reports yet"</h1>
    <p>"Once two shifts in a row have checked in, you'll see how the first one left the store."</p>
    <a class="button primary" href="/people">"Invite your cashiers"</a>
  </div>
}

view LatestReport(latest: Latest, this_year: Int?) {
  <Heading
    title="The store at the last check-in"
    about="{shift_text(latest.turn.shift, this_year)}, as {latest.turn.cashier} found it"
  />
  <Tiles>
    for area in Area.all {
      rating = latest.ratings.for_area(area)
      <Tile class={rating.name} title={area.label} headline={rating.label}>
        view icon() { <AreaIcon area={area}/> }
        if latest.problems.first_where(it => it.area == area) is some(problem) {
          <Origin problem={problem} this_year={this_year}/>
        }
      </Tile>
    }
  </Tiles>
}

view Trends(overview: Overview, edit period: Period) {
  <section>
    <header><h2>"Looking back"</h2><PeriodPicker period={edit @period}/></header>
    <dl class="stats">
      <div>
        <dt>"Reports filed"</dt>
        <dd>"{overview.reports_filed}"</dd>
        <dd>"{overview.reports_late} of them late"</dd>
        <dd>"{overview.reports_missing} missing"</dd>
      </div>
      <div>
        <dt>"Shifts judged"</dt>
        <dd>"{overview.shifts_judged}"</dd>
        <dd>"With both reports on time"</dd>
      </div>
      <div>
        <dt>"Let slip"</dt><dd>"{overview.tally.let_slip}"</dd><dd>"Problems traced to a shift"</dd>
      </div>
      <div>
        <dt>"Fixed"</dt>
        <dd>"{overview.tally.fixed}"</dd>
        <dd>"Out of {overview.tally.found_poor()} found poor"</dd>
      </div>
    </dl>
  </section>
  <section>
    <hgroup>
      <h2>"Who tends to repair things"</h2>
      <p>"The repair rate is what someone fixed, out of what they found poor."</p>
    </hgroup>
    <RepairTable standings={overview.standings}/>
  </section>
  <WhenProblemsStart starts={overview.starts} worst={overview.worst_shift}/>
}
