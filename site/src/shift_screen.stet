// One shift, for its cashier or a manager.
import ../../share/ratings { Area }
import ../../share/verdicts { Outcome }
import ../../src/account
import ../../src/calendar
import ../../src/explanations
import ../../src/problems
import ../../src/shifts { Filing, Sheet }
import ./explanation_card { ExplanationCard }
import ./layout { Heading }
import ./marks { AreaIcon }
import ./origin { Origin }
import ./report_card { CorrectButton, ReportCard }
import ./shell { Shell }
import ./tile { Tile, Tiles }
import ./wording { day_text, hours_text }

view ShiftScreen(number: Int) at "/shifts/{number}" in Shell {
  live sheet = await Server.shifts.sheet(number)
  live thread = await Server.explanations.thread(number)
  live me = await Server.account.me()
  live this_year = await Server.calendar.this_year()
  live shift = @sheet.shift
  live shows_reports = @me.is_manager or @sheet.missed_by_name is none

  <Heading
    title={title_of(@sheet)}
    about="{day_text(@shift.day, @this_year)}, {hours_text(@shift)}"
  />
  for text in caveats(@sheet) { <p class="alert">{text}</p> }
  if @shows_reports {
    <Tiles>
      for area in Area.all {
        <AreaTile sheet={@sheet} area={area}>
          if @me.is_manager {
            <OriginOf shift={number} area={area} this_year={@this_year}/>
          }
        </AreaTile>
      }
    </Tiles>
  }
  if @sheet.is_mine or @thread is not none {
    <ExplanationCard
      shift={number}
      day={@shift.day}
      this_year={@this_year}
      thread={@thread}
      is_mine={@sheet.is_mine}
      is_missed={@sheet.missed_by_name is not none}
    />
  }
  if @shows_reports {
    <div class="columns">
      <ReportCard
        title="Arrival report"
        filing={@sheet.arrival}
        day={@shift.day}
        this_year={@this_year}
      >
        if @sheet.is_mine and @sheet.arrival is some(own) and not own.is_locked {
          <CorrectButton
            shift={number}
            filing={own}
            is_past_first_hour={@sheet.is_past_first_hour}
          />
        }
      </ReportCard>
      <ReportCard
        title="Next cashier's report"
        filing={@sheet.next}
        day={@shift.day}
        this_year={@this_year}
      />
    </div>
  }
}

fn title_of(sheet: Sheet) -> Text {
  if sheet.is_mine { return "Your {sheet.shift.name} shift" }
  name = sheet.arrival?.cashier else return "{sheet.shift.name} shift"
  "{name}'s {sheet.shift.name} shift"
}

table why_unjudged(outcome: Outcome) -> Str? {
  :judged(_)                     => none
  :not_begun or :awaiting_report => "Nobody has checked in for this shift yet."
  :awaiting_next_report          => "This shift is judged when the next cashier files their report."
  :report_missing                => "Nobody filed a report for this shift, so it's unjudged."
  :next_report_missing           => "The next shift has no report, so this one counts neither way."
  :report_late                   => "This shift's report was late, so it's unjudged."
  :next_report_late              => "The next shift's report was late, so this one counts neither way."
}

// Why the shift has no verdicts, or what to bear in mind about them.
fn caveats(sheet: Sheet) -> List<Text> {
  var found = List<Text>()
  if sheet.missed_by_name is some(name) {
    who = if sheet.is_mine { "You were" } else { "{name} was" }
    found.push("{who} on this shift and missed its report, so it's unjudged.")
  } else if why_unjudged(sheet.outcome) is some(reason) {
    found.push(reason)
  }

  if sheet.covered_for_name is some(name) {
    found.push("This was a cover for {name}, who was on this shift.")
  }

  if sheet.is_double {
    found.push("The same cashier stayed for the next shift, so both reports are theirs.")
  }

  if sheet.outcome is :judged(_) and sheet.next?.is_locked == false {
    found.push("The next report can still be corrected, so these verdicts may change.")
  }

  found
}

view AreaTile(sheet: Sheet, area: Area, children: view()) {
  live verdict = sheet.outcome.handover().map(handover => handover.verdict(area))

  <Tile
    class={@verdict?.name else "unjudged"}
    title={area.label}
    headline={@verdict?.label else "Unjudged"}
  >
    view icon() { <AreaIcon area={area}/> }
    <dl>
      <Seen label="Found" filing={sheet.arrival} area={area}/>
      <Seen label="Left" filing={sheet.next} area={area}/>
    </dl>
    children()
  </Tile>
}

view Seen(label: Str, filing: Filing?, area: Area) {
  <div>
    <dt>{label}</dt>
    if filing?.findings.ratings.for_area(area) is some(rating) {
      <dd class="toned {rating.name}">{rating.label}</dd>
    } else {
      <dd class="muted">"Unknown"</dd>
    }
  </div>
}

view OriginOf(shift: Int, area: Area, this_year: Int?) {
  live found = Server.problems.found_by(shift)

  if @found?.first_where(problem => problem.area == area) is some(problem) {
    <Origin problem={problem} this_year={this_year}/>
  }
}
