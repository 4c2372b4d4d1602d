// A week of shifts at a glance.
import icons { Icon }
import locale
import time
import widgets/tooltips
import ../../share/ratings { Area }
import ../../share/verdicts { Handover, Verdict, missed_label, outcome_label }
import ../../src/calendar
import ../../src/shift_log { Entry, LoggedDay, Week }
import ./layout { Heading }
import ./marks { AreaIcon, VerdictBadge, VerdictIcon }
import ./shell { NoHours, Shell }
import ./week { Day, Days, WeekLinks }

view LogScreen(week: time.Date? = none) at "/log" in Shell {
  live found = await Server.shift_log.week(week)
  live this_year = await Server.calendar.this_year()

  if @found is some(shown) { <WeekLog week={shown} this_year={@this_year}/> } else { <NoHours/> }
}

view WeekLog(week: Week, this_year: Int?) {
  <Heading title="Shift log" about="The week of {locale.date(week.monday, :long)}">
    <div class="row">
      <WeekLinks path="log" earlier={week.earlier} later={week.later}/>
    </div>
  </Heading>
  <div class="row" role="group" aria-label="Key to the verdicts">
    for verdict in Verdict.all {
      <span data-tip={verdict.meaning}><VerdictBadge verdict={verdict}/></span>
    }
  </div>
  <div class="row muted area-key" role="group" aria-label="Key to the areas">
    for area in Area.all {
      <span class="with-icon"><AreaIcon area={area}/>{area.label}</span>
    }
  </div>
  <Days>
    for logged in week.days { <DayRow logged={logged} this_year={this_year}/> }
  </Days>
  <tooltips.Tooltips/>
}

view DayRow(logged: LoggedDay, this_year: Int?) {
  <Day day={logged.day} this_year={this_year}>
    for entry in logged.entries key entry.shift.number {
      if entry.outcome is :not_begun {
        <div class="entry unfiled"><EntryBody entry={entry}/></div>
      } else {
        <a class="entry" class.unfiled={entry.cashier is none} href="/shifts/{entry.shift.number}">
          <EntryBody entry={entry}/>
        </a>
      }
    }
  </Day>
}

view EntryBody(entry: Entry) {
  <span class="who">
    if (entry.cashier else entry.missed_by_name) is some(name) { <b>"{name} "</b> }
    <span class="muted">{entry.shift.name}</span>
    if entry.covered_for_name is some(name) {
      <span class="badge cover"><span>"Cover for {name}"</span></span>
    }
    if entry.is_late { <span class="badge warning">"Late"</span> }
    if entry.is_corrected { <span class="badge warning">"Corrected"</span> }
    if entry.is_explained {
      <span class="explained" role="img" aria-label="Explained" data-tip="Explained">
        <Icon name={icons.message_square_text}/>
      </span>
    }
  </span>
  if entry.outcome is :judged(handover) {
    <Chips handover={handover}/>
  } else {
    <span class="reason" class.danger={entry.outcome is :report_missing}>
      {if entry.missed_by_name is none { outcome_label(entry.outcome) } else { missed_label }}
    </span>
  }
}

view Chips(handover: Handover) {
  <span class="chips">
    for area in Area.all {
      verdict = handover.verdict(area)
      words = "{area.label}: {verdict.label}"
      <span class="area-chip verdict {verdict.name}" role="img" aria-label={words} data-tip={words}>
        <AreaIcon area={area}/>
        <VerdictIcon verdict={verdict}/>
      </span>
    }
  </span>
}
