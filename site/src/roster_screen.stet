// Where a manager puts people on shifts, a week at a time.
import icons { Icon }
import locale
import time
import widgets/toasts
import ../../src/calendar
import ../../src/people { Person }
import ../../src/roster { Place, Slot, Week }
import ./layout { Heading }
import ./shell { NoHours, Shell }
import ./week { Day, Days, WeekLinks }
import ./wording { hours_text, shift_text }

view RosterScreen(week: time.Date? = none) at "/roster" in Shell {
  live found = await Server.roster.week(week)
  live everyone = await Server.people.list()
  live this_year = await Server.calendar.this_year()
  live staff =
    @everyone.filter(person => person.status is :active).sorted_by(person => copy person.name)

  if @found is some(shown) {
    <WeekPlan week={shown} staff={@staff} this_year={@this_year}/>
  } else {
    <NoHours/>
  }
}

view WeekPlan(week: Week, staff: List<Person>, this_year: Int?) {
  <Heading title="Roster" about="The week of {locale.date(week.monday, :long)}">
    <div class="row">
      <WeekLinks path="roster" earlier={week.earlier} later={week.later}/>
      <button
        class="primary"
        on.click={
          filled = await Server.roster.fill(week.monday)
          toasts.show("Filled {filled.with_noun("place", "places")}.")
        }
      >
        "Fill from the week before"
      </button>
    </div>
  </Heading>
  <PlannedDays key={week.monday} week={week} staff={staff} this_year={this_year}/>
}

view PlannedDays(week: Week, staff: List<Person>, this_year: Int?) {
  var shows_past = false

  if week.monday < week.today {
    <div class="row">
      <button aria-expanded={@shows_past} on.click={@shows_past = not @shows_past}>
        <Icon name={if @shows_past { icons.chevron_up } else { icons.chevron_down }}/>
        {if @shows_past { "Hide past days" } else { "Show past days" }}
      </button>
    </div>
  }
  <Days>
    for planned in week.days if @shows_past or planned.day >= week.today {
      <Day day={planned.day} this_year={this_year}>
        for place in planned.places key place.shift.name {
          <PlaceCard place={place} staff={staff} this_year={this_year}/>
        }
      </Day>
    }
  </Days>
}

view PlaceCard(place: Place, staff: List<Person>, this_year: Int?) {
  <div class="place" class.fixed-place={not place.can_change}>
    <span>{place.shift.name} <small class="muted">" {hours_text(place.shift)}"</small></span>
    if place.can_change {
      <PersonPicker place={place} staff={staff} label={shift_text(place.shift, this_year)}/>
    } else if place.holder is some(holder) {
      <b class="holder">{holder.name}</b>
    } else {
      <span class="holder muted">"Nobody"</span>
    }
  </div>
}

view PersonPicker(place: Place, staff: List<Person>, label: Str) {
  live slot = Slot { day: place.shift.day, shift_name: place.shift.name }
  live chosen = if Server.roster.put.pending_for(@slot) is some(call) {
    call.person_id
  } else {
    place.holder?.id
  }

  <select
    aria-label={label}
    class.muted={@chosen is none}
    value={@chosen else ""}
    on.change={Server.roster.put(@slot, if value == "" { none } else { value })}
  >
    <option value="">"Nobody"</option>

    // If the clock is set back, a place can reopen with someone on it who has since been disabled.
    if place.holder is some(holder) and not staff.any(person => person.id == holder.id) {
      <option value={holder.id} disabled>{holder.name}</option>
    }
    for person in staff { <option value={person.id}>{person.name}</option> }
  </select>
}
