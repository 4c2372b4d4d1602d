// Where a manager sets the store's time zone and shifts.
import editing { Draft }
import icons { Icon }
import locale
import widgets/combobox { Option }
import widgets/toasts
import ../../share/timetable { ShiftPlan, max_shifts, min_shifts }
import ../../src/hours { Timetable }
import ./layout { Field, Heading }
import ./shell { Shell }

view HoursScreen() at "/hours" in Shell {
  live timetable = await Server.hours.current()

  <Heading
    title="Store hours"
    about="Each shift gets one arrival report, and lasts until the next one starts."
  />
  <HoursForm timetable={@timetable}/>
}

view HoursForm(timetable: Timetable) {
  var dropped = 0
  var device_zone = locale.zone_name()
  var draft = Draft.of(timetable).preset((edit new) => {
    if timetable.zone is none { new.zone.set(@device_zone) }
  })

  <form
    class="card form-card"
    edits={edit @draft}
    key={1}
    on.submit={
      await Server.hours.set(form)
      toasts.show("The hours have been saved.", kind: :success)
      @dropped = await Server.hours.places_dropped()
    }
  >
    <ZoneField zone={edit @draft.zone} initial={timetable.zone else @device_zone}/>
    <ShiftFields shifts={edit @draft.shifts}/>
    <small class="muted">
      "Once anyone has filed a report, changes begin the next day. Earlier shifts keep their hours. Renaming or removing a shift takes its people off the roster."
    </small>
    if @dropped > 0 {
      <p class="alert warning" role="status">
        "{@dropped.with_noun("place was", "places were")} dropped from the roster, for lack of a shift with the same day and name."
      </p>
    }
    <footer><button class="primary">"Save hours"</button></footer>
  </form>
}

fn zone_option(name: Str) -> Option { Option { value: name, label: name.replace("_", " ") } }

view ZoneField(edit zone: Draft<Text?>, initial: Text?) {
  var words = ""
  live found = Server.hours.find_zones(@words)

  <div>
    <label>
      "Time zone"
      <combobox.SelectField
        value={edit @zone}
        options={@found.map(names => names.map(name => zone_option(name)))}
        saved={initial.map(name => zone_option(name))}
        placeholder="Type a city, such as Chicago"
        on.search={@words = value}
      />
    </label>
  </div>
}

// The server puts the shifts in order, so rows are only added and removed at the end.
view ShiftFields(edit shifts: Draft<List<ShiftPlan>>) {
  for i, _ in @shifts key i {
    <div class="shift-fields">
      <Field label="Shift {i + 1} name" value={edit @shifts[i].name} required/>
      <Field label="Shift {i + 1} starts" type="time" value={edit @shifts[i].starts} required/>
    </div>
  }
  <div class="row">
    <button type="button" disabled={@shifts.size >= max_shifts} on.click={_ = @shifts.add()}>
      <Icon name={icons.plus}/>
      "Add a shift"
    </button>
    <button type="button" disabled={@shifts.size <= min_shifts} on.click={_ = @shifts.pop()}>
      <Icon name={icons.minus}/>
      "Remove the last"
    </button>
  </div>
}
