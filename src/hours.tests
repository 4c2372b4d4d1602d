import test_tabs { open_blank_tab }
import server/scenarios
import ../share/timetable { plan }
import ./helpers { hired, set_hours, sign_in_by_form, signed_in }
import ./main { play }

with scenarios

test "a manager sets the hours, and the shifts are put in order" with test_tabs {
  play(() => {
    manager = signed_in("meg")
    tab = manager.open_tab("/hours")
    tab.type("Time zone", "new york")
    tab.click("America/New York")
    tab.click("Add a shift")
    tab.type("Shift 4 name", "Lunch")
    tab.type("Shift 4 starts", "13:00")
    tab.click("Save hours")
    expect tab.is_visible("Shifts have to start at least two hours apart.")

    tab.type("Shift 4 starts", "11:00")
    tab.click("Save hours")
    expect tab.value("Shift 2 name") == "Lunch" and tab.is_disabled("Add a shift")
    saved = manager.send(Server.hours.current())
    expect saved.zone == "America/New_York"
    expect saved.shifts
      == [plan("Morning", 6), plan("Lunch", 11), plan("Afternoon", 14), plan("Night", 22)]
  })
}

test "the hours need a real time zone, and a manager" {
  play(() => {
    expect set_hours(signed_in("meg"), "Mars/Olympus", timetable.usual_shifts()) fails e
      and e.message == "Choose the store's time zone."

    usual = Timetable { zone: none, shifts: timetable.usual_shifts() }
    change = Edit.of(usual, Timetable { ..usual, zone: "UTC" })
    expect hired("ann").send(Server.hours.set(change)) fails e and e.kind is :forbidden
  })
}

test "a new store is offered the usual shifts in the device's zone, and can take them as they are"
    with test_tabs {
  play(() => {
    manager = signed_in("meg")
    tab = open_blank_tab()
    tab.set_time_zone("America/Denver")
    tab.visit("/hours")
    sign_in_by_form(tab, "meg", "a-password")
    tab.click("Save hours")
    expect manager.send(Server.hours.current())
      == Timetable { zone: "America/Denver", shifts: timetable.usual_shifts() }
  })
}
