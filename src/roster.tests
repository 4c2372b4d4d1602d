import random
import tasks
import test_tabs { BrowserTab, css }
import server/scenarios { TestClient, becomes_true, move_clock, wait }
import ../share/timetable
import ../share/timetable { ShiftPlan, plan }
import ./check_in
import ./helpers {
  arrive, first_morning, glance, hired, id_of, open_store, planned, put_on, put_on_day, set_hours,
  signed_in, wait_for,
}
import ./hours
import ./main { play }
import ./people
import ./samples { march }

with scenarios

const fixed = "That shift has started or has its report, so its place can't be changed."
const too_far = "The roster only covers this week and the next four."
const cannot_work = "Choose someone who has accepted their invitation and isn't disabled."

test "a place can be changed until its shift starts or has a report" {
  play(() => {
    (crew, _) = (first_morning(), hired("Di"))
    put_on(crew.meg, "Bo", 1, "Afternoon")
    put_on(crew.meg, "Cy", 1, "Night")
    wait_for(1, 13, minute: 59)
    put_on(crew.meg, "Di", 1, "Afternoon")

    other: Str? = each(some("Bo"), none)
    wait_for(1, 14)
    expect put_on(crew.meg, other, 1, "Afternoon") fails e and e.message == fixed
    wait_for(1, 21, minute: 35)
    arrive(crew.cy, [])
    wait_for(1, 21, minute: 40)
    expect put_on(crew.meg, other, 1, "Night") fails e and e.message == fixed

    move_clock(-10h)
    expect put_on(crew.meg, other, 1, "Afternoon") fails e and e.message == fixed
    expect planned(crew.meg, 1) == "- Di Cy"
  })
}

test "the roster covers this week and the next four, by the store's calendar" {
  play(() => {
    meg = first_morning().meg
    put_on(meg, "Bo", 35, "Night")
    wait_for(7, 23, minute: 59)
    expect put_on(meg, "Bo", 36, "Morning") fails e and e.message == too_far
    wait_for(8, 0)
    put_on(meg, "Manager", 36, "Morning")
    expect planned(meg, 35) == "- - Bo" and planned(meg, 36) == "Manager - -"

    for (text, nearest) in [("0001-01-01", 8), ("9999-12-31", 36)] {
      day = time.Date.parse(text) else panic("that's a date")
      expect meg.send(Server.roster.week(day))?.monday == march(nearest)
      expect meg.send(Server.roster.put(Slot { day, shift_name: "Night" }, none)) fails e
        and e.message == too_far
    }
  })
}

test "only a manager plans, and only with people who have accepted and aren't disabled" {
  play(() => {
    crew = first_morning()
    meg = crew.meg
    meg.send(Server.people.invite("Pat", "pat@example.com", :cashier))
    meg.send(Server.people.set_disabled(id_of(meg, "Cy"), true))
    slot = Slot { day: march(2), shift_name: "Night" }
    for id in [id_of(meg, "Pat"), id_of(meg, "Cy"), "nobody", ""] {
      expect meg.send(Server.roster.put(slot, id)) fails e and e.message == cannot_work
    }

    expect crew.bo.send(Server.roster.put(slot, id_of(meg, "Bo"))) fails e and e.kind is :forbidden
    expect planned(meg, 2) == "- - -"
  })
}

test "a store has no roster until it has hours" {
  play(() => {
    meg = signed_in("meg")
    expect meg.send(Server.roster.week(none)) is none
    expect put_on(meg, "Manager", 2, "Night") fails e
      and e.message == "Set the store's hours first."
  })
}

test "when two managers choose for one place at once, it has one of their choices" {
  play(() => {
    managers = [first_morning().meg, hired("Max", :manager)]
    simulate(only: [], () => {
      _ = tasks.map_index(2, i => put_on(managers[i], ["Ann", "Bo"][i], 2, "Night"))
      expect planned(managers[0], 2) is "- - Ann" | "- - Bo"
    })
  })
}

test "a manager plans a week on the roster screen, and turns through five weeks" with test_tabs {
  play(() => {
    meg = first_morning().meg
    meg.send(Server.people.invite("Pat", "pat@example.com", :cashier))
    meg.send(Server.people.set_disabled(id_of(meg, "Cy"), true))
    tab = meg.open_tab("/")
    tab.click("Roster")
    expect tab.count(css(".place")) == 21 and tab.count(css("select")) == 20
    expect tab.texts(css(".day:first-child .place:last-child option"))
      == ["Nobody", "Ann", "Bo", "Manager"]

    tab.type("Mon, Mar 1 · Afternoon", "Bo")
    tab.type("Mon, Mar 1 · Night", "Ann")
    expect planned(meg, 1) == "- Bo Ann"
    tab.type("Mon, Mar 1 · Night", "Nobody")
    expect planned(meg, 1) == "- Bo -"

    expect not tab.is_visible("Earlier")
    for _ in 0..4 { tab.click("Later") }
    expect tab.is_visible("The week of March 29, 2027") and not tab.is_visible("Later")
    tab.type("Sun, Apr 4 · Night", "Bo")
    expect planned(meg, 35) == "- - Bo"
  })
}

fn days_shown(tab: BrowserTab) -> List<Text> { tab.texts(css(".day h2")) }

test "the roster folds the days before today away, behind one button" with test_tabs {
  play(() => {
    meg = first_morning().meg
    put_on(meg, "Bo", 2, "Night")
    wait_for(7, 7)
    tab = meg.open_tab("/roster")
    expect days_shown(tab) == ["Sun Mar 7"]
    tab.click("Show past days")
    expect days_shown(tab)
      == ["Mon Mar 1", "Tue Mar 2", "Wed Mar 3", "Thu Mar 4", "Fri Mar 5", "Sat Mar 6", "Sun Mar 7"]
    expect tab.texts(css("b.holder")) == ["Bo"]
    tab.type("Sun, Mar 7 · Night", "Cy")
    expect days_shown(tab).size == 7
    tab.click("Hide past days")
    expect days_shown(tab) == ["Sun Mar 7"]

    tab.click("Show past days")
    tab.click("Later")
    expect days_shown(tab).size == 7 and tab.count(css("main [aria-expanded]")) == 0
    tab.click("Earlier")
    expect days_shown(tab) == ["Sun Mar 7"] and tab.count(css("main [aria-expanded]")) == 1
  })
}

test "a day is folded away at the store's midnight, and a Monday has nothing to fold"
    with test_tabs {
  play(() => {
    meg = first_morning().meg
    wait_for(1, 23, minute: 59)  // It has been Tuesday in UTC for three hours.
    tab = meg.open_tab("/roster")
    expect days_shown(tab).size == 7 and not tab.is_visible("Show past days")
    wait(65s)
    expect days_shown(tab)[0] == "Tue Mar 2" and tab.is_visible("Show past days")
  })
}

test "a screen that was opened earlier can't change a place that has since started" with test_tabs {
  play(() => {
    meg = first_morning().meg
    put_on(meg, "Bo", 1, "Afternoon")
    wait_for(1, 13, minute: 59)
    tab = meg.open_tab("/roster")
    tab.set_network(:offline)
    wait_for(1, 14, minute: 1)
    tab.type("Mon, Mar 1 · Afternoon", each("Cy", "Nobody"))
    tab.set_network(:ok)
    expect becomes_true(30s, () => tab.has_text(css("body"), fixed))
    expect becomes_true(2m, () => tab.texts(css(".holder")) == ["Nobody", "Bo"])
  })
}

test "disabling someone empties their places that can still be changed, for good" {
  play(() => {
    meg = first_morning().meg
    for name in ["Afternoon", "Night"] { put_on(meg, "Bo", 1, name) }
    put_on(meg, "Bo", 35, "Morning")
    put_on(meg, "Cy", 35, "Night")
    (hour, minute, left) = each((13, 59, "- - -"), (14, 0, "- Bo -"))
    wait_for(1, hour, minute: minute)
    for is_disabled in [true, false] {
      meg.send(Server.people.set_disabled(id_of(meg, "Bo"), is_disabled))
      expect planned(meg, 1) == left and planned(meg, 35) == "- - Cy"
    }
  })
}

test "someone who is disabled as they're put on a shift isn't left on it" {
  play(() => {
    (meg, max) = (first_morning().meg, hired("Max", :manager))
    id = id_of(meg, "Bo")
    simulate(only: [], () => {
      _ = tasks.map_index(2, i => if i == 0 {
        meg.post_call(Server.roster.put(Slot { day: march(2), shift_name: "Night" }, id))
      } else {
        max.post_call(Server.people.set_disabled(id, true))
      })

      expect planned(meg, 2) == "- - -"
    })
  })
}

test "filling a week leaves alone a place that's taken, and skips a disabled person"
    with test_tabs {
  play(() => {
    (meg, _) = (first_morning().meg, hired("Di"))
    put_on_day(meg, ["Ann", "Bo", "Cy"], 2)
    put_on(meg, "Bo", 5, "Morning")
    put_on(meg, "Di", 9, "Night")
    wait_for(3, 6)
    meg.send(Server.people.set_disabled(id_of(meg, "Bo"), true))

    tab = meg.open_tab("/roster")
    tab.click("Later")
    tab.click("Fill from the week before")
    expect tab.is_visible("Filled 1 place.")
      and tab.value("Tue, Mar 9 · Morning") == id_of(meg, "Ann")
    expect planned(meg, 9) == "Ann - Di"
    tab.click("Fill from the week before")
    expect tab.is_visible("Filled 0 places.")

    meg.send(Server.people.set_disabled(id_of(meg, "Bo"), false))
    expect planned(meg, 5) == "- - -" and planned(meg, 12) == "- - -"
  })
}

test "filling a week goes by shift name, and only fills places that can still be changed" {
  play(() => {
    meg = first_morning().meg
    for day in [2, 3] { put_on_day(meg, ["Ann", "Bo", "Cy"], day) }
    wait_for(9, 14)
    set_hours(meg, "America/Sao_Paulo", [plan("night", 1), plan("Morning", 9), plan("Late", 17)])
    expect meg.send(Server.roster.fill(march(8))) == 3
    expect planned(meg, 9) == "- - Cy" and planned(meg, 10) == "Cy Ann -"

    expect meg.send(Server.roster.fill(march(each(1, 43)))) fails e and e.message == too_far
  })
}

test "two managers who fill a week at once fill each place once" {
  play(() => {
    managers = [first_morning().meg, hired("Max", :manager)]
    put_on_day(managers[0], ["Ann", "Bo", "Cy"], 2)
    simulate(only: [], () => {
      expect tasks.map_index(2, i => managers[i].send(Server.roster.fill(march(8)))).sum() == 3
    })
  })
}

fn two_shifts() -> List<ShiftPlan> { [plan("Morning", 7), plan("Night", 19)] }

test "when the hours change, a place follows its day and name, or is dropped for good"
    with test_tabs {
  play(() => {
    meg = first_morning().meg
    put_on(meg, "Bo", 1, "Afternoon")
    put_on_day(meg, ["Ann", "Bo", "Cy"], 3)
    tab = meg.open_tab("/hours")
    tab.click("Remove the last")
    tab.type("Shift 1 starts", "07:00")
    tab.type("Shift 2 name", "Night")
    tab.type("Shift 2 starts", "19:00")
    tab.click("Save hours")
    expect tab.has_text(css(".alert"), "1 place was dropped from the roster")
    expect planned(meg, 1) == "- Bo -" and planned(meg, 3) == "Ann Cy"
    expect meg.send(Server.roster.week(none))?.days[2].places.map(place => place.shift.starts.hour)
      == [7, 19]

    set_hours(meg, "America/Sao_Paulo", timetable.usual_shifts())
    expect planned(meg, 3) == "Ann - Cy" and meg.send(Server.hours.places_dropped()) == 0
  })
}

test "before the first report, places follow the new hours too" {
  play(() => {
    (meg, _, _) = (open_store(), hired("Ann"), hired("Bo"))
    for day in [2, 3, 4] { put_on_day(meg, ["Ann", "Manager", "Bo"], day) }
    wait_for(3, 12)
    set_hours(meg, "America/Sao_Paulo", two_shifts())
    expect meg.send(Server.hours.places_dropped()) == 3
    expect [1, 2, 3, 4, 5].map(day => planned(meg, day))
      == ["- -", "Ann Bo", "Ann Bo", "Ann Bo", "- -"]
  })
}

test "a screen from before the hours changed puts nobody on another day or shift name"
    with test_tabs {
  play(() => {
    meg = first_morning().meg
    tab = meg.open_tab("/roster")
    tab.set_network(:offline)
    set_hours(meg, "America/Sao_Paulo", two_shifts())
    tab.type("Wed, Mar 3 · Afternoon", "Bo")
    tab.type("Wed, Mar 3 · Night", "Cy")
    tab.set_network(:ok)
    expect becomes_true(30s, () => tab.has_text(css("body"), "that day no longer has that shift"))
    expect becomes_true(30s, () => planned(meg, 3) == "- Cy")
    expect [2, 4, 5].all(day => planned(meg, day) == "- -")
  })
}

// Every shift on the roster, by its day and name, with whoever is on it.
fn whole_roster(meg: TestClient) -> Map<(time.Date, Text), Text?> {
  var found = Map<(time.Date, Text), Text?>(), week = meg.send(Server.roster.week(none))
  while week is some(shown) {
    for place in shown.days.flat_map(one => one.places) {
      found[(place.shift.day, place.shift.name)] = place.holder?.name
    }

    week = if shown.later is some(monday) { meg.send(Server.roster.week(monday)) } else { none }
  }

  found
}

// The zones are far enough apart for a move to leave out a day. It all happens within one week.
test "whatever the changes of hours, a place is kept just when its day still has its shift" (
  seed: u32,
) {
  set_time_limit(5m)
  play(() => {
    (meg, zones) = (open_store(), ["America/Sao_Paulo", "Pacific/Kiritimati", "Pacific/Pago_Pago"])
    var rng = random.new(seed)
    if rng.below(3) > 0 { arrive(meg, []) }
    _ = hired("Ann")
    ids = [id_of(meg, "Manager"), id_of(meg, "Ann")]
    wait_for(2, 12)
    for _ in 0..4 {
      for (day, shift_name) in whole_roster(meg).keys()[..16] {
        _ = meg.post_call(Server.roster.put(Slot { day, shift_name }, ids[rng.below(2)]))
      }

      wait(1m * rng.below(24 * 60), jumps: 1)
      var names = ["Morning", "Afternoon", "Night", "Late"]
      rng.shuffle(edit names)
      first_hour = rng.below(6)
      shifts = List.filled_by(2 + rng.below(3), i => plan(names[i], first_hour + 6 * i))
      before = whole_roster(meg)
      set_hours(meg, zones[rng.below(3)], shifts)

      after = whole_roster(meg)
      for slot, holder in after { expect holder == (before.get(slot) else none) }
      expect meg.send(Server.hours.places_dropped())
        == before.count((slot, holder) => holder is not none and not after.has(slot))
    }
  })
}

test "everyone sees their own coming shifts where they check in, until each has its report"
    with test_tabs {
  play(() => {
    crew = first_morning()
    put_on_day(crew.meg, ["Cy", "Manager", "Bo"], 2)
    put_on(crew.meg, "Bo", 1, "Afternoon")
    both: List<Text> = [
      "Mon, Mar 1 · Afternoon 2:00 PM to 10:00 PM",
      "Tue, Mar 2 · Night 10:00 PM to 6:00 AM",
    ]
    expect glance(crew.ann, "/check-in", ".coming li").is_empty()
    expect crew.meg.send(Server.check_in.coming()).map(shift => shift.number) == [5]

    wait_for(1, 15)
    expect glance(crew.bo, "/check-in", ".coming li") == both
    if each(false, true) { arrive(crew.bo, []) } else { wait_for(1, 21, minute: 31) }
    expect glance(crew.bo, "/check-in", ".coming li") == [both[1]]
  })
}
