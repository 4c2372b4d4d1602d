// Who may file the report of a shift that someone is on.
import calls { Edit }
import tasks
import test_tabs { css }
import server/scenarios { becomes_true }
import ./check_in
import ./download
import ./helpers {
  arrive, cells_in, first_morning, glance, id_of, plain_texts, planned, put_on, rows, wait_for,
}
import ./main { play }
import ./overview
import ./people
import ./records
import ./roster { Slot }
import ./samples { found, march }
import ./shifts

with scenarios

test "until half an hour in, only the person who's on a shift can file its report" {
  play(() => {
    crew = first_morning()
    put_on(crew.meg, "Bo", 1, "Afternoon")
    (hour, minute) = each((13, 30), (14, 29))
    wait_for(1, hour, minute: minute)
    for other in [crew.cy, crew.meg] {
      expect arrive(other, []) fails e
        and e.message
          == "Someone else is on this shift, so you can't file its report until half an hour into it."
    }

    arrive(crew.bo, [])
  })
}

test "the others get no form, and are told when they can cover, but not for whom" with test_tabs {
  play(() => {
    crew = first_morning()
    put_on(crew.meg, "Bo", 1, "Afternoon")
    wait_for(1, 14, minute: 29)
    expect crew.bo.open_tab("/check-in").is_visible("File as Bo")
    tab = each(crew.cy, crew.meg).open_tab("/check-in")
    expect plain_texts(tab, ".filed :is(h2, p)") == [
      "This report is for the person who's on this shift.",
      "If you're covering, you can file it at 2:30 PM.",
    ]
    expect tab.count(css("form")) == 0 and not tab.screen().contains("Bo")
    expect becomes_true(3m, () => tab.count(css("form")) == 1)
  })
}

test "a cover is the filer's own shift, and only managers see for whom it was" with test_tabs {
  play(() => {
    crew = first_morning()
    put_on(crew.meg, "Bo", 1, "Afternoon")
    is_late = each(false, true)
    wait_for(1, if is_late { 15 } else { 14 }, minute: 30)
    arrive(crew.cy, [])
    wait_for(2, 6)

    expect crew.ann.send(Server.records.record(none, :week)).tally.fixed
      == if is_late { 0 } else { 1 }
    tab = crew.meg.open_tab("/log")
    expect tab.texts(css(".entry:has(.cover) :is(b, .badge)"))
      == if is_late { ["Cy", "Cover for Bo", "Late"] } else { ["Cy", "Cover for Bo"] }
    tab.visit("/shifts/2")
    expect tab.is_visible("Cy's Afternoon shift")
    expect tab.is_visible("This was a cover for Bo, who was on this shift.")

    own = crew.cy.open_tab("/shifts/2")
    expect own.is_visible("Your Afternoon shift") and not own.screen().contains("cover")
    expect crew.cy.send(Server.shifts.sheet(2)).covered_for_name is none
    expect crew.bo.send(Server.shifts.sheet(2)) fails e and e.kind is :not_found
  })
}

test "the cashier before still has to wait, even if they're on both shifts" with test_tabs {
  play(() => {
    crew = first_morning()
    put_on(crew.meg, "Ann", 1, "Afternoon")
    wait_for(1, 14, minute: 29)
    for cashier in [crew.ann, crew.bo] { expect arrive(cashier, []) fails e and e.kind is :invalid }
    expect plain_texts(crew.ann.open_tab("/check-in"), ".filed p")
      == ["Since you filed the last one, you can file it at 2:30 PM."]

    wait_for(1, 14, minute: 30)
    arrive(crew.ann, [])
    expect crew.meg.send(Server.shifts.sheet(1)).is_double
    expect crew.meg.send(Server.shifts.sheet(2)).covered_for_name is none
  })
}

test "while the open shift has started and has no report, the overview says who is due"
    with test_tabs {
  play(() => {
    crew = first_morning()
    is_planned = each(true, false)
    if is_planned { put_on(crew.meg, "Bo", 1, "Afternoon") }
    wait_for(1, 13, minute: 59)
    expect crew.meg.send(Server.overview.overview(:week))?.due is none

    wait_for(1, 14, minute: 5)
    tab = crew.meg.open_tab("/overview")
    who = if is_planned { "Bo is due." } else { "Nobody is on it." }
    expect plain_texts(tab, ".due")
      == ["The Afternoon shift began at 2:00 PM, and has no report yet. {who}"]
    arrive(crew.bo, [])
    expect becomes_true(10s, () => tab.count(css(".due")) == 0)
  })
}

test "if a place is changed as its person files, only one of the two takes effect" {
  play(() => {
    crew = first_morning()
    put_on(crew.meg, "Bo", 1, "Afternoon")
    cy_id = id_of(crew.meg, "Cy")
    wait_for(1, 13, minute: 45)
    simulate(only: [], () => {
      replies = tasks.map_index(2, i => if i == 0 {
        crew.bo.post_call(Server.check_in.file(2, found([])))
      } else {
        crew.meg.post_call(
          Server.roster.put(Slot { day: march(1), shift_name: "Afternoon" }, cy_id)
        )
      })

      expect replies.count(reply => reply.status() == 200) == 1
      expect planned(crew.meg, 1) == if replies[0].status() == 200 { "- Bo -" } else { "- Cy -" }
    })
  })
}

test "someone who is renamed and disabled has their new name wherever they were covered or missed"
    with test_tabs {
  play(() => {
    crew = first_morning()
    for name in ["Afternoon", "Night"] { put_on(crew.meg, "Bo", 1, name) }
    wait_for(1, 14, minute: 30)
    arrive(crew.cy, [])
    wait_for(2, 6)
    (meg, id) = (crew.meg, id_of(crew.meg, "Bo"))
    _ = meg.send(Server.people.rename(id, Edit.of("Bo", "Robert")))
    meg.send(Server.people.set_disabled(id, true))

    expect glance(meg, "/log", "[href='/shifts/2'] .cover") == ["Cover for Robert"]
    expect glance(meg, "/log", "[href='/shifts/3']") == ["Robert Night Missed report"]
    expect rows(meg.open_tab("/overview"))
      .has("R Robert | No judged shift | 0 | 1 | 0 | 0 | 0 | 0 | 0")
    cys = meg.send(Server.download.record(id_of(meg, "Cy"), :month))
    expect cells_in(cys.text).map(row => row[15]) == ["Robert"]
    expect meg.send(Server.download.record(id, :month)).file_name == "Robert 2027-03-02.csv"
  })
}
