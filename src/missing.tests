// A missing report, and the person who was on its shift.
import test_tabs { css }
import server/scenarios { TestClient }
import ./check_in { arrive, open_store }
import ./main { play }
import ./overview
import ./people { hired, id_of }
import ./records
import ./records { Crew, rows }
import ./roster { first_morning, put_on, put_on_day, wait_for }
import ./shift_log
import ./shifts

with scenarios

// Each person who has missed a report, and how many, as the overview has it.
pub fn missers(meg: TestClient) -> List<Text> {
  standings = meg.send(Server.overview.overview(:week))?.standings else []
  standings.filter(one => one.missed > 0).map(one => "{one.name} {one.missed}").sorted()
}

test "a missing report is missed by the person who was on its shift" with test_tabs {
  play(() => {
    (crew, di) = (first_morning(), hired("Di"))
    put_on(crew.meg, "Bo", 1, "Afternoon")
    wait_for(1, 21, minute: 29)
    expect missers(crew.meg).is_empty()
    wait_for(1, 21, minute: 31)
    expect missers(crew.meg) == ["Bo 1"]

    wait_for(2, 6)
    arrive(di, [])
    tab = crew.meg.open_tab("/overview")
    expect tab.texts(css(".stats dd"))[..3] == ["2", "0 of them late", "2 missing"]
    expect tab.texts(css("table:not(.heat-map) th"))[2..4] == ["Late reports", "Missed reports"]
    expect rows(tab) == ["B Bo | No judged shift | 0 | 1 | 0 | 0 | 0 | 0 | 0"]

    tab.click("Shift log")
    expect tab.texts(css(".day:first-child .entry"))
      == ["Ann Morning Next report missing", "Bo Afternoon Missed report", "Night No report"]
    tab.visit("/shifts/2")
    expect tab.is_visible("Bo was on this shift, and missed its report.")

    anns = crew.ann.open_tab("/shifts/1")
    expect anns.is_visible("The next shift has no report, so this one counts neither way.")
    expect not anns.screen().contains("Bo")
    expect crew.ann.send(Server.shifts.sheet(2)) fails e and e.kind is :not_found
  })
}

test "whoever was replaced before the shift started has missed nothing" {
  play(() => {
    (meg, _) = (first_morning().meg, hired("Di"))
    put_on(meg, "Bo", 1, "Afternoon")
    wait_for(1, 13, minute: 59)
    put_on(meg, "Di", 1, "Afternoon")
    wait_for(1, 22)
    expect missers(meg) == ["Di 1"]
  })
}

test "whoever was covered has missed nothing, even if the cover was late" {
  play(() => {
    crew = first_morning()
    put_on(crew.meg, "Bo", 1, "Afternoon")
    wait_for(1, each(14, 15), minute: 30)
    arrive(crew.cy, [])
    wait_for(2, 6)
    expect missers(crew.meg).is_empty()
    expect crew.bo.send(Server.records.record(none, :ever)).missed.is_empty()
  })
}

test "missed reports are counted in their own period, even for someone who is disabled" {
  play(() => {
    meg = first_morning().meg
    put_on_day(meg, ["Ann", "Bo", "Cy"], 2)
    put_on(meg, "Cy", 4, "Night")
    wait_for(3, 6)
    meg.send(Server.people.set_disabled(id_of(meg, "Bo"), true))
    expect missers(meg) == ["Ann 1", "Bo 1", "Cy 1"]
    wait_for(8, 6)
    expect missers(meg) == ["Ann 1", "Bo 1", "Cy 2"]
    wait_for(9, 6)
    expect missers(meg) == ["Cy 1"]
  })
}

test "nobody misses a shift from before the store's first report" {
  play(() => {
    (meg, ann, _) = (open_store(), hired("Ann"), hired("Bo"))
    put_on(meg, "Bo", 1, "Afternoon")
    wait_for(2, 6)
    if each(false, true) { arrive(ann, []) }
    expect missers(meg).is_empty()
  })
}

// Bo misses Monday's Afternoon, and Cy files Night's report with a note.
fn bo_misses() -> Crew {
  crew = first_morning()
  put_on(crew.meg, "Bo", 1, "Afternoon")
  wait_for(1, 22)
  arrive(crew.cy, [:coffee], note: "The pot is cracked")
  crew
}

test "a record lists and counts a missed shift, among those that were worked" with test_tabs {
  play(() => {
    crew = bo_misses()
    wait_for(2, 6)
    arrive(crew.bo, [])
    address = "/people/{id_of(crew.meg, "Bo")}"
    tab = if each(false, true) { crew.meg.open_tab(address) } else { crew.bo.open_tab("/record") }
    expect tab.is_visible("1 shift worked, 0 judged. 1 report missed.")
    expect rows(tab) == [
      "Tue, Mar 2 · Morning | – | – | – | – | Awaiting next report",
      "Mon, Mar 1 · Afternoon | – | – | – | – | Missed report",
    ]
    expect crew.ann.send(Server.records.record(none, :ever)).missed.is_empty()
  })
}

test "a cashier opens a shift that they missed, and is sent no report" with test_tabs {
  play(() => {
    crew = bo_misses()
    sheet = crew.bo.send(Server.shifts.sheet(2))
    expect sheet.arrival is none and sheet.next is none and sheet.outcome is :report_missing
    expect crew.bo.send(Server.shifts.sheet(3)) fails e and e.kind is :not_found
    expect crew.meg.send(Server.shifts.sheet(2)).next?.findings.note == "The pot is cracked"

    tab = crew.bo.open_tab("/record")
    tab.click("Mon, Mar 1 · Afternoon")
    expect tab.is_visible("You were on this shift, and missed its report.")
    expect tab.count(css(".tile, .report")) == 0
  })
}
