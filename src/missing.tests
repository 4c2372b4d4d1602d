// A missing report, and the person who was on its shift.
import test_tabs { css }
import server/scenarios { TestClient, kill, move_clock, start }
import ../share/timetable
import ./check_in
import ./explanations
import ./helpers {
  answer, arrive, bo_misses, explain_as, first_morning, glance, hired, id_of, open_store, put_on,
  put_on_day, rows, set_hours, wait_for,
}
import ./inbox
import ./main { play }
import ./overview
import ./people
import ./records
import ./samples { found }
import ./shifts

with scenarios

// Each person who has missed a report, and how many, as the overview has it.
fn missers(meg: TestClient) -> List<Text> {
  standings = meg.send(Server.overview.overview(:week))?.standings else []
  standings.filter(one => one.missed > 0).map(one => "{one.name} {one.missed}").sorted()
}

test "a missing report is missed by the person who was on its shift" with test_tabs {
  play(() => {
    (crew, di) = (first_morning(), hired("Di"))
    put_on(crew.meg, "Bo", 1, "Afternoon")
    wait_for(1, 21, minute: 29)
    expect missers(crew.meg).is_empty()
    wait_for(1, 21, minute: 31)
    expect missers(crew.meg) == ["Bo 1"]

    wait_for(2, 6)
    arrive(di, [])
    tab = crew.meg.open_tab("/overview")
    expect tab.texts(css(".stats dd"))[..3] == ["2", "0 of them late", "2 missing"]
    expect tab.texts(css("table:not(.heat-map) th"))[2..4] == ["Late reports", "Missed reports"]
    expect rows(tab) == ["B Bo | No judged shift | 0 | 1 | 0 | 0 | 0 | 0 | 0"]

    tab.click("Shift log")
    expect tab.texts(css(".day:first-child .entry"))
      == ["Ann Morning Next report missing", "Bo Afternoon Missed report", "Night No report"]
    tab.visit("/shifts/2")
    expect tab.texts(css(".alert"))
      == ["Bo was on this shift and missed its report, so it's unjudged."]
    tab.visit("/shifts/3")
    expect tab.texts(css(".alert")) == ["Nobody filed a report for this shift, so it's unjudged."]

    anns = crew.ann.open_tab("/shifts/1")
    expect anns.is_visible("The next shift has no report, so this one counts neither way.")
    expect not anns.screen().contains("Bo")
    expect crew.ann.send(Server.shifts.sheet(2)) fails e and e.kind is :not_found
  })
}

test "whoever was replaced before the shift started has missed nothing" {
  play(() => {
    (meg, _) = (first_morning().meg, hired("Di"))
    put_on(meg, "Bo", 1, "Afternoon")
    wait_for(1, 13, minute: 59)
    put_on(meg, "Di", 1, "Afternoon")
    wait_for(1, 22)
    expect missers(meg) == ["Di 1"]
  })
}

test "whoever was covered has missed nothing, even if the cover was late" {
  play(() => {
    crew = first_morning()
    put_on(crew.meg, "Bo", 1, "Afternoon")
    wait_for(1, each(14, 15), minute: 30)
    arrive(crew.cy, [])
    wait_for(2, 6)
    expect missers(crew.meg).is_empty()
    expect not crew.bo.send(Server.records.record(none, :ever)).shifts.any(one => one.is_missed)
  })
}

test "missed reports are counted in their own period, even for someone who is disabled" {
  play(() => {
    meg = first_morning().meg
    put_on_day(meg, ["Ann", "Bo", "Cy"], 2)
    put_on(meg, "Cy", 4, "Night")
    wait_for(3, 6)
    meg.send(Server.people.set_disabled(id_of(meg, "Bo"), true))
    expect missers(meg) == ["Ann 1", "Bo 1", "Cy 1"]
    wait_for(8, 6)
    expect missers(meg) == ["Ann 1", "Bo 1", "Cy 2"]
    wait_for(9, 6)
    expect missers(meg) == ["Cy 1"]
  })
}

test "nobody misses a shift from before the store's first report" {
  play(() => {
    (meg, ann, _) = (open_store(), hired("Ann"), hired("Bo"))
    put_on(meg, "Bo", 1, "Afternoon")
    wait_for(2, 6)
    if each(false, true) { arrive(ann, []) }
    expect missers(meg).is_empty()
  })
}

test "a record lists and counts a missed shift, among those that were worked" with test_tabs {
  play(() => {
    crew = bo_misses()
    wait_for(2, 6)
    arrive(crew.bo, [])
    address = "/people/{id_of(crew.meg, "Bo")}"
    tab = if each(false, true) { crew.meg.open_tab(address) } else { crew.bo.open_tab("/record") }
    expect tab.is_visible("1 shift worked, 0 judged. 1 report missed.")
    expect rows(tab) == [
      "Tue, Mar 2 · Morning | – | – | – | – | Awaiting next report",
      "Mon, Mar 1 · Afternoon | – | – | – | – | Missed report",
    ]
    expect not crew.ann.send(Server.records.record(none, :ever)).shifts.any(one => one.is_missed)
  })
}

test "checking in shows the last shift that you worked, and not one that you missed since"
    with test_tabs {
  play(() => {
    crew = first_morning()
    put_on(crew.meg, "Ann", 1, "Night")
    wait_for(2, 6)
    expect glance(crew.ann, "/check-in", ".last-shift a") == ["Mon, Mar 1 · Morning"]
  })
}

test "a cashier opens a shift that they missed, and is sent no report" with test_tabs {
  play(() => {
    crew = bo_misses()
    sheet = crew.bo.send(Server.shifts.sheet(2))
    expect sheet.arrival is none and sheet.next is none and sheet.outcome is :report_missing
    expect crew.bo.send(Server.shifts.sheet(3)) fails e and e.kind is :not_found
    expect crew.meg.send(Server.shifts.sheet(2)).next?.findings.note == "The pot is cracked"

    tab = crew.bo.open_tab("/record")
    tab.click("Mon, Mar 1 · Afternoon")
    expect tab.is_visible("You were on this shift and missed its report, so it's unjudged.")
    expect tab.count(css(".tile, .report")) == 0
  })
}

test "a missed shift's screen has one notice, for whoever missed it and for a manager"
    with test_tabs {
  play(() => {
    crew = bo_misses()
    expect crew.bo.open_tab("/shifts/2").texts(css(".alert"))
      == ["You were on this shift and missed its report, so it's unjudged."]
    expect crew.meg.open_tab("/shifts/2").texts(css(".alert"))
      == ["Bo was on this shift and missed its report, so it's unjudged."]
  })
}

test "a missed shift is explained and answered like any other, and stays missed" with test_tabs {
  play(() => {
    crew = bo_misses()
    tab = crew.bo.open_tab("/shifts/2")
    tab.click("Add an explanation")
    tab.type("What happened?", "I was in the hospital.")
    tab.click("Save explanation")
    tab.close()
    if each(false, true) {
      kill()
      start([])
    }

    office = crew.meg.open_tab("/explanations")
    expect office.texts(css(".letter :is(h3, a, .badge)"))[..3]
      == ["Bo", "Mon, Mar 1 · Afternoon", "No report"]
    expect office.is_visible("I was in the hospital.")
    office.close()
    answer(crew.meg, 2, "Get well soon.")
    kill()
    start([])

    record = crew.bo.open_tab("/record")
    expect record.is_visible("Manager replied") and record.is_visible("Missed report")
    record.click("Mon, Mar 1 · Afternoon")
    expect record.is_visible("Get well soon.")
    for other in [crew.ann, crew.cy] {
      expect other.send(Server.explanations.thread(2)) is none
      expect explain_as(other, 2, "It was me.") fails e and e.kind is :not_found
    }

    expect missers(crew.meg) == ["Bo 1"]
  })
}

test "a report for a missed shift gets the same refusal before and after it's explained" {
  play(() => {
    crew = bo_misses()
    wait_for(each(2, 9), 6)
    filing = Server.check_in.file(2, found([]))
    for is_explained in [false, true] {
      if is_explained { explain_as(crew.bo, 2, "I was in the hospital.") }
      expect crew.ann.send(filing) fails e
        and e.kind is :invalid
        and e.message == "That shift's report isn't open now, so yours wasn't filed."
    }
  })
}

test "a shift can't be explained just for being on it, while it's open or once it's covered" {
  play(() => {
    crew = first_morning()
    put_on(crew.meg, "Bo", 1, "Afternoon")
    wait_for(1, 21, minute: 29)
    if each(false, true) {
      arrive(crew.cy, [])
      wait_for(1, 22)
    }

    expect explain_as(crew.bo, 2, "I'm ill.") fails e and e.kind is :not_found
  })
}

test "an explained shift stays missed if the clock is set back into it, or before it" {
  play(() => {
    crew = first_morning()
    put_on(crew.meg, "Bo", 2, "Afternoon")
    wait_for(2, 22)
    explain_as(crew.bo, 5, "I was in the hospital.")

    move_clock(-7h)
    expect arrive(crew.cy, []) fails e and e.message.starts_with("The server's clock is behind")
    move_clock(-24h)
    expect put_on(crew.meg, "Cy", 2, "Afternoon") fails e and e.kind is :invalid
    expect set_hours(crew.meg, "UTC", timetable.usual_shifts()) fails e and e.kind is :invalid
    expect crew.meg.send(Server.inbox.list()).unread.map(letter => letter.turn.cashier) == ["Bo"]

    wait_for(2, 22)
    expect missers(crew.meg) == ["Bo 1"]
  })
}
