// A late report judges nobody. Each scene starts on Monday at 06:00, with Ann's report.
import test_tabs { css }
import server/scenarios { TestClient, kill, start, wait }
import ./helpers {
  Crew, arrive, correct_as, hired, new_crew, open_store, plain_texts, rows, take_over,
}
import ./main { play }
import ./overview
import ./records
import ./samples { found }
import ./shifts

with scenarios

fn times_blamed(cashier: TestClient) -> Int {
  cashier.send(Server.records.record(none, :ever)).tally.let_slip
}

test "a report that's filed seven hours in doesn't blame the shift before" {
  play(() => {
    (_, ann, bo) = (open_store(), hired("Ann"), hired("Bo"))
    arrive(ann, [])
    wait(15h)
    arrive(bo, [:trash])
    expect times_blamed(ann) == 0
  })
}

test "a rating that's changed seven hours in doesn't blame the shift before" {
  play(() => {
    (_, ann, bo) = (open_store(), hired("Ann"), hired("Bo"))
    arrive(ann, [])
    wait(8h)
    arrive(bo, [])
    wait(7h)
    correct_as(bo, 2, found([:trash]), was: found([]))
    expect times_blamed(ann) == 0
  })
}

// What the log says of each of Monday's shifts: its verdict for the trash, or why it has none.
fn monday(meg: TestClient) -> List<Text> {
  tab = meg.open_tab("/log")
  [1, 2, 3].map(shift => {
    chip = css("[href='/shifts/{shift}'] [aria-label^=Trash]")
    if tab.count(chip) == 0 {
      return tab.texts(css("[href='/shifts/{shift}'] .reason")).join("")
    }

    tab.attribute(chip, "aria-label") else panic("a chip has a label")
  })
}

// Bo and Cy find the trash poor, and Di finds it fine on Tuesday morning.
fn bo_files_after(delay: Duration) -> Crew {
  (crew, di) = (new_crew(), hired("Di"))
  arrive(crew.ann, [])
  wait(8h + delay)
  arrive(crew.bo, [:trash])
  wait(8h - delay)
  arrive(crew.cy, [:trash])
  take_over(di, [])
  crew
}

test "a late report leaves both sides unjudged, and its problem untraced" with test_tabs {
  play(() => {
    crew = bo_files_after(61m)
    expect monday(crew.meg) == ["Next report late", "Report late", "Trash: Fixed"]
    expect rows(crew.meg.open_tab("/problems"))
      == ["Trash | During or before Mon, Mar 1 · Afternoon | Untraced | 2 | Fixed | Cy"]
    expect crew.meg.open_tab("/shifts/3").texts(css(".origin"))
      == ["Untraced: first found by a late report, on Mon, Mar 1 · Afternoon"]
    expect crew.meg.send(Server.overview.overview(:week))?.shifts_judged == 1

    anns = crew.ann.open_tab("/shifts/1")
    expect anns.texts(css(".alert"))
      == ["The next shift's report was late, so this one counts neither way."]
    expect anns.texts(css(".report .badge")) == ["Locked", "Late", "Locked"]
    expect crew.bo.open_tab("/shifts/2").texts(css(".alert"))
      == ["This shift's report was late, so it's unjudged."]
  })
}

test "the overview counts a late report against its cashier, though they have no judged shift"
    with test_tabs {
  play(() => {
    meg = bo_files_after(61m).meg
    tab = meg.open_tab("/overview")
    expect tab.texts(css(".stats dd:first-of-type")) == ["4", "1", "0", "1"]
    expect tab.is_visible("1 of them late") and tab.is_visible("0 missing")
    expect rows(tab) == [
      "C Cy | 100% 1 of 1 | 0 | 0 | 1 | 1 | 3 | 0 | 0",
      "B Bo | No judged shift | 1 | 0 | 0 | 0 | 0 | 0 | 0",
    ]

    tab.close()
    wait(144h)  // It's Monday again, so the week began after Bo's report.
    week = meg.open_tab("/overview?period=week")
    expect week.is_visible("0 of them late") and week.is_visible("17 missing")
    expect not week.has_text(css("main"), "Bo")
  })
}

test "a report that's filed within the hour judges both sides" with test_tabs {
  play(() => {
    meg = bo_files_after(59m).meg
    expect monday(meg) == ["Trash: Let slip", "Trash: Inherited", "Trash: Fixed"]
    expect meg.send(Server.overview.overview(:week))?.shifts_judged == 3
  })
}

test "a late change of rating leaves both sides unjudged, even if it's put back" with test_tabs {
  play(() => {
    (crew, is_put_back) = (new_crew(), each(false, true))
    arrive(crew.ann, [])
    take_over(crew.bo, [])
    wait(7h)
    correct_as(crew.bo, 2, found([:trash]), was: found([]))
    wait(5m)
    if is_put_back { correct_as(crew.bo, 2, found([]), was: found([:trash])) }
    wait(55m)
    arrive(crew.cy, [:trash])

    expect monday(crew.meg) == ["Next report late", "Report late", "Awaiting next report"]
    expect crew.meg.send(Server.overview.overview(:week))?.tally.let_slip == 0
    tab = crew.meg.open_tab("/shifts/2")
    expect tab.texts(css(".report .badge")) == ["Late", "Locked"]
    if is_put_back {
      expect plain_texts(tab, ".report .alert")
        == ["A rating was last changed at 9:05 PM. The ratings are back to what they first were."]
      tab.visit("/overview")
      expect tab.texts(css(".origin"))
        == ["Untraced: there's a late report before Mon, Mar 1 · Night"]
    } else {
      expect plain_texts(tab, ".report .alert")
        == ["A rating was last changed at 9:00 PM. Trash: first rated fine."]
    }
  })
}

test "a late change of the note alone leaves a report on time, even after a restart"
    with test_tabs {
  play(() => {
    crew = new_crew()
    arrive(crew.ann, [])
    take_over(crew.bo, [])
    wait(40m)
    correct_as(crew.bo, 2, found([:trash]), was: found([]))
    wait(6h + 20m)
    correct_as(crew.bo, 2, found([:trash], note: "It was the bin outside."), was: found([:trash]))
    wait(1h)
    arrive(crew.cy, [:trash])
    if each(false, true) {
      kill()
      start([])
    }

    expect monday(crew.meg) == ["Trash: Let slip", "Trash: Inherited", "Awaiting next report"]
    expect crew.meg.send(Server.shifts.sheet(2)).arrival?.is_late == false
  })
}

test "a late report that finds a problem gone gives nobody the credit" with test_tabs {
  play(() => {
    crew = new_crew()
    arrive(crew.ann, [:coffee])
    wait(10h)
    arrive(crew.bo, [])
    expect rows(crew.meg.open_tab("/problems"))
      == ["Coffee station | Before Mon, Mar 1 · Morning | Untraced | 1 | Fixed | "]
    expect crew.ann.open_tab("/record").is_visible("1 shift worked, 0 judged.")

    wait(14h)
    expect monday(crew.meg) == ["Next report late", "Report late", "No report"]
  })
}

test "an open form begins to warn after the first hour, and says what filing will do"
    with test_tabs {
  play(() => {
    (_, ann) = (open_store(), hired("Ann"))
    wait(59m)
    tab = ann.open_tab("/check-in")
    expect tab.count(css(".alert")) == 0
    wait(65s)
    expect tab.has_text(css(".alert"), "your shift and the one before will be unjudged")
  })
}

test "so does the form for a correction, which then says that the report is late" with test_tabs {
  play(() => {
    crew = new_crew()
    arrive(crew.ann, [])
    take_over(crew.bo, [])
    wait(59m)
    (tab, warning) = (crew.bo.open_tab("/shifts/2"), css("dialog .alert"))
    tab.click("Correct my report")
    expect tab.count(warning) == 0
    wait(65s)
    expect tab.has_text(warning, "changing a rating will make your report late")
    expect tab.has_text(warning, "your shift and the one before will be unjudged")

    tab.click("Trash poor")
    tab.click("Save correction")
    expect tab.texts(css(".report .badge")) == ["Late"]
    tab.click("Correct my report")
    expect tab.texts(warning) == ["Your report is late, so it judges nobody, whatever you change."]
  })
}
