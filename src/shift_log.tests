import test_tabs { css }
import server/scenarios { wait }
import ./helpers { arrive, correct_as, hired, open_store, three_days }
import ./main { play }
import ./samples { found }

with scenarios

test "the log shows who worked each shift, and its verdicts or why it has none" with test_tabs {
  play(() => {
    tab = three_days().meg.open_tab("/log")
    expect tab.texts(css(".day h2")) == ["Mon Mar 1", "Tue Mar 2", "Wed Mar 3"]
    expect tab.texts(css(".day:nth-of-type(2) .who")) == ["Ann Morning", "Bo Afternoon", "Night"]
    expect tab.texts(css(".reason")) == ["Next report missing", "No report", "Awaiting next report"]

    for chip in [
      "Shelves: Fixed",
      "Coffee station: Kept up",
      "Trash: Inherited",
      "Register: Let slip",
    ] {
      expect tab.count(css("[href='/shifts/8'] [aria-label='{chip}']")) == 1
    }

    tab.click(css("[href='/shifts/6']"))
    expect tab.has_text(css(".alert"), "Nobody filed a report for this shift")
  })
}

test "the log has a key to the areas' icons" with test_tabs {
  play(() => {
    tab = open_store().open_tab("/log")
    expect tab.texts(css(".area-key span:has(svg)"))
      == ["Shelves", "Coffee station", "Trash", "Register"]
  })
}

test "the log turns by weeks, from the first report to today" with test_tabs {
  play(() => {
    meg = three_days().meg
    wait(104h)  // The next Monday's morning has begun.
    tab = meg.open_tab("/log?week=9999-12-31")
    expect tab.texts(css(".reason")) == ["Report due", "Still to come", "Still to come"]
    expect not tab.is_visible("Later")
    tab.click("Earlier")
    expect tab.is_visible("The week of March 1, 2027") and not tab.is_visible("Earlier")
    expect tab.count(css(".entry")) == 21
    tab.visit("/log?week=0000-01-01")
    expect tab.is_visible("The week of March 1, 2027")
  })
}

test "the log marks a report that was corrected, or over an hour late" with test_tabs {
  play(() => {
    (meg, ann) = (open_store(), hired("Ann"))
    wait(59m)
    arrive(ann, [])
    correct_as(ann, 1, found([:trash]), was: found([]))
    wait(8h + 2m)
    arrive(ann, [])
    tab = meg.open_tab("/log")
    expect tab.texts(css("[href='/shifts/1'] .badge")) == ["Corrected"]
    expect tab.texts(css("[href='/shifts/2'] .badge")) == ["Late"]
  })
}
