import test_tabs { BrowserTab, css }
import server/scenarios { becomes_true, wait }
import ../share/timetable { plan }
import ./helpers {
  arrive, first_morning, glance, hired, id_of, open_store, rate_all_fine, rows, set_hours,
  signed_in, three_days, wait_for,
}
import ./main { play }

with scenarios

fn totals(tab: BrowserTab) -> List<Text> {
  tab.texts(css(".tile :is(h2, strong)")).chunks(2).map(pair => pair.join(" "))
}

test "a cashier sees their own totals and shifts, newest first" with test_tabs {
  play(() => {
    tab = three_days().bo.open_tab("/record")
    expect tab.is_visible("3 shifts worked, 2 judged. Fixed 1 of 3 things found poor.")
    expect totals(tab) == ["Fixed 1", "Kept up 3", "Inherited 2", "Let slip 2"]
    expect rows(tab) == [
      "Wed, Mar 3 · Afternoon | Fixed | Kept up | Inherited | Let slip | ",
      "Tue, Mar 2 · Afternoon | – | – | – | – | Next report missing",
      "Mon, Mar 1 · Afternoon | Kept up | Let slip | Inherited | Kept up | ",
    ]
  })
}

test "a manager opens anyone's record, and a week is today and the six days before" with test_tabs {
  play(() => {
    crew = three_days()
    wait(120h)  // It's Monday night, so last Monday has dropped out of the week.
    tab = crew.meg.open_tab("/people")
    tab.click("Ann")
    expect totals(tab) == ["Fixed 1", "Kept up 7", "Inherited 1", "Let slip 3"]
    tab.click("7 days")
    expect totals(tab) == ["Fixed 1", "Kept up 4", "Inherited 1", "Let slip 2"]
  })
}

test "a shift drops out of 13 weeks as the 92nd day's first report opens" with test_tabs {
  play(() => {
    _ = first_morning()
    wait_for(92, 5, minute: 29)  // It's May 31.
    (ann, quarter) = (signed_in("ann"), "/record?period=quarter")
    expect glance(ann, quarter, "[aria-pressed=true], tbody a")
      == ["13 weeks", "Mon, Mar 1 · Morning"]

    wait_for(92, 5, minute: 30)
    tab = ann.open_tab(quarter)
    expect tab.is_visible("0 shifts worked, 0 judged.")
    tab.click("All time")
    expect tab.texts(css("tbody a")) == ["Mon, Mar 1 · Morning"]
  })
}

test "a cashier can't open another's record, and starts with an empty one" with test_tabs {
  play(() => {
    (meg, ann, bo) = (open_store(), hired("Ann"), hired("Bo"))
    arrive(ann, [])
    expect bo.send(Server.records.record(id_of(meg, "Ann"), :ever)) fails e and e.kind is :not_found
    expect bo.open_tab("/record").is_visible("0 shifts worked, 0 judged.")
  })
}

test "checking in shows how you left your last shift, and not the one that you're on"
    with test_tabs {
  play(() => {
    crew = three_days()
    tab = crew.cy.open_tab("/check-in")
    expect tab.texts(css(".last-shift a")) == ["Mon, Mar 1 · Night"]
    expect tab.texts(css(".last-shift .badge"))
      == ["Shelves: Kept up", "Coffee station: Fixed", "Trash: Fixed", "Register: Let slip"]
    expect crew.ann.open_tab("/check-in").texts(css(".last-shift a")) == ["Wed, Mar 3 · Morning"]

    wait(8h)  // Ann is about to rate the store, and her last shift was judged by an older report.
    expect crew.ann.open_tab("/check-in").texts(css(".last-shift .badge")).has("Trash: Let slip")
  })
}

// With two shifts a day, the previous report is the one that judged your own last shift.
test "checking in doesn't give away the previous report until yours is filed" with test_tabs {
  play(() => {
    (meg, ann, bo) = (open_store(), hired("Ann"), hired("Bo"))
    set_hours(meg, "America/Sao_Paulo", [plan("Day", 6), plan("Night", 18)])
    arrive(ann, [])
    wait(12h)
    arrive(bo, [:trash])
    wait(12h)
    tab = ann.open_tab("/check-in")
    expect tab.texts(css(".last-shift a")) == ["Mon, Mar 1 · Day"]
    expect tab.texts(css(".last-shift .badge")) == ["Shown once you've checked in"]

    rate_all_fine(tab)
    tab.click("File as Ann")
    expect becomes_true(5s, () => tab.texts(css(".last-shift .badge")).has("Trash: Let slip"))
  })
}
