import test_tabs { css }
import server/scenarios { wait }
import ../share/ratings { Area }
import ../share/timetable { plan }
import ./helpers {
  arrive, correct_as, first_morning, hired, open_store, put_on, rows, set_hours, take_over,
  three_days, wait_for,
}
import ./main { play }
import ./samples { found }

with scenarios

test "a manager sees how the store stands, and where its problems began" with test_tabs {
  play(() => {
    tab = three_days().meg.open_tab("/")
    expect tab.is_visible("Wed, Mar 3 · Night, as Cy found it")
    expect tab.texts(css(".tile strong")) == ["Fine", "Fine", "Poor", "Poor"]
    expect tab.texts(css(".origin"))
      == ["Began with Ann on Wed, Mar 3 · Morning", "Began with Bo on Wed, Mar 3 · Afternoon"]
  })
}

test "the totals and the repair rates count only judged shifts" with test_tabs {
  play(() => {
    tab = three_days().meg.open_tab("/overview")
    expect tab.texts(css(".stats dd:first-of-type")) == ["8", "6", "6", "4"]
    expect tab.is_visible("1 missing") and tab.is_visible("Out of 7 found poor")
    expect rows(tab) == [
      "C Cy | 100% 2 of 2 | 0 | 0 | 1 | 2 | 1 | 0 | 1",
      "A Ann | 50% 1 of 2 | 0 | 0 | 3 | 1 | 7 | 1 | 3",
      "B Bo | 33% 1 of 3 | 0 | 0 | 2 | 1 | 3 | 2 | 2",
    ]
    expect tab.attribute(css("tbody tr:nth-of-type(2) .bar"), "style")?.contains("50%") == true
  })
}

test "every column of the cashiers' table fits a laptop's screen" with test_tabs {
  play(() => {
    tab = three_days().meg.open_tab("/overview")
    tab.resize(1280, 800)
    expect not tab.overflows_horizontally(css("div:has(> table), th *, td"))
  })
}

test "a report isn't missing before the first one, or while it's open" {
  play(() => {
    (meg, ann) = (open_store(), hired("Ann"))
    wait(24h)
    arrive(ann, [])
    wait(16h)
    overview = meg.send(Server.overview.overview(:week)) else panic("the hours are set")
    expect overview.reports_filed == 1 and overview.reports_missing == 1
  })
}

test "someone who never found anything poor has no rate, and a new store has no figures"
    with test_tabs {
  play(() => {
    (meg, ann, bo) = (open_store(), hired("Ann"), hired("Bo"))
    tab = meg.open_tab("/overview")
    expect tab.is_visible("No reports yet")
    tab.close()
    arrive(ann, [])
    take_over(bo, [:trash])
    take_over(ann, [:trash])
    expect rows(meg.open_tab("/overview")) == [
      "B Bo | 0% 0 of 1 | 0 | 0 | 1 | 0 | 3 | 1 | 0",
      "A Ann | Found nothing poor | 0 | 0 | 1 | 0 | 3 | 0 | 1",
    ]
  })
}

test "among cashiers with no rate, the judged come first, then the late, then those who missed"
    with test_tabs {
  play(() => {
    crew = first_morning()
    put_on(crew.meg, "Ann", 1, "Afternoon")
    wait_for(1, 23, minute: 30)
    arrive(crew.bo, [])
    wait_for(2, 6)
    arrive(crew.cy, [])
    take_over(crew.bo, [])
    expect rows(crew.meg.open_tab("/overview")) == [
      "C Cy | Found nothing poor | 0 | 0 | 1 | 0 | 4 | 0 | 0",
      "B Bo | No judged shift | 1 | 0 | 0 | 0 | 0 | 0 | 0",
      "A Ann | No judged shift | 0 | 1 | 0 | 0 | 0 | 0 | 0",
    ]
  })
}

test "the heat maps count each problem once, on the shift and day where it began" with test_tabs {
  play(() => {
    tab = three_days().meg.open_tab("/overview")

    // Morning has the most slips, but each shift has one for each time that it was judged.
    expect tab.is_visible("No one shift stands out.")
    expect tab.texts(css(".heat-map tbody th"))[..3]
      == ["Morning 3 judged", "Afternoon 2 judged", "Night 1 judged"]

    cells = tab.texts(css(".heat-map tbody td"))
    expect cells[..21].chunks(7).map(row => row.join("")) == ["111––––", "1–1––––", "1––––––"]
    expect cells[21..].chunks(4).map(row => row.join("")) == ["0120", "0101", "0001"]
    expect tab.attribute(css(".heat-map td", text: "2"), "class")?.contains("heat-4") == true
  })
}

test "no shift is singled out in a tie" with test_tabs {
  play(() => {
    (meg, ann, bo) = (open_store(), hired("Ann"), hired("Bo"))
    arrive(ann, [])
    take_over(bo, [:trash])
    take_over(ann, [:coffee])
    expect meg.open_tab("/overview").is_visible("No one shift stands out.")
  })
}

// Works a shift for each letter, from Monday's Morning on, and returns what the overview finds.
// "s" lets an area slip, "k" doesn't, "?" is filed and comes before a gap, and "-" has no report.
fn finding_after(shifts: Str) -> Text {
  (meg, cashiers) = (open_store(), [hired("Ann"), hired("Bo")])
  var poor = List<Area>()
  for i, letter in shifts.replace(" ", "").bytes {
    if letter != '-' { arrive(cashiers[i % 2], poor) }
    poor = if letter != 's' { [] } else if poor.has(:trash) { [:coffee] } else { [:trash] }
    wait(8h, jumps: 1)
  }

  meg.open_tab("/overview").texts(css(".finding")).join("")
}

// In the first two, Morning has 3 slips in 6 judged shifts, and Afternoon none in 4.
test "the shift that's named has the most slips per judged shift" with test_tabs {
  (shifts, finding) = each(
    (
      "sks sks sk? --- kk? --- k?- k?",
      "Problems start most often on the Night shift: 2 slips in 2 judged shifts.",
    ),
    ("sks skk sk? --- kk? --- k?- k?", "No one shift stands out."),
    ("--s ?-s ?", "There's no other judged shift to compare with."),
    ("ks?", "Problems start most often on the Afternoon shift: 1 slip in 1 judged shift."),
    ("kk?", "No problem has been traced to a shift in this time."),
  )

  play(() => { expect finding_after(shifts) == finding })
}

test "a shift whose name was saved with other capitals or a space is still one shift"
    with test_tabs {
  (respelled, label) = each(("Night ", "Night"), ("NIGHT", "NIGHT"))
  play(() => {
    crew = first_morning()
    take_over(crew.bo, [:trash])
    take_over(crew.cy, [])
    take_over(crew.ann, [])
    take_over(crew.bo, [:shelves])
    shifts = [plan("Morning", 6), plan("Afternoon", 14), plan(respelled, 22)]
    set_hours(crew.meg, "America/Sao_Paulo", shifts)
    take_over(crew.cy, [])
    take_over(crew.ann, [])
    take_over(crew.bo, [:shelves])
    take_over(crew.cy, [])
    take_over(crew.ann, [:trash])

    tab = crew.meg.open_tab("/overview")
    expect tab.texts(css(".finding"))
      == ["Problems start most often on the Morning shift: 2 slips in 3 judged shifts."]
    labels: List<Text> = ["Morning 3 judged", "Afternoon 3 judged", "{label} 3 judged"]
    expect tab.texts(css(".heat-map tbody th")) == labels + labels
    cells = tab.texts(css(".heat-map tbody td"))
    expect cells[..21].chunks(7).map(row => row.join("")) == ["011––––", "000––––", "001––––"]
    expect cells[21..].chunks(4).map(row => row.join("")) == ["2000", "0000", "0010"]
  })
}

test "a shorter period leaves out the days before it" with test_tabs {
  play(() => {
    meg = three_days().meg
    wait(120h)  // It's Monday night, so the week began last Tuesday.
    tab = meg.open_tab("/overview")
    tab.click("7 days")
    expect tab.texts(css(".stats dd:first-of-type")) == ["5", "3", "3", "2"]
    expect tab.is_visible("15 missing")
    expect rows(tab).map(row => row.cut('|').0.trim()) == ["A Ann", "B Bo"]
  })
}

test "the store's latest state follows a correction" with test_tabs {
  play(() => {
    (meg, ann) = (open_store(), hired("Ann"))
    arrive(ann, [:shelves])
    correct_as(ann, 1, found([:coffee]), was: found([:shelves]))
    expect meg.open_tab("/overview").texts(css(".tile strong")) == ["Fine", "Poor", "Fine", "Fine"]
  })
}
