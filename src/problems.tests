import test_tabs { css }
import server/scenarios { wait }
import ./helpers { explain_as, rows, three_days }
import ./main { play }

with scenarios

test "a manager sees where each problem began and how it ended" with test_tabs {
  play(() => {
    tab = three_days().meg.open_tab("/problems")
    expect rows(tab) == [
      "Register | Wed, Mar 3 · Afternoon | Bo | 1 | Still poor | ",
      "Trash | Wed, Mar 3 · Morning | Ann | 2 | Still poor | ",
      "Shelves | Before Wed, Mar 3 · Morning | Untraced | 2 | Fixed | Bo",
      "Coffee station | Tue, Mar 2 · Morning | Ann | 1 | Lost track | ",
      "Register | Mon, Mar 1 · Night | Cy | 1 | Fixed | Ann",
      "Coffee station | Mon, Mar 1 · Afternoon | Bo | 1 | Fixed | Cy",
      "Trash | Mon, Mar 1 · Morning | Ann | 2 | Fixed | Cy",
    ]

    expect tab.attribute("Wed, Mar 3 · Afternoon", "href") == "/shifts/8"
    expect tab.attribute("Before Wed, Mar 3 · Morning", "href") == "/shifts/7"

    tab.type("Search", "trash")
    expect rows(tab).size == 2
  })
}

test "searching for a shift's name finds the problems that began on it" with test_tabs {
  play(() => {
    tab = three_days().meg.open_tab("/problems")
    tab.type("Search", "night")
    expect rows(tab) == ["Register | Mon, Mar 1 · Night | Cy | 1 | Fixed | Ann"]
  })
}

test "a problem is found by whatever any of its cells says" with test_tabs {
  play(() => {
    crew = three_days()
    explain_as(crew.ann, 7, "The dumpster was locked.")
    tab = crew.meg.open_tab("/problems")
    for row in rows(tab) {
      for cell in row.split('|') {
        tab.type("Search", cell)
        expect rows(tab).has(row)
      }
    }
  })
}

test "on a shift, only a manager sees where what it walked into began" with test_tabs {
  play(() => {
    crew = three_days()
    expect crew.meg.open_tab("/shifts/8").texts(css(".origin")) == [
      "Untraced: no report for the shift just before Wed, Mar 3 · Morning",
      "Began with Ann on Wed, Mar 3 · Morning",
    ]
    expect crew.bo.open_tab("/shifts/8").count(css(".origin")) == 0
    expect crew.bo.send(Server.problems.found_by(8)) fails e and e.kind is :forbidden
    expect crew.bo.send(Server.problems.list(:ever)) fails e and e.kind is :forbidden
  })
}

test "a week has the problems that were found in it, wherever they began" {
  play(() => {
    meg = three_days().meg
    wait(120h)  // It's Monday night, so the week began with shift 4.
    listed = meg.send(Server.problems.list(:week))
    expect listed.map(problem => problem.origin?.shift.number else 0) == [8, 7, 0, 4, 3]
  })
}
