import test_tabs { css }
import server/scenarios
import ./helpers { explain_as, first_morning, rows, thread_of, three_days }
import ./main { play }

with scenarios

test "a cashier explains a locked shift, which the manager sees, and no verdict changes"
    with test_tabs {
  play(() => {
    crew = three_days()
    tab = crew.ann.open_tab("/shifts/7")
    tab.click("Add an explanation")
    tab.type("What happened?", "The dumpster was lokced.")
    tab.click("Save explanation")
    tab.click("Change my explanation")
    tab.type("What happened?", "The dumpster was locked.")
    tab.click("Save explanation")
    expect tab.texts(css(".explanation .quote")) == ["The dumpster was locked."]
    expect tab.texts(css(".tile strong")) == ["Inherited", "Kept up", "Let slip", "Kept up"]
    tab.click("My record")
    expect rows(tab).map(row => row.ends_with("Explained")) == [true, false, false]

    office = crew.meg.open_tab("/shifts/7")
    expect office.is_visible("The dumpster was locked.")
    expect not office.is_visible("Change my explanation")
    office.click("Problems")
    expect rows(office).filter(row => row.contains("Explained"))
      == ["Trash | Wed, Mar 3 · Morning | Ann Explained | 2 | Still poor | "]
    office.click("Shift log")
    expect office.count(css(".entry [aria-label=Explained]")) == 1
    expect office.count(css("[href='/shifts/7'] [aria-label=Explained]")) == 1
  })
}

test "only a shift's cashier can explain it, and no other cashier can read that" {
  play(() => {
    crew = three_days()
    explain_as(crew.ann, 7, "A delivery came.")
    expect crew.bo.send(Server.explanations.thread(7)) is none
    for other in [copy crew.bo, copy crew.meg] {
      for shift in [1, 6, 7, 99] {
        expect explain_as(other, shift, "Not mine", was: "A delivery came.") fails e
          and e.message == "That isn't one of your shifts."
      }
    }
  })
}

test "an explanation can't be blank, or overwrite one that its writer hasn't seen" {
  play(() => {
    ann = three_days().ann
    expect explain_as(ann, 7, " ") fails e and e.message == "Write what happened first."
    explain_as(ann, 7, "From my phone")
    expect explain_as(ann, 7, "From the till") fails e and e.code == "changed_elsewhere"
  })
}

test "an explanation is limited to 1,000 characters, and not bytes" with test_tabs {
  play(() => {
    ann = first_morning().ann
    tab = ann.open_tab("/shifts/1")
    tab.click("Add an explanation")
    tab.type(css("textarea"), "é".repeat(1_001))
    tab.click("Save explanation")
    expect tab.texts(css(".field-error")) == ["Keep it to 1,000 characters."]
    expect ann.send(Server.explanations.thread(1)) is none

    tab.type(css("textarea"), "é".repeat(1_000))
    tab.click("Save explanation")
    expect thread_of(ann, 1).text == "é".repeat(1_000)
  })
}
