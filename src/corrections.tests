// What a shift's screen says of a corrected report.
import test_tabs { css }
import server/scenarios
import ./helpers { arrive, correct_as, first_morning, glance, plain_texts, wait_for }
import ./main { play }
import ./samples { found }

with scenarios

test "a change of rating keeps its own time when a note is added later" with test_tabs {
  play(() => {
    crew = first_morning()
    wait_for(1, 14, minute: 10)
    arrive(crew.bo, [])
    wait_for(1, 14, minute: 20)
    correct_as(crew.bo, 2, found([:coffee]))
    wait_for(1, 21)
    correct_as(crew.bo, 2, found([:coffee], note: "The pot was cold"))

    for reader in [crew.meg, crew.ann] {
      tab = reader.open_tab("/shifts/1")
      expect plain_texts(tab, ".report .alert") == [
        "A rating was last changed at 2:20 PM. Coffee station: first rated fine. Last corrected at 9:00 PM. The note was added.",
      ]
      expect tab.texts(css(".report .badge")) == ["Locked"]
      expect tab.texts(css(".tile strong")) == ["Kept up", "Let slip", "Fixed", "Kept up"]
    }
  })
}

test "a note alone isn't said to have changed a rating" with test_tabs {
  play(() => {
    crew = first_morning()
    wait_for(1, 14, minute: 10)
    arrive(crew.bo, [])
    wait_for(1, 21)
    correct_as(crew.bo, 2, found([], note: "All good"))
    expect plain_texts(crew.meg.open_tab("/shifts/1"), ".report .alert")
      == ["Corrected at 9:00 PM. The note was added."]
  })
}

test "a note that's changed shows what it first said, until it's put back" with test_tabs {
  play(() => {
    crew = first_morning()
    wait_for(1, 14)
    arrive(crew.bo, [], note: "Cups low")
    wait_for(1, 15, minute: 30)
    correct_as(crew.bo, 2, found([], note: "Lids low"))
    expect glance(crew.ann, "/shifts/1", ".report .alert")
      == ["Corrected at 3:30 PM. The note said “Cups low”"]

    wait_for(1, 16)
    correct_as(crew.bo, 2, found([], note: "Cups low"))
    tab = crew.ann.open_tab("/shifts/1")
    expect plain_texts(tab, ".report .alert")
      == ["Corrected at 4:00 PM. It's back to what it first said."]
    expect tab.texts(css(".report .badge")) == ["Locked"]
    expect tab.texts(css(".tile strong")) == ["Kept up", "Kept up", "Fixed", "Kept up"]
  })
}

test "a rating that's changed after midnight is shown with its date" with test_tabs {
  play(() => {
    cy = first_morning().cy
    wait_for(1, 22)
    arrive(cy, [])
    wait_for(2, 0, minute: 30)
    correct_as(cy, 3, found([:register]))

    tab = cy.open_tab("/shifts/3")
    expect tab.texts(css(".report .badge")) == ["Late"]
    expect plain_texts(tab, ".report .alert")
      == ["A rating was last changed on Tue, Mar 2 at 12:30 AM. Register: first rated fine."]
  })
}

test "a rating that was put back is still shown as what made a report late" with test_tabs {
  play(() => {
    crew = first_morning()
    wait_for(1, 14)
    arrive(crew.bo, [])
    wait_for(1, 16)
    correct_as(crew.bo, 2, found([:coffee]))
    wait_for(1, 17)
    correct_as(crew.bo, 2, found([], note: "My mistake"))

    tab = crew.meg.open_tab("/shifts/2")
    expect tab.texts(css(".report .badge")) == ["Late"]
    expect plain_texts(tab, ".report .alert") == [
      "A rating was last changed at 5:00 PM. The ratings are back to what they first were. The note was added.",
    ]
  })
}

type Change = rating | note | both

// The first is on time and the others are late. Making the same change again puts it back.
test "after any three corrections, the screen gives the times of the last one and the last rating"
    with test_tabs {
  set_time_limit(5m)
  changes = [1, 2, 3].map(_ => each(Change.rating, :note, :both))
  play(() => {
    crew = first_morning()
    wait_for(1, 14)
    arrive(crew.bo, [])
    var is_poor = false, has_note = false, last_rating_change: Text? = none
    for i, change in changes {
      wait_for(1, 14 + i, minute: 20)
      at = "at {2 + i}:20 PM"
      if change is :rating | :both {
        is_poor = not is_poor
        last_rating_change = at
      }

      if change is :note | :both { has_note = not has_note }
      correct_as(
        crew.bo,
        2,
        found(if is_poor { [:coffee] } else { [] }, note: if has_note { "Hm" } else { "" }),
      )

      said = glance(crew.ann, "/shifts/1", ".report .alert").join("")
      expect said.contains(at)
      if last_rating_change is some(then) {
        expect said.contains("A rating was last changed {then}.")
        expect said.contains("The ratings are back") == not is_poor
      } else {
        expect not said.contains("rat")
      }
    }
  })
}
