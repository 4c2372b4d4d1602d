import test_tabs { css }
import server/scenarios { becomes_true, wait }
import ./helpers { arrive, hired, open_store, plain_texts, take_over }
import ./main { play }

with scenarios

test "a shift shows each area's two ratings and its verdict" with test_tabs {
  play(() => {
    (meg, ann, bo) = (open_store(), hired("Ann"), hired("Bo"))
    arrive(ann, [:shelves, :trash])
    tab = ann.open_tab("/check-in")
    tab.click("See or correct my report")
    expect tab.is_visible("This shift is judged when the next cashier files their report.")
    tab.close()

    wait(8h + 30m)
    arrive(bo, [:trash, :register], note: "No receipt paper")
    own = ann.open_tab("/shifts/1")
    expect own.texts(css(".tile strong")) == ["Fixed", "Kept up", "Inherited", "Let slip"]
    expect own.texts(css(".tile dd"))
      == ["Poor", "Fine", "Fine", "Fine", "Poor", "Poor", "Fine", "Poor"]
    expect own.texts(css(".report .badge")) == ["Locked"]
    expect plain_texts(own, ".report p")
      == ["Filed by Ann at 6:00 AM", "Filed at 2:30 PM", "No receipt paper"]
    expect own.has_text(css(".alert"), "these verdicts may change")

    managers = meg.open_tab("/shifts/1")
    expect managers.is_visible("Ann's Morning shift")
    expect managers.has_text(css("main"), "Filed by Bo")
  })
}

test "a correction changes the verdict before it, and shows what was first said" with test_tabs {
  play(() => {
    (_, ann, bo) = (open_store(), hired("Ann"), hired("Bo"))
    arrive(ann, [])
    wait(8h)
    arrive(bo, [])
    (anns, bos) = (ann.open_tab("/shifts/1"), bo.open_tab("/shifts/2"))
    expect not anns.is_visible("Correct my report")
    bos.click("Correct my report")
    bos.click("Coffee station poor")
    bos.click("Save correction")
    expect becomes_true(5s, () => anns.is_visible("Let slip"))
    expect plain_texts(anns, ".report .alert")
      == ["A rating was last changed at 2:00 PM. Coffee station: first rated fine."]
  })
}

test "a correction that the next report overtakes is refused, and says why" with test_tabs {
  play(() => {
    (_, ann, bo) = (open_store(), hired("Ann"), hired("Bo"))
    arrive(ann, [])
    wait(8h)
    tab = ann.open_tab("/shifts/1")
    tab.click("Correct my report")
    tab.click("Trash poor")
    tab.set_network(:late_request(2s))
    tab.click("Save correction")
    arrive(bo, [:trash])
    expect becomes_true(10s, () => tab.has_text(css("body"), "so yours is locked"))
    expect ann.send(Server.shifts.sheet(1)).arrival?.amendment is none
  })
}

test "a missing report leaves the shifts on both sides of it unjudged, and no others" {
  play(() => {
    (meg, ann) = (open_store(), hired("Ann"))
    wait(30m)  // Ann works every shift, so she files each report half an hour in.
    for shift in 1..=5 {
      if shift != 3 { arrive(ann, []) }
      if shift < 5 { wait(8h) }
    }

    sheets = [1, 2, 3, 4].map(number => meg.send(Server.shifts.sheet(number)))
    expect sheets[0].outcome is :judged(_) and sheets[3].outcome is :judged(_)
    expect sheets[1].outcome is :next_report_missing and sheets[2].outcome is :report_missing
    expect sheets.map(shown => shown.is_double) == [true, false, false, true]
  })
}

test "a cashier can't open the shifts beside their own, and nobody one that isn't there" {
  play(() => {
    (meg, ann, bo) = (open_store(), hired("Ann"), hired("Bo"))
    for cashier in [copy ann, copy bo, ann] {
      arrive(cashier, [])
      wait(8h)
    }

    for number in [1, 3, 4] {
      expect bo.send(Server.shifts.sheet(number)) fails e and e.kind is :not_found
    }

    for number in [0, 5, Int.max_value(), Int.min_value()] {
      expect meg.send(Server.shifts.sheet(number)) fails e and e.kind is :not_found
    }
  })
}

test "a shift that its own cashier rated says so, and says when its verdicts are final"
    with test_tabs {
  play(() => {
    (meg, ann) = (open_store(), hired("Ann"))
    arrive(ann, [])
    wait(30m)
    take_over(ann, [])
    double = "The same cashier stayed for the next shift, so both reports are theirs."
    expect meg.open_tab("/shifts/1").texts(css(".alert"))
      == [double, "The next report can still be corrected, so these verdicts may change."]
    take_over(hired("Bo"), [])
    expect meg.open_tab("/shifts/1").texts(css(".alert")) == [double]
  })
}

test "a double that's late is still marked as a double" with test_tabs {
  play(() => {
    (meg, ann) = (open_store(), hired("Ann"))
    arrive(ann, [])
    wait(10h)
    arrive(ann, [])
    expect meg.open_tab("/shifts/1").texts(css(".alert")) == [
      "The next shift's report was late, so this one counts neither way.",
      "The same cashier stayed for the next shift, so both reports are theirs.",
    ]
  })
}
