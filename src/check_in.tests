import tasks
import test_tabs { css }
import server/scenarios { anonymous, becomes_true, kill, move_clock, start, wait }
import ../share/ratings { Area }
import ../share/timetable
import ../share/timetable { ShiftPlan, plan }
import ./helpers {
  arrive, correct_as, explain_as, first_morning, hired, id_of, open_now, open_store, plain_texts,
  rate_all_fine, set_hours, sign_in_by_form, signed_in, wait_for,
}
import ./inbox
import ./main { play }
import ./people
import ./problems
import ./records
import ./samples { found }
import ./shifts

with scenarios

test "a shift takes one report, even when several cashiers file at once" {
  play(() => {
    _ = open_store()
    cashiers = ["Ann", "Bo", "Cy"].map(name => hired(name))
    simulate(only: [], () => {
      filing = Server.check_in.file(1, found([]))
      replies = tasks.map_index(cashiers.size, i => cashiers[i].post_call(filing))
      expect replies.count(reply => reply.status() == 200) == 1
      for i, cashier in cashiers {
        expect (open_now(cashier).filer is :me) == (replies[i].status() == 200)
        expect replies[i].status() == 200 or replies[i].contains("already has its arrival report")
      }
    })
  })
}

test "a report can't be filed for a shift that has passed or is still to come" {
  play(() => {
    (_, ann) = (open_store(), hired("Ann"))
    wait(8h)
    shift = each(1, 3, -5, Int.max_value(), Int.min_value())
    expect ann.send(Server.check_in.file(shift, found([]))) fails e
      and e.message == "That shift's report isn't open now, so yours wasn't filed."
  })
}

test "a cashier who is leaving can't take the next one's report" {
  play(() => {
    (_, ann, bo) = (open_store(), hired("Ann"), hired("Bo"))
    arrive(ann, [])
    wait(7h + 30m)
    _ = ann.post_call(Server.check_in.file(2, found([])))
    wait(30m)
    expect bo.post_call(Server.check_in.file(2, found([:trash]))).status() == 200
  })
}

test "whoever filed the last report waits for half an hour, and the next cashier doesn't" {
  play(() => {
    (_, ann, bo) = (open_store(), hired("Ann", each(:cashier, :manager)), hired("Bo"))
    arrive(ann, [])
    wait(7h + 30m)
    expect arrive(ann, []) fails e
      and e.message
        == "You filed the last report, so you can't file this one until half an hour into its shift."

    wait(35m)
    arrive(bo, [])
    wait(7h + 25m)
    arrive(ann, [])
    expect ann.send(Server.shifts.sheet(3)).is_mine
  })
}

test "nothing is filed by a visitor, or before the hours are set" {
  play(() => {
    (ann, filing) = (hired("Ann"), Server.check_in.file(1, found([])))
    expect ann.send(Server.check_in.current()) is none
    expect ann.send(filing) fails e and e.kind is :invalid
    _ = open_store()
    expect anonymous().send(filing) fails e and e.kind is :signed_out
  })
}

test "a report that's sent again after a crash is accepted, and filed once" {
  play(() => {
    (_, ann) = (open_store(), hired("Ann"))
    same_call = ann.with_header("idempotency-key", "first-report")
    _ = simulate(() => same_call.post_call(Server.check_in.file(1, found([:trash]))))
    kill()
    start([])
    same_call.send(Server.check_in.file(1, found([:trash])))
    expect open_now(ann).filer is :me
  })
}

test "new hours apply at once until there's a report, and from tomorrow after that" {
  play(() => {
    (meg, ann) = (open_store(), hired("Ann"))
    set_hours(meg, "America/Sao_Paulo", [plan("Early", 5), plan("Late", 17)])
    expect open_now(ann).shift.name == "Early"
    arrive(ann, [])

    set_hours(meg, "America/Sao_Paulo", [plan("Oops", 4), plan("Wrong", 16)])
    set_hours(meg, "America/Sao_Paulo", [plan("Day", 6), plan("Night", 18)])
    expect open_now(ann).shift.name == "Early" and open_now(ann).next_shift.name == "Late"
    wait(24h)
    expect open_now(ann).shift.name == "Day" and open_now(ann).shift.number == 3
  })
}

test "new hours leave the first report alone, in a store that opened after midnight in UTC" {
  play(() => {
    wait(16h)  // It's Tuesday in UTC, and Monday evening in São Paulo.
    (meg, ann) = (open_store(), hired("Ann"))
    arrive(ann, [])
    set_hours(meg, "America/Sao_Paulo", [plan("Day", 6), plan("Late", 18)])
    expect open_now(ann).shift.name == "Night" and open_now(ann).filer is :me
  })
}

test "hours that are saved just before midnight begin the next morning" {
  play(() => {
    (meg, ann) = (open_store(), hired("Ann"))
    arrive(ann, [])
    wait(17h + 45m)
    set_hours(meg, "America/Sao_Paulo", [plan("Day", 7), plan("Late", 19)])
    wait(8h)
    expect open_now(ann).shift.name == "Day"
  })
}

test "a late move to a zone that's an hour ahead leaves tomorrow its shifts" {
  play(() => {
    (meg, ann) = (signed_in("meg"), hired("Ann"))
    from_midnight: List<ShiftPlan> = [plan("Night", 0), plan("Day", 8), plan("Evening", 16)]
    set_hours(meg, "America/Manaus", from_midnight)
    arrive(ann, [])
    wait(17h + 45m)  // It's 22:45 in Manaus, and 23:45 in São Paulo.
    set_hours(meg, "America/Sao_Paulo", from_midnight)
    wait(10h)
    expect open_now(ann).shift.name == "Day"
  })
}

test "a report can be corrected until a later one is filed, even after a missing one" {
  play(() => {
    (_, ann, bo) = (open_store(), hired("Ann"), hired("Bo"))
    arrive(ann, [])
    wait(each(8h, 16h))
    correct_as(ann, 1, found([:coffee]), was: found([]))
    arrive(bo, [:trash])
    expect correct_as(ann, 1, found([:trash]), was: found([:coffee])) fails e
      and e.message == "The next cashier has filed their report, so yours is locked."
  })
}

test "a correction that races the next report is either saved and late, or refused" {
  play(() => {
    (meg, ann, bo) = (open_store(), hired("Ann"), hired("Bo"))
    arrive(ann, [])
    wait(8h, jumps: 1)
    simulate(only: [], () => {
      statuses = tasks.map_index(2, i => if i == 0 {
        ann.post_call(Server.check_in.correct(1, Edit.of(found([]), found([:trash])))).status()
      } else {
        bo.post_call(Server.check_in.file(2, found([:trash]))).status()
      })

      sheet = meg.send(Server.shifts.sheet(1))
      if statuses == [200, 200] {
        expect sheet.arrival?.findings == found([:trash]) and sheet.outcome is :report_late
      } else {
        expect statuses == [400, 200] and sheet.outcome.handover()?.verdict(:trash) == :let_slip
      }
    })
  })
}

test "when the clock is set back, nothing moves a later report, and its explanation can be read" {
  play(() => {
    (meg, ann, bo) = (open_store(), hired("Ann"), hired("Bo"))
    arrive(ann, [])
    wait(72h)
    arrive(bo, [])
    explain_as(bo, 10, "A jam")
    move_clock(-64h)

    expect open_now(ann).shift.number == 2
    expect arrive(ann, []) fails e and e.kind is :invalid
    expect set_hours(meg, "UTC", timetable.usual_shifts()) fails e
      and e.message == "The server's clock is behind the latest report, so try again later."
    expect meg.send(Server.inbox.list()).unread.map(letter => letter.thread.text) == ["A jam"]
    expect meg.send(Server.records.record(id_of(meg, "Bo"), :ever)).shifts.map(one => one.is_missed)
      == [false]
  })
}

test "a manager can open a shift whose report was filed just before the clock was set back" {
  play(() => {
    (meg, ann) = (open_store(), hired("Ann"))
    arrive(ann, [])
    wait(7h + 31m)
    arrive(meg, [:trash])
    move_clock(-5m)

    expect meg.send(Server.shifts.sheet(2)).is_mine
    expect meg.send(Server.problems.list(:ever)).map(it => it.origin?.cashier else "") == ["Ann"]
  })
}

test "a report that's refused because of the clock isn't said to have been filed already" {
  play(() => {
    (meg, ann) = (open_store(), hired("Ann"))
    wait(8h)
    arrive(meg, [])
    move_clock(-1h)

    expect arrive(ann, []) fails e
      and e.message == "The server's clock is behind the latest report, so yours wasn't filed."
  })
}

test "nobody is told to wait for a report that the clock will still keep them from filing" {
  play(() => {
    (meg, ann) = (open_store(), hired("Ann"))
    arrive(ann, [])
    wait(16h)
    arrive(meg, [])
    move_clock(-8h)
    expect open_now(ann).shift.number == 2 and open_now(ann).wait is none
  })
}

test "nobody else can correct a report, even a manager" {
  play(() => {
    (meg, ann, bo) = (open_store(), hired("Ann"), hired("Bo"))
    arrive(ann, [])
    for other in [meg, bo] {
      expect correct_as(other, 1, found([:trash]), was: found([])) fails e and e.kind is :not_found
    }
  })
}

test "a correction from a screen that's behind doesn't undo a newer one" {
  play(() => {
    (_, ann) = (open_store(), hired("Ann"))
    arrive(ann, [])
    correct_as(ann, 1, found([:coffee]), was: found([]))
    expect correct_as(ann, 1, found([:trash]), was: found([])) fails e
      and e.code == "changed_elsewhere"
  })
}

// ## Through the page

test "a cashier has to rate all four areas, and the next to look is told that it's done"
    with test_tabs {
  play(() => {
    _ = open_store()
    (ann, bo) = (hired("Ann").open_tab("/"), hired("Bo").open_tab("/"))
    expect ann.is_visible("Morning shift") and ann.count(css(".alert")) == 0
    expect ann.has_text(css("header p"), "Mon, Mar 1, 6:00")
    expect ann.has_text(
      css("form p"),
      "What's already poor never counts as your slip, and fixing it counts for you.",
    )
    ann.click("Shelves fine")
    ann.click("File as Ann")
    expect ann.count(css(".field-error")) == 3

    rate_all_fine(ann)
    ann.click("File as Ann")
    expect ann.is_visible("Your report is in. Have a good shift!")
    expect ann.has_text(css(".filed"), "The Afternoon report opens at 1:30")
    expect becomes_true(5s, () => bo.is_visible("Someone has already checked in for this shift."))
  })
}

test "a report is filed once, whatever the network does" with test_tabs {
  play(() => {
    _ = open_store()
    tab = hired("Ann").open_tab("/check-in")
    rate_all_fine(tab)
    tab.set_network(
      each(:lost_request(1), :lost_reply(1), :repeat(5s)),
      only: "/_calls/check_in/file",
    )
    tab.click("File as Ann")
    wait(45s)
    expect tab.is_visible("Your report is in. Have a good shift!")
    expect not tab.has_text(css("body"), "wasn't filed")
  })
}

test "a form that's left open warns that it's late, and then starts over for the next shift"
    with test_tabs {
  play(() => {
    _ = open_store()
    wait(7h + 29m)
    tab = hired("Ann").open_tab("/check-in")
    expect tab.has_text(css(".alert"), "will be marked late")
    rate_all_fine(tab)
    wait(2m)
    expect tab.is_visible("Afternoon shift") and not tab.is_checked("Shelves fine")
  })
}

test "a cashier who stays on is told when they can file" with test_tabs {
  play(() => {
    (_, ann) = (open_store(), hired("Ann"))
    arrive(ann, [])
    wait(each(7h + 30m, 8h + 29m))
    expect arrive(ann, []) fails e and e.kind is :invalid
    tab = ann.open_tab("/check-in")
    expect plain_texts(tab, ".filed p") == ["If you're staying on, you can file it at 2:30 PM."]
    expect tab.count(css("main form")) == 0 and tab.is_visible("Not Ann? Sign out")
  })
}

test "from half an hour in, the form comes back, and the report is a double that counts"
    with test_tabs {
  play(() => {
    (meg, ann) = (open_store(), hired("Ann"))
    arrive(ann, [])
    wait(8h + 29m)
    tab = ann.open_tab("/check-in")
    wait(63s)
    rate_all_fine(tab)
    tab.click("File as Ann")
    sheet = meg.send(Server.shifts.sheet(1))
    expect sheet.outcome is :judged(_) and sheet.is_double
  })
}

test "a new store asks its manager to set the hours, and its cashiers to wait" with test_tabs {
  play(() => {
    expect hired("Ann").open_tab("/").is_visible("You can check in once your manager has set them.")
    expect signed_in("meg").open_tab("/").is_visible("Set the hours")
  })
}

test "on a shared tablet, the next cashier signs the last one out and files as themselves"
    with test_tabs {
  play(() => {
    (_, ann, bo) = (open_store(), hired("Ann"), hired("Bo"))
    tab = ann.open_tab("/check-in")
    tab.click("Not Ann? Sign out")
    sign_in_by_form(tab, "bo", "a-password")
    rate_all_fine(tab)
    tab.click("File as Bo")
    expect open_now(bo).filer is :me
  })
}

test "on a phone, a long name fits the button that files the report" with test_tabs {
  play(() => {
    (meg, ann) = (open_store(), hired("Ann"))
    long_name = "María de los Ángeles Fernández-Villalobos"
    _ = meg.send(Server.people.rename(id_of(meg, "Ann"), Edit.of("Ann", long_name)))
    tab = ann.open_tab("/check-in")
    tab.resize(360, 800)
    expect not tab.overflows_horizontally("File as {long_name}")
  })
}

test "each question saves its own area" with test_tabs {
  play(() => {
    (_, ann, poor) = (open_store(), hired("Ann"), each(Area.shelves, :coffee, :trash, :register))
    tab = ann.open_tab("/check-in")
    rate_all_fine(tab)
    tab.click("{poor.label} poor")
    tab.type("Note (optional)", "A mess")
    tab.click("File as Ann")
    expect ann.send(Server.shifts.sheet(1)).arrival?.findings == found([poor], note: "A mess")
  })
}

test "a note is limited to 300 characters, and not bytes, and what's refused stays" with test_tabs {
  play(() => {
    bo = first_morning().bo
    wait_for(1, 14)
    tab = bo.open_tab("/check-in")
    rate_all_fine(tab)
    tab.type("Note (optional)", "é".repeat(301))
    tab.click("File as Bo")
    expect tab.texts(css(".field-error")) == ["Keep the note to 300 characters."]
    expect open_now(bo).filer is :nobody
    expect tab.value(css("textarea")) == "é".repeat(301) and tab.is_checked("Trash fine")

    tab.type(css("textarea"), "é".repeat(300))
    tab.click("File as Bo")
    expect bo.send(Server.shifts.sheet(2)).arrival?.findings == found([], note: "é".repeat(300))
  })
}
