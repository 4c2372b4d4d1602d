import test_tabs { css }
import server/scenarios { becomes_true }
import ./helpers {
  answer, arrive, explain_as, first_morning, glance, hired, open_store, rows, thread_of, three_days,
  wait_for,
}
import ./main { play }

with scenarios

test "a manager replies to an explanation, and its cashier sees that" with test_tabs {
  play(() => {
    crew = three_days()
    explain_as(crew.bo, 8, "The printer jammed.")
    office = crew.meg.open_tab("/explanations")
    expect office.texts(css("nav .badge")) == ["1"]
    expect office.texts(css(".letter .verdict")) == ["Trash: Inherited", "Register: Let slip"]
    office.type("Your reply", "A new one is coming.")
    office.click("Reply")
    expect office.is_visible("There's nothing new to read.")
      and office.count(css("nav .badge")) == 0
    expect office.texts(css(".letter .reply p")) == ["A new one is coming."]

    tab = crew.bo.open_tab("/record")
    expect rows(tab)[0].ends_with("Manager replied")
    tab.click("Wed, Mar 3 · Afternoon")
    expect tab.has_text(css(".reply"), "Your manager replied")
    expect tab.texts(css(".reply p")) == ["A new one is coming."] and not tab.is_visible("Reply")
  })
}

test "an explanation and its reply give their times, and only managers see who replied"
    with test_tabs {
  play(() => {
    (crew, max) = (first_morning(), hired("Max", :manager))
    wait_for(1, 7)
    explain_as(crew.ann, 1, "A delivery came.")
    expect glance(crew.ann, "/shifts/1", ".explanation small")
      == ["Written at 7:00 AM · Not read yet"]

    wait_for(1, 9)
    answer(max, 1, "Noted")
    expect glance(crew.meg, "/shifts/1", ".explanation small")
      == ["Written at 7:00 AM · Read", "Max replied at 9:00 AM"]
    expect glance(crew.ann, "/shifts/1", ".explanation small")
      == ["Written at 7:00 AM · Read", "Your manager replied at 9:00 AM"]
  })
}

test "the inbox has every unread explanation, and then the twenty newest that were read"
    with test_tabs {
  set_time_limit(2m)
  play(() => {
    crew = first_morning()
    for day in 2..=23 {
      wait_for(day, 6)
      arrive(crew.ann, [])
    }

    for day in 1..=23 {
      morning = 3 * day - 2
      explain_as(crew.ann, morning, "March {day}")
      if day > 1 { answer(crew.meg, morning, none) }
    }

    var wanted: List<Text> = ["March 1", "Recently read"]
    for day in reverse 4..=23 { wanted.push("March {day}") }
    expect glance(crew.meg, "/explanations", "main :is(h2, .quote)") == wanted
    expect glance(crew.meg, "/shifts/4", ".explanation .quote") == ["March 2"]
  })
}

test "a changed explanation is unread again, and marking it as read keeps the reply"
    with test_tabs {
  play(() => {
    crew = three_days()
    explain_as(crew.bo, 8, "A jam")
    answer(crew.meg, 8, "Thanks")
    office = crew.meg.open_tab("/explanations")
    explain_as(crew.bo, 8, "Two jams", was: "A jam")
    expect becomes_true(5s, () => office.is_visible("Mark as read"))
    office.click("Mark as read")
    expect not thread_of(crew.bo, 8).is_unread and thread_of(crew.bo, 8).reply?.text == "Thanks"
  })
}

test "marking an explanation as read can't throw away a reply that's been typed" with test_tabs {
  play(() => {
    crew = three_days()
    explain_as(crew.bo, 8, "A jam")
    office = crew.meg.open_tab("/explanations")
    office.type("Your reply", "A new one is coming.")
    if office.is_enabled("Mark as read") { office.click("Mark as read") }
    expect office.value("Your reply") == "A new one is coming."

    office.type("Your reply", "")
    office.click("Mark as read")
    expect not thread_of(crew.bo, 8).is_unread
  })
}

test "whichever button is pressed, a typed reply is sent or stays on the screen" with test_tabs {
  play(() => {
    (meg, bo) = (open_store(), hired("Bo"))
    arrive(bo, [])
    explain_as(bo, 1, "A jam")
    if each(false, true) {
      answer(meg, 1, "Thanks")
      explain_as(bo, 1, "Two jams", was: "A jam")
    }

    office = meg.open_tab(each("/explanations", "/shifts/1"))
    office.type("Your reply", "On its way")
    if each(false, true) { office.reload() }

    buttons = office.texts(css("main button"))
    button = buttons[each(0..buttons.size)]
    if office.is_enabled(button) { office.click(button) }
    expect thread_of(bo, 1).reply?.text == "On its way" or office.screen().contains("On its way")
  })
}

test "a reply from a screen that's behind is refused, and so is a cashier's" {
  play(() => {
    (crew, max) = (three_days(), hired("Max", :manager))
    explain_as(crew.bo, 8, "A jam")
    first = Seen.of(thread_of(crew.meg, 8))
    expect crew.bo.send(Server.inbox.mark_read_and_reply(first, "Well done, me")) fails e
      and e.kind is :forbidden

    explain_as(crew.bo, 8, "Two jams", was: "A jam")
    expect crew.meg.send(Server.inbox.mark_read_and_reply(first, none)) fails e
      and e.code == "changed_elsewhere"

    second = Seen.of(thread_of(crew.meg, 8))
    max.send(Server.inbox.mark_read_and_reply(second, "I'll call them."))
    expect crew.meg.send(Server.inbox.mark_read_and_reply(second, "Ignore it.")) fails e
      and e.code == "changed_elsewhere"
  })
}
