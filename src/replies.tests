// A reply is only ever shown as the answer to the words that it was written under.
import random
import test_tabs { css }
import server/scenarios { kill, move_clock, start }
import ./download
import ./helpers { Crew, answer, cells_in, explain_as, first_morning, glance, id_of, wait_for }
import ./main { play }

with scenarios

// The Reply cell of Ann's shift, in her own download and in Meg's.
fn reply_cells(crew: Crew) -> List<Text> {
  asking = Server.download.record(id_of(crew.meg, "Ann"), :ever)
  [crew.ann, crew.meg].map(reader => copy cells_in(reader.send(asking).text)[0][19])
}

fn expect_reply(crew: Crew, cell: Text, is_marked: Bool) {
  expect reply_cells(crew) == [cell, cell]
  screens = [
    glance(crew.ann, "/shifts/1", "main"),
    glance(crew.ann, "/record", "main"),
    glance(crew.meg, "/shifts/1", "main"),
    glance(crew.meg, "/explanations", "main"),
  ]
  for screen in screens {
    expect screen[0].contains("to an earlier version") == is_marked
  }
}

test "a reply is marked once its explanation has changed, until there's a new one" with test_tabs {
  set_time_limit(2m)
  play(() => {
    (crew, marked) = (first_morning(), "(To an earlier version) That's excused")
    explain_as(crew.ann, 1, "Delivery came")
    answer(crew.meg, 1, "That's excused")
    expect_reply(crew, "That's excused", false)

    explain_as(crew.ann, 1, "I left early for a film", was: "Delivery came")
    expect_reply(crew, marked, true)
    answer(crew.meg, 1, none)
    expect_reply(crew, marked, true)
    kill()
    start([])
    expect_reply(crew, marked, true)
    explain_as(crew.ann, 1, "Delivery came", was: "I left early for a film")
    expect_reply(crew, marked, true)

    answer(crew.meg, 1, "Not excused")
    expect_reply(crew, "Not excused", false)
  })
}

test "a manager who has only read the new words can still answer them" with test_tabs {
  play(() => {
    crew = first_morning()
    explain_as(crew.ann, 1, "Delivery came")
    answer(crew.meg, 1, "That's excused")
    explain_as(crew.ann, 1, "I left early for a film", was: "Delivery came")
    office = crew.meg.open_tab(each("/explanations", "/shifts/1"))
    office.click("Mark as read")
    office.type("Your reply", "Not excused")
    office.click("Reply")
    expect office.texts(css(".reply p")) == ["Not excused"] and not office.is_visible("Reply")
  })
}

test "checking in says that the reply on your last shift was to an earlier version" with test_tabs {
  play(() => {
    crew = first_morning()
    explain_as(crew.ann, 1, "Delivery came")
    answer(crew.meg, 1, "That's excused")
    wait_for(1, 22)
    expect crew.ann.open_tab("/check-in").is_visible("Manager replied")
    explain_as(crew.ann, 1, "I left early for a film", was: "Delivery came")
    expect crew.ann.open_tab("/check-in").is_visible("Manager replied to an earlier version")
  })
}

test "on a phone, that badge fits a record's row" with test_tabs {
  play(() => {
    crew = first_morning()
    explain_as(crew.ann, 1, "Delivery came")
    answer(crew.meg, 1, "That's excused")
    explain_as(crew.ann, 1, "I left early for a film", was: "Delivery came")
    tab = crew.ann.open_tab("/record")
    tab.resize(360, 900)
    expect not tab.overflows_horizontally(css("div:has(> table), td"))
  })
}

// The clock jumps both ways, since the order of events mustn't be read from their times.
test "whatever happens, a reply is marked just if the words have changed since it was sent" (
  seed: u32,
) with test_tabs {
  set_time_limit(5m)
  play(() => {
    crew = first_morning()
    wait_for(1, 12)
    var rng = random.new(seed), words = "Reason 0", reply = "", has_changed = false
    explain_as(crew.ann, 1, words)
    for step in 1..=40 {
      match rng.below(5) {
        0 | 1 => {
          typed = "Reason {rng.below(2)}"
          explain_as(crew.ann, 1, typed, was: words)
          if typed != words and reply != "" { has_changed = true }
          words = typed
        }
        2 => {
          reply = "Reply {rng.below(2)}"
          answer(crew.meg, 1, reply)
          has_changed = false
        }
        3 => answer(crew.meg, 1, if rng.below(2) == 0 { none } else { some(" ") })
        else => move_clock(1m * (rng.below(15) - 10))
      }

      cell = if has_changed { "(To an earlier version) {reply}" } else { copy reply }
      expect reply_cells(crew) == [cell, cell]
      if step == 40 { expect_reply(crew, cell, has_changed) }
    }
  })
}

const noon = Moment.epoch() + 12h

// An older release saved no `was_reply_outdated`.
test "an older reply is outdated if its explanation has changed since, read or not" {
  (revision, written_at, revision_read, is_outdated) = each(
    (1, noon - 1h, 1, false),
    (1, noon + 1h, 1, false),  // The clock was set back before the reply.
    (2, noon - 1h, 2, false),
    (2, noon - 1h, 1, true),  // The clock was set back before the change.
    (2, noon + 1h, 1, true),
    (2, noon + 1h, 2, true),
    (2, noon, 2, true),
  )
  reply = Reply { manager_id: "meg", text: "That's excused", written_at: noon }
  explanation = Explanation { text: "A film", written_at, revision }
  expect Reading { revision: revision_read, reply }.is_reply_outdated(explanation) == is_outdated
  expect not Reading { revision: revision_read, reply: none }.is_reply_outdated(explanation)
}
