// A reply is only ever shown as the answer to the words that it was written under.
import calls { Seen }
import test_tabs { css }
import server/scenarios { TestClient, kill, start }
import ./download { cells_in }
import ./explanations { explain_as }
import ./inbox { thread_of }
import ./main { play }
import ./people { id_of }
import ./records { Crew }
import ./roster { first_morning }

with scenarios

// With no `reply`, this only marks Ann's explanation as read.
fn answer(meg: TestClient, reply: Text?) {
  meg.send(Server.inbox.mark_read(Seen.of(thread_of(meg, 1)), reply))
}

// The Reply cell of Ann's shift, in her own download and in Meg's.
fn reply_cells(crew: Crew) -> List<Text> {
  asking = Server.download.record(id_of(crew.meg, "Ann"), :ever)
  [crew.ann, crew.meg].map(reader => copy cells_in(reader.send(asking).text)[0][19])
}

fn says_earlier(reader: TestClient, address: Str) -> Bool {
  tab = reader.open_tab(address)
  is_said = tab.has_text(css("main"), "to an earlier version")
  tab.close()
  is_said
}

fn expect_reply(crew: Crew, cell: Text, is_marked: Bool) {
  expect reply_cells(crew) == [cell, cell]
  expect says_earlier(crew.ann, "/shifts/1") == is_marked
  expect says_earlier(crew.meg, "/shifts/1") == is_marked
  expect says_earlier(crew.meg, "/explanations") == is_marked
}

test "a reply is marked once its explanation has changed, until there's a new one" with test_tabs {
  set_time_limit(2m)
  play(() => {
    (crew, marked) = (first_morning(), "(To an earlier version) That's excused")
    explain_as(crew.ann, 1, "Delivery came")
    answer(crew.meg, "That's excused")
    expect_reply(crew, "That's excused", false)

    explain_as(crew.ann, 1, "I left early for a film", was: "Delivery came")
    expect_reply(crew, marked, true)
    answer(crew.meg, none)
    expect_reply(crew, marked, true)
    kill()
    start([])
    expect_reply(crew, marked, true)
    explain_as(crew.ann, 1, "Delivery came", was: "I left early for a film")
    expect_reply(crew, marked, true)

    answer(crew.meg, "Not excused")
    expect_reply(crew, "Not excused", false)
  })
}
