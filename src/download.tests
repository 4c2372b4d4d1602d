import test_tabs { css }
import server/scenarios { TestClient, anonymous, wait }
import ./helpers {
  Crew, answer, arrive, cells_in, correct_as, explain_as, first_morning, hired, id_of, open_store,
  put_on, signed_in, wait_for,
}
import ./inbox
import ./main { play }
import ./people
import ./samples { found, march }

with scenarios

// Each row has its cells joined by commas, with bars around each area's three.
fn rows_in(file: Str) -> List<Text> {
  cells_in(file).map(row => {
    "{row[..15].chunks(3).map(three => three.join(",")).join(" | ")} | {row[15..].join(",")}"
  })
}

fn rows_for(meg: TestClient, name: Str) -> List<Text> {
  rows_in(meg.send(Server.download.record(id_of(meg, name), :month)).text)
}

fn own_rows(cashier: TestClient) -> List<Text> {
  rows_in(cashier.send(Server.download.record(none, :month)).text)
}

test "a judged shift's row has both ratings and the verdict for each area" {
  play(() => {
    (meg, ann, bo) = (open_store(), hired("Ann"), hired("Bo"))
    arrive(ann, [:trash], note: "Bins overflowing")
    wait_for(1, 14)
    arrive(bo, [:coffee], note: "The pot is cold")
    judged = "2027-03-01,Morning,Judged | Fine,Fine,Kept up | Fine,Poor,Let slip | Poor,Fine,Fixed | Fine,Fine,Kept up"
    expect rows_for(meg, "Ann") == ["{judged} | ,Bo,Bins overflowing,,"]

    // She isn't told who rated her shift.
    expect own_rows(ann) == ["{judged} | ,,Bins overflowing,,"]
  })
}

// Bo is on both Afternoons. Cy covers Monday's, and nobody files again until Tuesday's Night.
fn covered_then_missed() -> Crew {
  crew = first_morning()
  for day in [1, 2] { put_on(crew.meg, "Bo", day, "Afternoon") }
  wait_for(1, 14, minute: 30)
  arrive(crew.cy, [])
  wait_for(1, 22)
  arrive(crew.ann, [])
  wait_for(2, 22)
  arrive(crew.cy, [:trash])
  crew
}

const all_kept_up = "Fine,Fine,Kept up | Fine,Fine,Kept up | Fine,Fine,Kept up | Fine,Fine,Kept up"

test "a manager's download names whom a shift covered, and says how a missed one was left" {
  play(() => {
    meg = covered_then_missed().meg
    expect rows_for(meg, "Cy") == [
      "2027-03-01,Afternoon,Judged | {all_kept_up} | Bo,Ann,,,",
      "2027-03-02,Night,Awaiting next report | Fine,, | Fine,, | Poor,, | Fine,, | ,,,,",
    ]
    expect rows_for(meg, "Bo")
      == ["2027-03-02,Afternoon,Missed report | ,Fine, | ,Fine, | ,Poor, | ,Fine, | ,Cy,,,"]

    // A later report isn't the next one.
    expect rows_for(meg, "Ann")[1]
      == "2027-03-01,Night,Next report missing | Fine,, | Fine,, | Fine,, | Fine,, | ,,,,"
  })
}

test "a cashier's download names nobody else, and has no report for a shift that they missed" {
  play(() => {
    crew = covered_then_missed()
    explain_as(crew.bo, 5, "I was ill.")
    expect own_rows(crew.cy)[0] == "2027-03-01,Afternoon,Judged | {all_kept_up} | ,,,,"
    expect own_rows(crew.bo)
      == ["2027-03-02,Afternoon,Missed report | ,, | ,, | ,, | ,, | ,,,I was ill.,"]

    wait_for(3, 6, minute: 30)
    arrive(crew.cy, [])
    expect own_rows(crew.cy)[1].ends_with(" | ,Cy,,,")
  })
}

test "an unjudged shift's row has its ratings as last corrected, and no verdicts" {
  play(() => {
    crew = first_morning()
    wait_for(1, 6, minute: 20)
    correct_as(crew.ann, 1, found([:shelves, :trash], note: " \n"), was: found([:trash]))
    wait_for(1, 15, minute: 30)
    arrive(crew.bo, [])
    expect rows_for(crew.meg, "Ann") == [
      "2027-03-01,Morning,Next report late | Poor,Fine, | Fine,Fine, | Poor,Fine, | Fine,Fine, | ,Bo,,,",
    ]
    expect rows_for(crew.meg, "Bo")[0].starts_with("2027-03-01,Afternoon,Report late | Fine,, |")
  })
}

test "a download leaves an explanation unread, and shows it and its reply whole, as text" {
  play(() => {
    (crew, typed) = (first_morning(), "=1+1, \"really\"\nThe café was busy")
    wait_for(1, 7)
    explain_as(crew.ann, 1, typed)
    start = "2027-03-01,Morning,Awaiting next report | Fine,, | Fine,, | Poor,, | Fine,,"
    expect rows_for(crew.meg, "Ann") == ["{start} | ,,,'{typed},"]
    expect crew.meg.send(Server.inbox.list()).unread.map(letter => letter.thread.shift) == [1]

    answer(crew.meg, 1, "@Ann thanks")
    expect own_rows(crew.ann) == ["{start} | ,,,'{typed},'@Ann thanks"]
  })
}

test "someone with no shifts gets just the heading, and a visitor or another cashier gets no file" {
  play(() => {
    (meg, di) = (first_morning().meg, hired("Di"))
    expect own_rows(di).is_empty()
    anns = Server.download.record(id_of(meg, "Ann"), :ever)
    expect anonymous().send(anns) fails e and e.kind is :signed_out
    expect di.send(anns) fails e and e.kind is :not_found
    expect meg.send(Server.download.record("nobody", :ever)) fails e and e.kind is :not_found
  })
}

test "a file is named for its person and the store's date, or UTC's until the hours are set" {
  play(() => {
    (meg, _) = (signed_in("meg"), hired("Ann"))
    anns = Server.download.record(id_of(meg, "Ann"), :week)
    wait_for(1, 23, minute: 59)
    expect meg.send(anns).file_name == "Ann 2027-03-02.csv" and rows_for(meg, "Ann").is_empty()
    _ = open_store()
    expect meg.send(anns).file_name == "Ann 2027-03-01.csv"
    wait_for(2, 0)
    expect meg.send(anns).file_name == "Ann 2027-03-02.csv"
  })
}

// ## The button

test "a cashier's button saves their own record, with its letters and its mark intact"
    with test_tabs {
  play(() => {
    crew = first_morning()
    explain_as(crew.ann, 1, "The café was busy")
    tab = crew.ann.open_tab("/record")
    tab.resize(360, 800)
    expect not tab.overflows_horizontally(css("html"))
    tab.click("Download")
    expect tab.downloads().map(file => file.name) == ["Ann 2027-03-01.csv"]
    expect cells_in(tab.downloads()[0].text()).map(row => row[18]) == ["The café was busy"]
  })
}

test "a manager's button saves all of the chosen period, even for someone who is disabled"
    with test_tabs {
  set_time_limit(2m)
  play(() => {
    _ = first_morning()
    for day in 2..=40 {
      wait_for(day, 6)
      arrive(signed_in("ann"), [])  // One session wouldn't last that long.
    }

    wait_for(40, 7)
    meg = signed_in("meg")
    id = id_of(meg, "Ann")
    meg.send(Server.people.set_disabled(id, true))
    tab = meg.open_tab("/people/{id}")
    for i, (period, first_day) in [("7 days", 34), ("4 weeks", 13), ("All time", 1)] {
      tab.click(period)
      tab.click("Download")
      file = tab.downloads()[i]
      expect file.name == "Ann 2027-04-09.csv"
      expect cells_in(file.text()).map(row => row[0])
        == march(first_day).through(march(40)).map(day => "{day}")
    }

    expect tab.downloads().map(file => cells_in(file.text()).size) == [7, 28, 40]
  })
}

test "a screen whose session has ended saves no file" with test_tabs {
  play(() => {
    crew = first_morning()
    tab = crew.ann.open_tab("/record")
    tab.set_network(:offline)
    crew.meg.send(Server.people.set_disabled(id_of(crew.meg, "Ann"), true))
    tab.click("Download")
    tab.set_network(:ok)
    wait(1m)
    expect tab.is_visible(css("[aria-label='Sign in again']")) and tab.downloads().is_empty()
  })
}

// ## Whatever is typed

const pieces = "=+-@\"',;\t\r\n \u{a0}\u{0}\u{feff}é1A("

fn row_saying(text: Text, is_outdated: Bool = false) -> Row {
  six = time.TimeOfDay { hour: 6, minute: 0, second: 0, ms: 0 }
  Row {
    shift: Shift { number: 1, day: march(1), name: text, starts: six, ends: six },
    outcome: :awaiting_next_report,
    found: none,
    left: none,
    covered_for_name: text,
    next_cashier: text,
    note: text,
    explanation: text,
    reply: ReplyCell { text, is_outdated },
  }
}

test "no text breaks a row, is lost, or begins a formula" (choices: List<List<u8>>) {
  chars = pieces.chars.list()
  texts = choices.map(picks => picks.map(pick => "{chars[Int(pick) % chars.size]}").join(""))
  rows = cells_in(csv_of(texts.map(text => row_saying(text))))
  expect rows.size == texts.size
  for i, row in rows {
    typed = texts[i].replace("\u{0}", "")
    for cell in [row[1]] + row[15..] {
      expect not could_run(cell)
      expect [typed, unicode.trim(typed)].has(csv.unescape_formula(cell))
    }
  }
}

// A plus or a minus with nothing to work on, as in "-,", is only text.
fn could_run(cell: Str) -> Bool {
  match unicode.trim(cell.replace("\u{0}", "")).bytes {
    ['=' | '@', ..] => true
    ['+' | '-', ..] => ["1", "A", "é", "(", "\""].any(operand => cell.contains(operand))
    else => false
  }
}

test "a formula isn't run from behind a space or a NUL" {
  (typed, shown) = each((" =", "'="), (" -A1", "'-A1"), ("\u{0}=1+1", "'=1+1"), (" Hi", " Hi"))
  expect cells_in(csv_of([row_saying(typed)]))[0][17] == shown
}

test "the mark goes before an outdated reply, and a formula further in is still kept from running" {
  (typed, shown) = each(("=1+1", "=1+1"), ("\n=1+1", "=1+1"), ("No;=1+1", "No;'=1+1"))
  row = row_saying(typed, is_outdated: true)
  expect cells_in(csv_of([row]))[0][19] == "(To an earlier version) {shown}"
}

test "a day is left as a date, and a name that looks like one stays a name" {
  expect cells_in(csv_of([row_saying("6-2")]))[0][..2] == ["2027-03-01", "'6-2"]
}

test "some text that a spreadsheet could convert gets an apostrophe, and some doesn't" {
  for text in ["10:30", "1.50", "007"] {
    expect cells_in(csv_of([row_saying(text)]))[0][17] == "'{text}"
  }

  for text in ["March 3", "6 AM", "12"] {
    expect cells_in(csv_of([row_saying(text)]))[0][17] == text
  }
}
