// Every helper that several files' scenes use. A scene runs inside `play`, from main.tests, and
// samples.tests has the plain values.
import calls { Edit, Seen }
import csv
import test_tabs { BrowserTab, css }
import server/scenarios {
  Checkpoint, TestClient, anonymous, as_user, becomes_true, checkpoint, last_as_reply, wait,
}
import ../share/ratings { Area, Findings }
import ../share/timetable
import ../share/timetable { ShiftPlan }
import ./account
import ./check_in { CheckIn }
import ./explanations { Thread, Words }
import ./hours { Timetable }
import ./inbox
import ./people
import ./reset
import ./roles { Role }
import ./roster { Slot }
import ./samples { found, march }
import ./shifts

// ## Stores to start from

// Sets the usual hours, and returns the manager. A scene starts on Monday, March 1, just after
// 06:00 in São Paulo. So shift 1 has just begun, and each wait of eight hours brings the next.
pub fn open_store() -> TestClient {
  meg = signed_in("meg")
  set_hours(meg, "America/Sao_Paulo", timetable.usual_shifts())
  meg
}

pub data Crew { meg: TestClient, ann: TestClient, bo: TestClient, cy: TestClient }

// An open store with three cashiers, in which nobody has filed yet.
pub fn new_crew() -> Crew {
  Crew { meg: open_store(), ann: hired("Ann"), bo: hired("Bo"), cy: hired("Cy") }
}

// It's Monday, March 1, just after 06:00, and Ann has filed with only the trash poor.
pub fn first_morning() -> Crew {
  crew = new_crew()
  arrive(crew.ann, [:trash])
  crew
}

// Bo misses Monday's Afternoon, and Cy files Night's report with a note.
pub fn bo_misses() -> Crew {
  crew = first_morning()
  put_on(crew.meg, "Bo", 1, "Afternoon")
  wait_for(1, 22)
  arrive(crew.cy, [:coffee], note: "The pot is cracked")
  crew
}

// Ann works mornings, Bo afternoons and Cy nights, from Monday until Wednesday night has begun.
// Several screens' tests have worked out their answers from this.
pub fn three_days() -> Crew {
  crew = new_crew()
  arrive(crew.ann, [])
  take_over(crew.bo, [:trash])
  take_over(crew.cy, [:coffee, :trash])

  take_over(crew.ann, [:register])
  take_over(crew.bo, [:coffee])
  wait(8h)  // Cy forgets Tuesday night's report.

  take_over(crew.ann, [:shelves])
  take_over(crew.bo, [:shelves, :trash])
  take_over(crew.cy, [:trash, :register])
  crew
}

// ## People

// The settings in `play` add a manager, who is `signed_in("meg")`.
pub fn signed_in(name: Str) -> TestClient {
  signing_in = Server.account.sign_in("{name}@example.com", "a-password")
  as_user(name).with_login(anonymous().post_call(signing_in))
}

// Returns someone whom the manager has invited, and who has chosen a password.
pub fn hired(name: Str, role: Role = :cashier) -> TestClient {
  (meg, since) = (signed_in("meg"), checkpoint())
  meg.send(Server.people.invite(name, "{name.lower_ascii()}@example.com", role))
  anonymous().send(Server.reset.set_password(mailed_code(name, since), "a-password"))
  signed_in(name)
}

pub fn id_of(manager: TestClient, name: Str) -> Text {
  everyone = manager.send(Server.people.list())
  copy (everyone.first_where(person => person.name == name) else panic("not listed")).id
}

// Returns the code that ends the link in the newest mail to them.
pub fn mailed_code(name: Str, since: Checkpoint) -> Text {
  to_them: Text = "MAIL {name.lower_ascii()}@example.com"
  expect becomes_true(20s, () => not since.outgoing_calls(to_them).is_empty())
  line = copy last_as_reply(since.outgoing_calls(to_them)).body.lines()[0]
  Text(line.cut('#').1 else line)
}

pub fn sign_in_by_form(tab: BrowserTab, name: Str, password: Str) {
  tab.type("Email", "{name}@example.com")
  tab.type("Password", password)
  tab.click("Sign in")
}

// ## Hours and the roster

pub fn set_hours(manager: TestClient, zone: Str, shifts: List<ShiftPlan>) {
  was = manager.send(Server.hours.current())
  _ = manager.send(Server.hours.set(Edit.of(was, Timetable { zone: Text(zone), shifts })))
}

// Waits until the store's clock shows this time, on this day of March.
pub fn wait_for(day: Int, hour: Int, minute: Int = 0) {
  wait(march(day).start_of_day() + 1h * (hour + 3) + 1m * minute - Clock.now(), jumps: 1)
}

// With no `name`, this empties the place.
pub fn put_on(meg: TestClient, name: Str?, day: Int, shift_name: Str) {
  slot = Slot { day: march(day), shift_name }
  meg.send(Server.roster.put(slot, name.map(it => id_of(meg, it))))
}

pub fn put_on_day(meg: TestClient, names: [Str], day: Int) {
  for i, usual in timetable.usual_shifts() { put_on(meg, names[i], day, usual.name) }
}

// Who is on each of a day's shifts, with a dash for nobody.
pub fn planned(meg: TestClient, day: Int) -> Text {
  days = meg.send(Server.roster.week(march(day)))?.days else []
  shown = days.first_where(it => it.day == march(day)) else panic("that isn't on the roster")
  shown.places.map(place => place.holder?.name else "-").join(" ")
}

// ## Reports

pub fn open_now(cashier: TestClient) -> CheckIn {
  cashier.send(Server.check_in.current()) else panic("the hours aren't set")
}

// Files the report that's open now.
pub fn arrive(cashier: TestClient, poor: [Area], note: Str = "") {
  cashier.send(Server.check_in.file(open_now(cashier).shift.number, found(poor, note: note)))
}

pub fn take_over(cashier: TestClient, poor: [Area]) {
  wait(8h)
  arrive(cashier, poor)
}

// `was` is what the cashier's screen showed. With none, that's what the report says now.
pub fn correct_as(cashier: TestClient, shift: Int, findings: Findings, was: Findings? = none) {
  shown = was
    else cashier.send(Server.shifts.sheet(shift)).arrival?.findings
    else panic("that shift has no report")
  _ = cashier.send(Server.check_in.correct(shift, Edit.of(shown, findings)))
}

pub fn rate_all_fine(tab: BrowserTab) {
  for area in Area.all { tab.click("{area.label} fine") }
}

// ## Explanations

pub fn explain_as(cashier: TestClient, shift: Int, text: Words, was: Words = "") {
  _ = cashier.send(Server.explanations.explain(shift, Edit.of(was, text)))
}

pub fn thread_of(reader: TestClient, shift: Int) -> Thread {
  reader.send(Server.explanations.thread(shift)) else panic("there's no explanation")
}

// With no `reply`, this only marks the explanation as read.
pub fn answer(manager: TestClient, shift: Int, reply: Text?) {
  manager.send(Server.inbox.mark_read_and_reply(Seen.of(thread_of(manager, shift)), reply))
}

// ## Reading screens and downloads

// A time's AM or PM follows a narrow space, which is hard to see in a test.
pub fn plain_texts(tab: BrowserTab, selector: Str) -> List<Text> {
  tab.texts(css(selector)).map(text => text.replace("\u{202f}", " "))
}

// Opens a screen, reads it and closes it, so that no tab is left to follow what happens next.
pub fn glance(reader: TestClient, address: Str, selector: Str) -> List<Text> {
  tab = reader.open_tab(address)
  texts = plain_texts(tab, selector)
  tab.close()
  texts
}

// Each row of the table, with its cells joined by bars.
pub fn rows(tab: BrowserTab) -> List<Text> {
  cells = tab.texts(css("table:not(.heat-map) tbody td"))
  cells.chunks(tab.count(css("table:not(.heat-map) thead th"))).map(row => row.join(" | "))
}

// Reads a file as a spreadsheet would, and returns the cells of each row after the heading.
pub fn cells_in(file: Str) -> List<List<Text>> {
  expect file.starts_with("\u{feff}")
  all = csv.rows(file, ',')
  expect all[0] == [
    "Day", "Shift", "Status",
    "Shelves found", "Shelves left", "Shelves verdict",
    "Coffee station found", "Coffee station left", "Coffee station verdict",
    "Trash found", "Trash left", "Trash verdict",
    "Register found", "Register left", "Register verdict",
    "Covered for", "Next cashier", "Note", "Explanation", "Reply",
  ]
  expect all.all(row => row.size == 20)
  all[1..]
}
