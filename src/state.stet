// What the server saves. The tables are private to this module, whose parts are the only way in:
// access.stet reads them, changes.stet edits them, and rules.stet tests every edit.
// terms.stet lets the claims in other modules speak of them.
part access
part changes
part rules
part terms
part proofs/state

import calls
import unicode
import server/backend { Staff, User }
import server/members
import server/private_rows
import server/private_rows { Private }
import server/saved_state
import server/store
import ../share/period { Period }
import ../share/ratings { Findings }
import ../share/timetable
import ../share/timetable { ShiftPlan }
import ../share/verdicts { Outcome }
import ./judging
import ./report
import ./report { Report, Reports }
import ./roles
import ./roles { Role }
import ./schedule
import ./schedule { Hours, Schedule, days_after }

// A form shows the message that follows each `where`.
pub type UserName = Text
  where not it.is_blank() and it.char_count() <= 100, "Enter a name of up to 100 characters."

// What's left of a person's name without its capitals, what doesn't show, or extra blank space.
fn name_as_read(name: Str) -> Text {
  var shown = ""
  for c in name.chars {
    if is_blank_space(c) { shown.push(' ') } else if not is_unseen(c) { shown.push_char(c) }
  }

  unicode.name_key(unicode.words(shown).join(" "))
}

// Unicode doesn't call an empty Braille cell a space, but it's drawn as one.
fn is_blank_space(c: Char) -> Bool { c.is_space() or c == '\u{2800}' }

// U+FFFC stands for a picture or the like that was lost from pasted text.
fn is_unseen(c: Char) -> Bool {
  unicode.is_default_ignorable(c) or unicode.category(c) is :control | :format or c == '\u{fffc}'
}

pub type Words = Text where it.char_count() <= 1_000, "Keep it to 1,000 characters."

// `revision` goes up with each change.
pub data Explanation { text: Words, written_at: Moment, revision: Int }

// The revision of an explanation that a manager has read, and the latest reply to it.
// `was_reply_outdated` says that the reply is to a revision before that one. Readings that were
// saved before it was kept have none.
pub data Reading { revision: Int, reply: Reply?, was_reply_outdated: Bool? = none }
pub data Reply { manager_id: Text, text: Words, written_at: Moment }

// It has a reply, and the explanation has changed since that was written.
fn Reading.is_reply_outdated(self, explanation: Explanation) -> Bool {
  reply = @reply else return false
  if explanation.revision != @revision { return true }

  // An older reading has only the times to go by.
  @was_reply_outdated else (explanation.revision > 1 and explanation.written_at >= reply.written_at)
}

pub data PlaceIndexes { person: store.Index<Text> }

pub PlaceIndexes is store.Indexes<Int, Text> {
  fn add_keys(edit self, _shift: Int, person_id: Text) { @person.add(person_id) }
}

// The id of the person who's on each shift, by the shift's number. An empty place has no row.
pub type Places = store.Table<Int, Text, store.InMemory, PlaceIndexes>

pub type State {
  pub names: store.Table<Text, UserName> = store.Table(),  // by user id
  hours: store.Table<Int, Hours> = store.Table(),          // by the number of their first shift
  reports: Reports = store.Table(),
  places: Places = store.Table(),
  places_dropped: Int = 0,  // by the latest change of hours

  // The manager who last invited each user, by user id. The oldest invitations have none.
  inviters: store.Table<Text, Text> = store.Table(),

  // By shift. These may be personal, so each is private to the shift's cashier.
  explanations: store.Table<Int, Private<Explanation>> = store.Table(),
  readings: store.Table<Int, Private<Reading>> = store.Table(),
}

pub State is store.Tables

pub const database = saved_state.Database<State>.new()

// Users sign in with an email address that they've shown is theirs. Their session is in a cookie.
pub const store_options: saved_state.Options = saved_state.Options {
  members: members.Options {
    token_transport: :cookie,
    names: :confirmed_emails,
    // So that a manager who leaves can be removed by another.
    top_role: Role.manager.rank(),
  },
}

// This is none until a manager has set the hours.
pub fn State.schedule(self) -> Schedule? {
  claim if result is some(current) { current.is_made_of(@hours.entries()) }

  if @hours.size() > 0 { Schedule(@hours.all().to_list()) } else { none }
}

fn State.open_shift(self, now: Moment) -> Int? {
  claim result == @schedule()?.open_shift(now)
  claim if result is some(open) { @has_hours_by(open) }

  (try @schedule()).open_shift(now)
}

fn State.has_reports_from(self, shift: Int) -> Bool {
  report.latest_shift(@reports) is some(latest) and latest >= shift
}

// Such a shift has had its turn, whatever the clock says now.
fn State.is_on_record_from(self, shift: Int) -> Bool {
  @has_reports_from(shift) or @explanations.all().from(shift).limit(1).count() > 0
}

// Why someone can't file a report yet.
pub type Wait = staying_on | on_both_shifts | covering

// Whoever filed the last report would be rating their own work, so the next cashier gets first go.
// So does the person who's on the shift. Nobody waits for a report that a later one rules out.
fn State.wait_of(self, cashier_id: Str, schedule: Schedule, shift: Int, now: Moment) -> Wait? {
  filed_last = @reports.get(shift - 1)?.cashier_id == cashier_id
  is_on = @places.get(shift) == cashier_id
  if now >= schedule.opening_to_all(shift) or @is_locked(shift) { return none }
  if filed_last {
    return if is_on { Wait.on_both_shifts } else { Wait.staying_on }
  }

  if @places.has(shift) and not is_on { Wait.covering } else { none }
}

fn State.has_reports_by(self, cashier_id: Str) -> Bool {
  claim result == any shift: Int { @reports.row(shift)?.cashier_id == cashier_id }

  @reports.count_by(it => it.cashier, cashier_id) > 0
}

fn State.has_places_for(self, person_id: Str) -> Bool {
  claim result == any shift: Int { @places.row(shift) == person_id }

  @places.count_by(it => it.person, person_id) > 0
}

// The shifts that someone is on, from `first` on.
fn State.places_from(self, person_id: Str, first: Int) -> List<Int> {
  claim result.strictly_sorted((a, b) => a < b)
  claim every shift: Int {
    result.has(shift) == (shift >= first and @places.row(shift) == person_id)
  }

  @places.all_with_key(it => it.person, person_id).from(first).keys()
}

// A place is fixed once its shift has started or has a report.
pub fn State.can_change_place(self, schedule: Schedule, shift: Int, now: Moment) -> Bool {
  open = schedule.open_shift(now)
  is_to_come = shift > open or (shift == open and now < schedule.start_of(shift))
  is_to_come and not @is_on_record_from(shift)
}

// Any later report locks this one, so a missing report doesn't leave it open for good.
pub fn State.is_locked(self, shift: Int) -> Bool {
  claim result == @has_later_report(shift)

  report.latest_shift(@reports) is some(latest) and latest > shift
}

// Where the store's records begin. The shifts before its first report aren't counted as missing.
pub fn State.first_shift(self, open_shift: Int) -> Int {
  claim if @reports.size() > 0 { @reports.row(result) is not none } else { result == open_shift }
  claim every shift: Int {
    if @reports.row(shift) is not none { result <= shift }
  }

  @reports.all().limit(1).keys().first() else open_shift
}

// The person who was on a shift whose report is missing.
fn State.misser(self, shift: Int, open_shift: Int) -> Text? {
  claim every id: Text { (result == id) == @has_missed(id, shift, open_shift) }

  if @reports.has(shift) or not @first_shift(open_shift) <= shift < open_shift { return none }
  @places.get(shift)
}

// The person who was on a shift whose report someone else filed.
fn State.covered(self, shift: Int) -> Text? {
  claim result == if @is_cover(shift) { @places.row(shift) } else { none }

  id = try @places.get(shift)
  if (try @reports.get(shift)).cashier_id == id { none } else { id }
}

// The shifts that a screen covers, from `first` through `last`, and the one that's open now.
pub data Span { schedule: Schedule, first: Int, last: Int, open: Int }

pub fn State.span(self, period: Period, now: Moment) -> Span? {
  claim result?.open == @open_shift(now) and identical(result?.schedule, @schedule())

  // "All time" leaves out no report.
  claim if period is :ever and result is some(span) { span.first == @first_shift(span.open) }

  current = try @schedule()
  open = current.open_shift(now)
  var first = @first_shift(open)
  if period.days is some(days) {
    first = max(first, current.first_shift_from(days_after(current.shift(open).day, 1 - days)))
  }

  Span { schedule: current, first, last: report.last_on_record(@reports, open), open }
}
