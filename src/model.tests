// Plays random weeks in the store, and compares the server with a plain model of NOTES.md. The
// model calls none of the server's code. It covers what the proofs take as given: which shift is
// open, each shift's day and name, and where a period begins.
import calls { Edit }
import random
import server/scenarios { TestClient, kill, move_clock, start, wait }
import ../share/period { Period }
import ../share/ratings { Area }
import ../share/tally { Tally }
import ../share/timetable { plan }
import ../share/verdicts { Verdict }
import ./check_in
import ./download
import ./explanations
import ./helpers { answer, cells_in, hired, id_of, open_store, put_on, set_hours }
import ./inbox
import ./main { play }
import ./overview
import ./problems
import ./records
import ./roster
import ./samples { found, march }
import ./shift_log { Entry }
import ./shifts

const cashier_names: [Str] = ["Ann", "Bo", "Cy"]
const shift_names: [Str] = ["Morning", "Afternoon", "Night"]

// The minutes after a shift's start at which things happen. Each limit has one on either side.
const minutes: [Int] = [-29, 0, 29, 30, 59, 61, 420]

data Filed { cashier: Int, poor: List<Area>, is_late: Bool, note: Text = "" }
data Explained { cashier: Int, text: Text, is_unread: Bool = true }
data Replied { text: Text, has_changed_since: Bool = false }

// How the manager spelled the day's three shifts, from some day on.
data Spelling { first_day: Int, names: List<Text> }

// Shift 1 is a Monday morning, and is always reported on. `minute` counts from the open shift's
// start.
data Model {
  open: Int = 1,
  minute: Int = 0,
  reports: Map<Int, Filed> = Map(),
  places: Map<Int, Int> = Map(),
  explanations: Map<Int, Explained> = Map(),
  replies: Map<Int, Replied> = Map(),
  spellings: List<Spelling> = [],
}

fn Model.minutes_into(self, shift: Int) -> Int { (@open - shift) * 480 + @minute }

fn day_of(shift: Int) -> Int { (shift - 1) / 3 }

fn Model.shift_name(self, shift: Int) -> Text {
  spelling = @spellings.last_where(it => it.first_day <= day_of(shift))
  spelling?.names[(shift - 1) % 3] else shift_names[(shift - 1) % 3]
}

fn Model.shifts_in(self, period: Period) -> List<Int> {
  List
    .filled_by(@open, i => i + 1)
    .filter(shift => period is :ever or day_of(shift) >= day_of(@open) - 6)
}

fn Model.is_poor(self, shift: Int, area: Area) -> Bool {
  @reports.get(shift)?.poor.has(area) == true
}

fn Model.is_judged(self, shift: Int) -> Bool {
  @reports.get(shift)?.is_late == false and @reports.get(shift + 1)?.is_late == false
}

fn Model.verdict(self, shift: Int, area: Area) -> Verdict? {
  if not @is_judged(shift) { return none }
  match (@is_poor(shift, area), @is_poor(shift + 1, area)) {
    (true, false) => Verdict.fixed
    (false, false) => Verdict.kept_up
    (true, true) => Verdict.inherited
    (false, true) => Verdict.let_slip
  }
}

fn Model.times(self, shifts: [Int], verdict: Verdict, areas: [Area] = Area.all) -> Int {
  shifts.sum(shift => areas.count(area => @verdict(shift, area) == verdict))
}

fn Model.tally(self, shifts: [Int]) -> Tally {
  Tally {
    fixed: @times(shifts, :fixed),
    kept_up: @times(shifts, :kept_up),
    inherited: @times(shifts, :inherited),
    let_slip: @times(shifts, :let_slip),
  }
}

fn Model.worked_by(self, cashier: Int, shifts: [Int]) -> List<Int> {
  shifts.filter(shift => @reports.get(shift)?.cashier == cashier)
}

fn Model.name_on(self, shift: Int) -> Text? {
  @reports.get(shift).map(filed => Text(cashier_names[filed.cashier]))
}

fn Model.name_if_judged(self, shift: Int) -> Text? {
  if @is_judged(shift) { @name_on(shift) } else { none }
}

fn Model.can_plan(self, shift: Int) -> Bool { @minutes_into(shift) < 0 and not @reports.has(shift) }

fn Model.has_missed(self, cashier: Int, shift: Int) -> Bool {
  @places.get(shift) == cashier and shift < @open and not @reports.has(shift)
}

fn Model.name_planned(self, shift: Int) -> Text? {
  @places.get(shift).map(who => Text(cashier_names[who]))
}

fn Model.rating(self, shift: Int, area: Area) -> Text {
  if not @reports.has(shift) { "" } else if @is_poor(shift, area) { "Poor" } else { "Fine" }
}

fn Model.status(self, shift: Int) -> Text {
  own = @reports.get(shift) else return "Missed report"
  if own.is_late { return "Report late" }
  if @reports.get(shift + 1) is some(next) {
    return if next.is_late { "Next report late" } else { "Judged" }
  }

  if shift + 1 < @open { "Next report missing" } else { "Awaiting next report" }
}

fn Model.reply_cell(self, shift: Int) -> Text {
  reply = @replies.get(shift) else return ""
  if reply.has_changed_since { "(To an earlier version) {reply.text}" } else { reply.text }
}

// A shift's row in the download of `who`'s record, by a manager or by themselves.
fn Model.row(self, shift: Int, who: Int, is_for_manager: Bool) -> List<Text> {
  sees_next = is_for_manager or @reports.has(shift)
  var cells: List<Text> = ["{march(day_of(shift) + 1)}", @shift_name(shift), @status(shift)]
  for area in Area.all {
    left = if sees_next { @rating(shift + 1, area) } else { "" }
    cells.append([@rating(shift, area), left, @verdict(shift, area)?.label else ""])
  }

  names_cover = is_for_manager and @places.get(shift) != who
  names_next = is_for_manager or (sees_next and @reports.get(shift + 1)?.cashier == who)
  cells + [
    if names_cover { @name_planned(shift) else "" } else { "" },
    if names_next { @name_on(shift + 1) else "" } else { "" },
    @reports.get(shift)?.note else "",
    @explanations.get(shift)?.text else "",
    @reply_cell(shift),
  ]
}

// ## Playing

test "the server agrees with a plain model" (seed: u32) with scenarios {
  set_time_limit(5m)
  play(() => {
    (meg, cashiers) = (open_store(), cashier_names.map(name => hired(name)))
    var model = Model {}, rng = random.new(seed)
    try_filing(edit model, cashiers, 0, some_areas(edit rng))
    for _ in 0..72 + rng.below(216) { act(edit model, edit rng, meg, cashiers) }

    kill()
    start([])
    for period in [Period.week, :ever] {
      compare_overview(model, meg, period)
      compare_problems(model, meg, period)
      compare_records(model, cashiers, period)
      compare_downloads(model, meg, cashiers, period)
    }

    compare_log(model, meg)
    compare_coming(model, cashiers)
    compare_explanations(model, meg, cashiers)

    move_clock(-8h * (1 + rng.below(model.open)))
    find_every_report(model, meg)
    download_every_report(model, cashiers)
  })
}

fn some_areas(edit rng: random.Rng) -> List<Area> {
  var poor = List<Area>()
  for area in Area.all {
    if rng.below(2) == 0 { poor.push(area) }
  }

  poor
}

fn act(edit model: Model, edit rng: random.Rng, meg: TestClient, cashiers: [TestClient]) {
  (who, recent) = (rng.below(cashiers.size), model.open - rng.below(3))
  minute = minutes[rng.below(minutes.size)]
  match rng.below(18) {
    0..=2 => {
      // Most arrive in time, so that plenty of shifts are judged.
      wait_until(
        edit model,
        model.open + 1,
        if rng.below(3) > 0 { min(minute, 59) } else { minute },
      )
      if rng.below(5) > 0 { try_filing(edit model, cashiers, who, some_areas(edit rng)) }
    }
    3 => try_filing(edit model, cashiers, who, some_areas(edit rng))
    4..=6 => {
      // Half are by the report's own cashier, and half keep its ratings.
      filed = copy model.reports.get(recent)
      by = if rng.below(2) == 0 { filed?.cashier else who } else { who }
      poor = if rng.below(2) == 0 { copy (filed?.poor else []) } else { some_areas(edit rng) }
      try_correcting(edit model, cashiers, by, recent, poor, "Note {rng.below(2)}")
    }
    7..=8 => try_explaining(edit model, cashiers, who, recent, "Reason {rng.below(2)}")
    9..=10 => if minute > model.minute { wait_until(edit model, model.open, minute) }
    11..=14 => {
      person = if rng.below(5) > 0 { some(who) } else { none }
      try_planning(edit model, meg, person, model.open - 1 + rng.below(5))
    }
    15 => fill_week(edit model, meg, day_of(model.open + 1) / 7 + rng.below(2))
    16 => respell(edit model, edit rng, meg)
    else => answer_one(edit model, edit rng, meg, cashiers)
  }
}

// Meg reads an explanation and may reply, and its writer may then have second thoughts.
fn answer_one(edit model: Model, edit rng: random.Rng, meg: TestClient, cashiers: [TestClient]) {
  if model.explanations.size == 0 { return }
  shift = model.explanations.keys()[rng.below(model.explanations.size)]
  reply = if rng.below(3) > 0 { some("Reply {rng.below(2)}") } else { none }
  answer(meg, shift, reply)
  model.explanations[shift].is_unread = false
  if reply is some(text) { model.replies[shift] = Replied { text } }

  writer = model.explanations[shift].cashier
  try_explaining(edit model, cashiers, writer, shift, "Reason {rng.below(2)}")
}

// Meg saves the same hours, with other capitals or spaces. They begin on the calendar's next day.
fn respell(edit model: Model, edit rng: random.Rng, meg: TestClient) {
  var names = List<Text>()
  for name in shift_names {
    ways: List<Text> = [name, name.upper_ascii(), "{name} ", "\u{a0}{name.lower_ascii()}"]
    names.push(ways[rng.below(ways.size)])
  }

  set_hours(meg, "America/Sao_Paulo", [plan(names[0], 6), plan(names[1], 14), plan(names[2], 22)])
  today = (6 * 60 + model.minutes_into(1)) / (24 * 60)
  model.spellings.push(Spelling { first_day: today + 1, names })
}

fn wait_until(edit model: Model, shift: Int, minute: Int) {
  wait(1m * (minute - model.minutes_into(shift)), jumps: 1)
  model.open = shift
  model.minute = minute
}

fn try_planning(edit model: Model, meg: TestClient, who: Int?, shift: Int) {
  name: Str? = who.map(it => cashier_names[it])
  (day, shift_name) = ((shift - 1).floor_div(3) + 1, shift_names[(shift - 1).floor_mod(3)])
  if not model.can_plan(shift) {
    expect put_on(meg, name, day, shift_name) fails e and e.kind is :invalid
    return
  }

  put_on(meg, name, day, shift_name)
  if who is some(cashier) {
    model.places[shift] = cashier
  } else {
    _ = model.places.swap_remove(shift)
  }
}

// A week has 21 shifts, and the first week is 0.
fn fill_week(edit model: Model, meg: TestClient, week: Int) {
  var filled = 0
  for shift in week * 21 + 1..=week * 21 + 21 {
    who = copy (model.places.get(shift - 21) else continue)
    if model.can_plan(shift) and not model.places.has(shift) {
      model.places[shift] = who
      filled += 1
    }
  }

  expect meg.send(Server.roster.fill(march(week * 7 + 1))) == filled
}

fn try_filing(edit model: Model, cashiers: [TestClient], who: Int, poor: List<Area>) {
  is_anothers = model.places.has(model.open) and model.places[model.open] != who
  is_staying_on = model.reports.get(model.open - 1)?.cashier == who
  closes = 480 - 30
  must_wait = (is_anothers or is_staying_on) and model.minute < min(30, closes - 15)
  is_allowed = not model.reports.has(model.open) and not must_wait
  reply = cashiers[who].post_call(Server.check_in.file(model.open, found(poor)))
  expect reply.status() == if is_allowed { 200 } else { 400 }
  if is_allowed {
    model.reports[model.open] = Filed { cashier: who, poor, is_late: model.minute > 60 }
  }
}

fn try_correcting(
  edit model: Model,
  cashiers: [TestClient],
  who: Int,
  shift: Int,
  poor: List<Area>,
  note: Text,
) {
  is_own = model.reports.get(shift)?.cashier == who
  is_locked = model.reports.any((other, _) => other > shift)
  was = copy model.reports.get(shift)
  change = Edit.of(found(was?.poor else [], note: was?.note else ""), found(poor, note: note))
  reply = cashiers[who].post_call(Server.check_in.correct(shift, change))
  expect reply.status() == if not is_own { 404 } else if is_locked { 400 } else { 200 }
  if is_own and not is_locked {
    is_past_the_hour = model.minutes_into(shift) > 60
    edit filed = model.reports[shift]
    if poor != filed.poor and is_past_the_hour { filed.is_late = true }
    filed.poor = poor
    filed.note = note
  }
}

fn try_explaining(edit model: Model, cashiers: [TestClient], who: Int, shift: Int, text: Text) {
  is_own = model.reports.get(shift)?.cashier == who or model.has_missed(who, shift)
  was = copy (model.explanations.get(shift)?.text else "")
  reply = cashiers[who].post_call(Server.explanations.explain(shift, Edit.of(was, text)))
  expect reply.status() == if is_own { 200 } else { 404 }
  if is_own and text != was {
    model.explanations[shift] = Explained { cashier: who, text }
    if edit model.replies.get(shift) is some(sent) { sent.has_changed_since = true }
  }
}

// ## Comparing

fn compare_overview(model: Model, meg: TestClient, period: Period) {
  shown = meg.send(Server.overview.overview(period)) else panic("the hours are set")
  shifts = model.shifts_in(period)
  judged = shifts.filter(shift => model.is_judged(shift))
  late = shifts.filter(shift => model.reports.get(shift)?.is_late == true)
  expect shown.reports_filed == shifts.count(shift => model.reports.has(shift))
  expect shown.reports_late == late.size
  expect shown.reports_missing
    == shifts.count(shift => shift < model.open and not model.reports.has(shift))
  expect shown.shifts_judged == judged.size and shown.tally == model.tally(judged)

  is_due = model.minute >= 0 and not model.reports.has(model.open)
  expect shown.due?.shift.number == if is_due { some(model.open) } else { none }
  if is_due { expect shown.due?.person == model.name_planned(model.open) }

  for who, name in cashier_names {
    (own, times_late) = (model.worked_by(who, judged), model.worked_by(who, late).size)
    standing = shown.standings.first_where(it => it.name == name)
    missed = shifts.count(shift => model.has_missed(who, shift))
    if own.is_empty() and times_late == 0 and missed == 0 {
      expect standing is none
    } else {
      expect standing?.tally == model.tally(own) and standing?.late == times_late
      expect standing?.missed == missed
    }
  }

  by_turn = [0, 1, 2]
    .map(turn => judged.filter(shift => (shift - 1) % 3 == turn))
    .filter(own => not own.is_empty())
  expect shown.starts.map(row => row.shift_name)
    == by_turn.map(own => model.shift_name(own[own.size - 1]))
  for i, row in shown.starts {
    own = by_turn[i]
    expect row.judged == own.size and row.total == model.times(own, :let_slip)
    expect row.by_area == Area.all.map(area => model.times(own, :let_slip, areas: [area]))
    for weekday, cell in row.by_weekday {
      on_day = own.filter(shift => day_of(shift) % 7 == weekday)
      expect cell == if on_day.is_empty() { none } else { some(model.times(on_day, :let_slip)) }
    }
  }
}

fn compare_problems(model: Model, meg: TestClient, period: Period) {
  var wanted = List<Text>()
  for first in reverse 1..=model.open {
    for area in Area.all {
      if not model.is_poor(first, area) or model.is_poor(first - 1, area) { continue }
      var last = first
      while model.is_poor(last + 1, area) { last += 1 }
      if not model.shifts_in(period).has(last) { continue }

      ending = if model.reports.has(last + 1) {
        "fixed {model.name_if_judged(last) else ""}"
      } else if last + 1 < model.open {
        "lost_track "
      } else {
        "still_poor "
      }

      wanted.push(
        "{area.name} {first}+{last - first + 1} {model.name_if_judged(first - 1) else "?"} {ending}"
      )
    }
  }

  expect wanted == meg.send(Server.problems.list(period)).map(it => {
    ending = "{it.ending.name} {it.fixer?.cashier else ""}"
    "{it.area.name} {it.first_seen.number}+{it.times_found} {it.origin?.cashier else "?"} {ending}"
  })
}

fn compare_records(model: Model, cashiers: [TestClient], period: Period) {
  for who, cashier in cashiers {
    own = model.worked_by(who, model.shifts_in(period))
    shown = cashier.send(Server.records.record(none, period))
    listed = model.shifts_in(period).filter(shift => own.has(shift) or model.has_missed(who, shift))
    expect shown.shifts.map(one => (one.shift.number, one.is_missed))
      == listed.reversed().map(shift => (shift, model.has_missed(who, shift)))
    expect shown.tally == model.tally(own)
  }
}

fn compare_downloads(model: Model, meg: TestClient, cashiers: [TestClient], period: Period) {
  for who, cashier in cashiers {
    listed = model.shifts_in(period)
      .filter(shift => model.reports.get(shift)?.cashier == who or model.has_missed(who, shift))
    asking = Server.download.record(id_of(meg, cashier_names[who]), period)
    expect cells_in(meg.send(asking).text) == listed.map(shift => model.row(shift, who, true))
    expect cells_in(cashier.send(asking).text) == listed.map(shift => model.row(shift, who, false))
  }
}

fn compare_coming(model: Model, cashiers: [TestClient]) {
  unfiled =
    model.places.keys().filter(shift => shift >= model.open and not model.reports.has(shift))
  for who, cashier in cashiers {
    expect cashier.send(Server.check_in.coming()).map(shift => shift.number)
      == unfiled.filter(shift => model.places[shift] == who).sorted()
  }
}

// Turns back through the weeks, and returns their entries with the oldest first.
fn whole_log(meg: TestClient) -> List<Entry> {
  var entries = List<Entry>(), week = meg.send(Server.shift_log.week(none))
  while week is some(shown) {
    entries = shown.days.flat_map(logged => logged.entries) + entries
    week = if shown.earlier is some(monday) {
      meg.send(Server.shift_log.week(monday))
    } else {
      none
    }
  }

  entries
}

fn compare_log(model: Model, meg: TestClient) {
  entries = whole_log(meg)
  expect entries.map(entry => entry.shift.number)
    == List.filled_by((day_of(model.open) + 1) * 3, i => i + 1)

  for entry in entries {
    shift = entry.shift.number
    (filer, planned) = (model.name_on(shift), model.name_planned(shift))
    expect entry.cashier == filer
    expect entry.covered_for_name
      == if filer is not none and filer != planned { planned } else { none }
    expect entry.missed_by_name == if filer is none and shift < model.open { planned } else { none }
    expect entry.is_late == (model.reports.get(shift)?.is_late == true)
    expect entry.shift.name == model.shift_name(shift)
    expect entry.shift.day.weekday() == day_of(shift) % 7 + 1
    for area in Area.all {
      expect entry.outcome.handover()?.verdict(area) == model.verdict(shift, area)
    }
  }
}

// This holds whatever the clock says.
fn find_every_report(model: Model, meg: TestClient) {
  logged = whole_log(meg).filter(entry => entry.cashier is not none)
  expect logged.map(entry => entry.shift.number) == model.reports.keys()
  expect meg.send(Server.overview.overview(:ever))?.reports_filed == model.reports.size
  expect meg.send(Server.problems.list(:ever)).sum(problem => problem.times_found)
    == model.reports.values().sum(filed => filed.poor.size)

  for shift, _ in model.reports {
    expect meg.send(Server.shifts.sheet(shift)).arrival?.cashier == model.name_on(shift)
  }
}

// So does this.
fn download_every_report(model: Model, cashiers: [TestClient]) {
  for who, cashier in cashiers {
    rows = cells_in(cashier.send(Server.download.record(none, :ever)).text)
    expect rows.count(row => row[2] != "Missed report")
      == model.reports.count((_, filed) => filed.cashier == who)
  }
}

fn compare_explanations(model: Model, meg: TestClient, cashiers: [TestClient]) {
  explained = model.explanations.keys().sorted().reversed()
  unread = explained.filter(shift => model.explanations[shift].is_unread)
  expect meg.send(Server.inbox.list()).unread.map(it => (it.thread.shift, it.turn.cashier))
    == unread.map(shift => (shift, Text(cashier_names[model.explanations[shift].cashier])))
  expect meg.send(Server.inbox.unread_count()) == unread.size

  for shift in 1..=model.open {
    (asking, wanted) = (Server.explanations.thread(shift), model.explanations.get(shift))
    expect meg.send(asking)?.text == wanted?.text
    for who, cashier in cashiers {
      expect cashier.send(asking)?.text == if wanted?.cashier == who { wanted?.text } else { none }
    }
  }
}
