// Plays random weeks in the store, and compares the server with a plain model of NOTES.md. The
// model calls none of the server's code. It covers what the proofs take as given: which shift is
// open, each shift's day and name, and where a period begins.
import calls { Edit, Seen }
import random
import server/scenarios { TestClient, kill, move_clock, start, wait }
import ../share/period { Period }
import ../share/ratings { Area }
import ../share/tally { Tally }
import ../share/verdicts { Outcome, Verdict }
import ./check_in { found, open_store }
import ./explanations
import ./inbox
import ./main { play }
import ./overview
import ./people { hired }
import ./problems
import ./records
import ./shift_log { Entry }
import ./shifts

const cashier_names: [Str] = ["Ann", "Bo", "Cy"]
const shift_names: [Str] = ["Morning", "Afternoon", "Night"]

// The minutes after a shift's start at which things happen. Each limit has one on either side.
const minutes: [Int] = [-29, 0, 29, 30, 59, 61, 420]

data Filed {
  cashier: Int,
  poor: List<Area>,
  is_late: Bool,
  note: Text = "",
  explanation: Text = "",
  is_unread: Bool = false,
}

// Shift 1 is a Monday morning, and is always reported on. `minute` counts from the open shift's
// start.
data Model { open: Int = 1, minute: Int = 0, reports: Map<Int, Filed> = Map() }

fn Model.minutes_into(self, shift: Int) -> Int { (@open - shift) * 480 + @minute }

fn day_of(shift: Int) -> Int { (shift - 1) / 3 }

fn Model.shifts_in(self, period: Period) -> List<Int> {
  List
    .filled_by(@open, i => i + 1)
    .filter(shift => period is :ever or day_of(shift) >= day_of(@open) - 6)
}

fn Model.is_poor(self, shift: Int, area: Area) -> Bool {
  @reports.get(shift)?.poor.has(area) == true
}

fn Model.is_judged(self, shift: Int) -> Bool {
  @reports.get(shift)?.is_late == false and @reports.get(shift + 1)?.is_late == false
}

fn Model.verdict(self, shift: Int, area: Area) -> Verdict? {
  if not @is_judged(shift) { return none }
  match (@is_poor(shift, area), @is_poor(shift + 1, area)) {
    (true, false) => Verdict.fixed
    (false, false) => Verdict.kept_up
    (true, true) => Verdict.inherited
    (false, true) => Verdict.let_slip
  }
}

fn Model.times(self, shifts: [Int], verdict: Verdict, areas: [Area] = Area.all) -> Int {
  shifts.sum(shift => areas.count(area => @verdict(shift, area) == verdict))
}

fn Model.tally(self, shifts: [Int]) -> Tally {
  Tally {
    fixed: @times(shifts, :fixed),
    kept_up: @times(shifts, :kept_up),
    inherited: @times(shifts, :inherited),
    let_slip: @times(shifts, :let_slip),
  }
}

fn Model.worked_by(self, cashier: Int, shifts: [Int]) -> List<Int> {
  shifts.filter(shift => @reports.get(shift)?.cashier == cashier)
}

fn Model.name_on(self, shift: Int) -> Text? {
  @reports.get(shift).map(filed => Text(cashier_names[filed.cashier]))
}

fn Model.name_if_judged(self, shift: Int) -> Text? {
  if @is_judged(shift) { @name_on(shift) } else { none }
}

// ## Playing

test "the server agrees with a plain model" (seed: u32) with scenarios {
  set_time_limit(5m)
  play(() => {
    (meg, cashiers) = (open_store(), cashier_names.map(name => hired(name)))
    var model = Model {}, rng = random.new(seed)
    try_filing(edit model, cashiers, 0, some_areas(edit rng))
    for _ in 0..48 + rng.below(144) { act(edit model, edit rng, meg, cashiers) }

    kill()
    start([])
    for period in [Period.week, :ever] {
      compare_overview(model, meg, period)
      compare_problems(model, meg, period)
      compare_records(model, cashiers, period)
    }

    compare_log(model, meg)
    compare_explanations(model, meg, cashiers)

    move_clock(-8h * (1 + rng.below(model.open)))
    find_every_report(model, meg)
  })
}

fn some_areas(edit rng: random.Rng) -> List<Area> {
  var poor = List<Area>()
  for area in Area.all {
    if rng.below(2) == 0 { poor.push(area) }
  }

  poor
}

fn act(edit model: Model, edit rng: random.Rng, meg: TestClient, cashiers: [TestClient]) {
  (who, recent) = (rng.below(cashiers.size), model.open - rng.below(3))
  minute = minutes[rng.below(minutes.size)]
  match rng.below(12) {
    0..=2 => {
      // Most arrive in time, so that plenty of shifts are judged.
      wait_until(
        edit model,
        model.open + 1,
        if rng.below(3) > 0 { min(minute, 59) } else { minute },
      )
      if rng.below(5) > 0 { try_filing(edit model, cashiers, who, some_areas(edit rng)) }
    }
    3 => try_filing(edit model, cashiers, who, some_areas(edit rng))
    4..=6 => {
      // Half are by the report's own cashier, and half keep its ratings.
      filed = copy model.reports.get(recent)
      by = if rng.below(2) == 0 { filed?.cashier else who } else { who }
      poor = if rng.below(2) == 0 { copy (filed?.poor else []) } else { some_areas(edit rng) }
      try_correcting(edit model, cashiers, by, recent, poor, "Note {rng.below(2)}")
    }
    7..=8 => try_explaining(edit model, cashiers, who, recent, "Reason {rng.below(2)}")
    9..=10 => if minute > model.minute { wait_until(edit model, model.open, minute) }
    else => if meg.send(Server.explanations.thread(recent)) is some(thread) {
      meg.send(Server.inbox.mark_read(Seen.of(thread), none))
      model.reports[recent].is_unread = false
    }
  }
}

fn wait_until(edit model: Model, shift: Int, minute: Int) {
  wait(1m * (minute - model.minutes_into(shift)), jumps: 1)
  model.open = shift
  model.minute = minute
}

fn try_filing(edit model: Model, cashiers: [TestClient], who: Int, poor: List<Area>) {
  must_wait = model.reports.get(model.open - 1)?.cashier == who and model.minute < 30
  is_allowed = not model.reports.has(model.open) and not must_wait
  reply = cashiers[who].post_call(Server.check_in.file(model.open, found(poor)))
  expect reply.status() == if is_allowed { 200 } else { 400 }
  if is_allowed {
    model.reports[model.open] = Filed { cashier: who, poor, is_late: model.minute > 60 }
  }
}

fn try_correcting(
  edit model: Model,
  cashiers: [TestClient],
  who: Int,
  shift: Int,
  poor: List<Area>,
  note: Text,
) {
  is_own = model.reports.get(shift)?.cashier == who
  is_locked = model.reports.any((other, _) => other > shift)
  was = copy model.reports.get(shift)
  change = Edit.of(found(was?.poor else [], note: was?.note else ""), found(poor, note: note))
  reply = cashiers[who].post_call(Server.check_in.correct(shift, change))
  expect reply.status() == if not is_own { 404 } else if is_locked { 400 } else { 200 }
  if is_own and not is_locked {
    is_past_the_hour = model.minutes_into(shift) > 60
    edit filed = model.reports[shift]
    if poor != filed.poor and is_past_the_hour { filed.is_late = true }
    filed.poor = poor
    filed.note = note
  }
}

fn try_explaining(edit model: Model, cashiers: [TestClient], who: Int, shift: Int, text: Text) {
  is_own = model.reports.get(shift)?.cashier == who
  was = copy (model.reports.get(shift)?.explanation else "")
  reply = cashiers[who].post_call(Server.explanations.explain(shift, Edit.of(was, text)))
  expect reply.status() == if is_own { 200 } else { 404 }
  if is_own and text != was {
    model.reports[shift].explanation = text
    model.reports[shift].is_unread = true
  }
}

// ## Comparing

fn compare_overview(model: Model, meg: TestClient, period: Period) {
  shown = meg.send(Server.overview.overview(period)) else panic("the hours are set")
  shifts = model.shifts_in(period)
  judged = shifts.filter(shift => model.is_judged(shift))
  late = shifts.filter(shift => model.reports.get(shift)?.is_late == true)
  expect shown.reports_filed == shifts.count(shift => model.reports.has(shift))
  expect shown.reports_late == late.size
  expect shown.reports_missing
    == shifts.count(shift => shift < model.open and not model.reports.has(shift))
  expect shown.shifts_judged == judged.size and shown.tally == model.tally(judged)

  for who, name in cashier_names {
    (own, times_late) = (model.worked_by(who, judged), model.worked_by(who, late).size)
    standing = shown.standings.first_where(it => it.name == name)
    if own.is_empty() and times_late == 0 {
      expect standing is none
    } else {
      expect standing?.tally == model.tally(own) and standing?.late == times_late
    }
  }

  named = shift_names.filter(name => judged.any(shift => shift_names[(shift - 1) % 3] == name))
  expect shown.starts.map(row => row.shift_name) == named.map(name => Text(name))
  for row in shown.starts {
    own = judged.filter(shift => shift_names[(shift - 1) % 3] == row.shift_name)
    expect row.by_area == Area.all.map(area => model.times(own, :let_slip, areas: [area]))
    for weekday, cell in row.by_weekday {
      on_day = own.filter(shift => day_of(shift) % 7 == weekday)
      expect cell == if on_day.is_empty() { none } else { some(model.times(on_day, :let_slip)) }
    }
  }
}

fn compare_problems(model: Model, meg: TestClient, period: Period) {
  var wanted = List<Text>()
  for first in reverse 1..=model.open {
    for area in Area.all {
      if not model.is_poor(first, area) or model.is_poor(first - 1, area) { continue }
      var last = first
      while model.is_poor(last + 1, area) { last += 1 }
      if not model.shifts_in(period).has(last) { continue }

      ending = if model.reports.has(last + 1) {
        "fixed {model.name_if_judged(last) else ""}"
      } else if last + 1 < model.open {
        "lost_track "
      } else {
        "still_poor "
      }

      wanted.push(
        "{area.name} {first}+{last - first + 1} {model.name_if_judged(first - 1) else "?"} {ending}"
      )
    }
  }

  expect wanted == meg.send(Server.problems.list(period)).map(it => {
    ending = "{it.ending.name} {it.fixer?.cashier else ""}"
    "{it.area.name} {it.first_seen.number}+{it.times_found} {it.origin?.cashier else "?"} {ending}"
  })
}

fn compare_records(model: Model, cashiers: [TestClient], period: Period) {
  for who, cashier in cashiers {
    own = model.worked_by(who, model.shifts_in(period))
    shown = cashier.send(Server.records.record(none, period))
    expect shown.shifts.map(worked => worked.shift.number) == own.reversed()
    expect shown.tally == model.tally(own)
  }
}

// Turns back through the weeks, and returns their entries with the oldest first.
fn whole_log(meg: TestClient) -> List<Entry> {
  var entries = List<Entry>(), week = meg.send(Server.shift_log.week(none))
  while week is some(shown) {
    entries = shown.days.flat_map(logged => logged.entries) + entries
    week = if shown.earlier is some(monday) {
      meg.send(Server.shift_log.week(monday))
    } else {
      none
    }
  }

  entries
}

fn compare_log(model: Model, meg: TestClient) {
  entries = whole_log(meg)
  expect entries.map(entry => entry.shift.number)
    == List.filled_by((day_of(model.open) + 1) * 3, i => i + 1)

  for entry in entries {
    shift = entry.shift.number
    expect entry.cashier == model.name_on(shift)
    expect entry.is_late == (model.reports.get(shift)?.is_late == true)
    expect entry.shift.name == shift_names[(shift - 1) % 3]
    expect entry.shift.day.weekday() == day_of(shift) % 7 + 1
    for area in Area.all {
      expect entry.outcome.handover()?.verdict(area) == model.verdict(shift, area)
    }
  }
}

// This holds whatever the clock says.
fn find_every_report(model: Model, meg: TestClient) {
  logged = whole_log(meg).filter(entry => entry.cashier is not none)
  expect logged.map(entry => entry.shift.number) == model.reports.keys()
  expect meg.send(Server.overview.overview(:ever))?.reports_filed == model.reports.size
  expect meg.send(Server.problems.list(:ever)).sum(problem => problem.times_found)
    == model.reports.values().sum(filed => filed.poor.size)

  for shift, _ in model.reports {
    expect meg.send(Server.shifts.sheet(shift)).arrival?.cashier == model.name_on(shift)
  }
}

fn compare_explanations(model: Model, meg: TestClient, cashiers: [TestClient]) {
  unread = model.reports.keys().filter(shift => model.reports[shift].is_unread).reversed()
  expect meg.send(Server.inbox.list()).unread.map(letter => letter.thread.shift) == unread
  expect meg.send(Server.inbox.unread_count()) == unread.size

  for shift, filed in model.reports {
    asking = Server.explanations.thread(shift)
    expect (meg.send(asking)?.text else "") == filed.explanation
    for who, cashier in cashiers {
      expect (cashier.send(asking)?.text else "")
        == if who == filed.cashier { filed.explanation } else { "" }
    }
  }
}
