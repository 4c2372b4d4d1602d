// These tests break each rule on purpose. The mutations never do, so nothing else would notice if a
// rule were weakened or removed.

import time
import server/password_reset
import ../share/ratings { Area, RatingChange }
import ./report { Correction }
import ./samples { found }

// The time is the start of shift 3.
const now = Moment.epoch() + 22h

fn usual_hours() -> Hours {
  Hours { first_day: time.date(now), zone: "UTC", shifts: timetable.usual_shifts() }
}

fn report_by(cashier_id: Str, poor: [Area] = []) -> Report {
  Report { cashier_id, filed_at: now, first_findings: found(poor) }
}

fn corrected(cashier_id: Str, corrected_at: Moment = now) -> Report {
  report_by(cashier_id).corrected(found([:trash]), corrected_at)
}

// Ann worked shift 1, and Bo worked shift 2 and has explained it.
fn sample_state() -> State {
  var sample = State {}
  sample.names.put("ann", "Ann")
  sample.names.put("bo", "Bo")
  sample.names.put("cy", "Cy")
  sample.hours.put(1, usual_hours())
  sample.reports.put(1, report_by("ann"))
  sample.reports.put(2, report_by("bo"))
  sample.explanations.put(2, Private("bo", Explanation {
    text: "A jam",
    written_at: now,
    revision: 1,
  }))

  sample
}

// Returns the name of the rule that this edit breaks, if any. Meg is the manager.
fn broken_rule(user_id: Str, make_edit: fn(edit State)) -> Text? {
  broken_from(sample_state(), user_id, make_edit)
}

fn broken_from(before: State, user_id: Str, make_edit: fn(edit State), at: Moment = now) -> Text? {
  role = if user_id == "meg" { Role.manager.rank() } else { 0 }
  var after = copy before, tx = saved_state.fake_tx(user_id, at, role)
  make_edit(edit after)
  saved_state.run_rules(before, after, edit tx)
  tx.broken_rule.map(rule => "{rule.text()}")
}

test "only a manager can change a name" {
  rule = "only a manager can change a name"
  expect broken_rule("meg", db => db.names.put("ann", "Annie")) is none
  expect broken_rule("ann", db => db.names.put(each("ann", "bo"), "Annie")) == rule
  expect broken_rule("cy", db => db.names.remove("cy")) == rule
}

test "an invitation is in the name of the manager who sent it" {
  rule = "an invitation is in the name of the manager who sent it"
  expect broken_rule("meg", db => db.inviters.put("cy", "meg")) is none
  expect broken_rule(each("meg", "ann"), db => db.inviters.put("cy", "ann")) == rule
}

test "an invitation ends when its sender stops being a manager" {
  var tx = saved_state.fake_tx("meg", now, Role.manager.rank()), db = State {}
  allowed = members.allowed_by_app()
  sender = members.add_account(edit tx, "ann@example.com", members.no_password(), database).id
  invitee = password_reset.invite(edit tx, "pat@example.com", allowed, database).id
  db.inviters.put(invitee, sender)

  (role, is_disabled) = (each(Role.manager, :cashier), each(false, true))
  members.set_role(edit tx, sender, role.rank(), allowed, database)
  if is_disabled { members.disable(edit tx, sender, allowed, database) }
  saved_state.run_rules(db, db, edit tx)
  expect (tx.broken_rule is none) == (role is :manager and not is_disabled)
}

test "a report's cashier has a name" {
  expect broken_rule("dee", db => db.reports.put(3, report_by("dee")))
    == "a report's cashier has a name"
}

test "someone who has reports keeps their name" {
  expect broken_rule("meg", db => db.names.remove("cy")) is none
  expect broken_rule("meg", db => db.names.remove(each("ann", "bo")))
    == "someone who has reports keeps their name"
}

test "the store's time zone loads" {
  hours = Hours { ..usual_hours(), zone: each("", "Mars/Olympus") }
  expect broken_rule("meg", db => db.hours.put(9, hours)) == "the store's time zone loads"
}

test "the shifts make up a day" {
  (early, late) = (timetable.plan("Early", 6), timetable.plan("Late", 18))
  shifts: List<ShiftPlan> = each([late, early], [early, timetable.plan("Soon", 7)])
  expect broken_rule("meg", db => db.hours.put(9, Hours { ..usual_hours(), shifts }))
    == "the shifts make up a day"
}

test "only a manager can set the hours" {
  expect broken_rule("meg", db => db.hours.put(9, usual_hours())) is none
  expect broken_rule("ann", db => db.hours.put(9, usual_hours()))
    == "only a manager can set the hours"
}

test "new hours don't move a shift that has a report" {
  rule = "new hours don't move a shift that has a report"
  expect broken_rule("meg", db => db.hours.put(each(0, 2), usual_hours())) == rule
  expect broken_rule("meg", db => db.hours.remove(1)) == rule
}

test "the change that files the first report can't move its shift either" {
  var new_store = State {}
  new_store.names.put("meg", "Meg")
  new_store.hours.put(1, usual_hours())
  broken = broken_from(new_store, "meg", db => {
    db.reports.put(3, report_by("meg"))
    db.hours.put(1, Hours { ..usual_hours(), zone: "Europe/London" })
  })

  expect broken == "new hours don't move a shift that has a report"
}

test "only a manager can change a place" {
  expect broken_rule("meg", db => db.places.put(4, "ann")) is none
  expect broken_rule("ann", db => db.places.put(4, each("ann", "bo")))
    == "only a manager can change a place"
}

test "a place is fixed once its shift starts or has a report" {
  rule = "a place is fixed once its shift starts or has a report"
  var planned = sample_state()
  planned.places.put(3, "ann")
  expect broken_from(planned, "meg", db => db.places.put(3, "cy"), at: now - 1ms) is none
  expect broken_from(planned, "meg", db => db.places.put(each(2, 3), "cy")) == rule
  expect broken_from(planned, "meg", db => db.places.remove(3)) == rule

  planned.reports.put(3, report_by("ann"))
  expect broken_from(planned, "meg", db => db.places.remove(3), at: now - 1ms) == rule
}

test "someone who is on a shift has a name" {
  rule = "someone who is on a shift has a name"
  var planned = sample_state()
  planned.places.put(4, "cy")
  expect broken_from(planned, "meg", db => db.places.put(5, "dee")) == rule
  expect broken_from(planned, "meg", db => db.names.remove("cy")) == rule
}

test "a report is filed in its cashier's name, while it's open" {
  rule = "a report is filed in its cashier's name, while it's open"
  backdated = Report { ..report_by("cy"), filed_at: now - 1m }
  expect broken_rule("cy", db => db.reports.put(3, report_by("cy"))) is none
  expect broken_rule("meg", db => db.reports.put(3, report_by("cy"))) == rule
  expect broken_rule("cy", db => db.reports.put(4, report_by("cy"))) == rule
  expect broken_rule("cy", db => db.reports.put(3, backdated)) == rule
}

test "a report is kept for the next cashier at first" {
  (who, since_start) = (each("ann", "bo"), each(-30m, 30m - 1ms, 30m))
  filed = Report { ..report_by(who), filed_at: now + since_start }
  broken = broken_from(sample_state(), who, db => db.reports.put(3, filed), at: filed.filed_at)
  if who == "bo" and since_start < 30m {
    expect broken == "a report is kept for the next cashier at first"
  } else {
    expect broken is none
  }
}

test "a report is kept for the person who's on its shift at first" {
  (who, since_start) = (each("ann", "cy"), each(-30m, 30m - 1ms, 30m))
  var planned = sample_state()
  planned.places.put(3, "ann")
  filed = Report { ..report_by(who), filed_at: now + since_start }
  broken = broken_from(planned, who, db => db.reports.put(3, filed), at: filed.filed_at)
  if who == "cy" and since_start < 30m {
    expect broken == "a report is kept for the person who's on its shift at first"
  } else {
    expect broken is none
  }
}

test "a short shift's report is kept until 15 minutes before it closes" {
  (who, rule) = each(
    ("bo", "a report is kept for the next cashier at first"),
    ("cy", "a report is kept for the person who's on its shift at first"),
  )

  // Shift 3 lasts an hour.
  var short = sample_state()
  shifts = [timetable.plan("Early", 0), timetable.plan("Late", 12)]
  short.hours.put(4, Hours { first_day: time.date(now + 24h), zone: "Etc/GMT-1", shifts })
  short.places.put(3, "ann")
  filed = Report { ..report_by(who), filed_at: now + each(15m - 1ms, 15m) }
  broken = broken_from(short, who, db => db.reports.put(3, filed), at: filed.filed_at)
  expect broken == if filed.filed_at < now + 15m { some(rule) } else { none }
}

test "what a report first said stays on record" {
  rule = "what a report first said stays on record"
  expect broken_rule("bo", db => db.reports.remove(2)) == rule
  expect broken_rule("bo", db => db.reports.put(2, report_by("bo", poor: [:trash]))) == rule
  expect broken_rule("bo", db => db.reports.put(2, corrected("cy"))) == rule
  expect broken_rule("bo", db => db.reports.put(2, corrected("bo", corrected_at: now - 1m))) == rule
}

test "a report is as late as its latest change of rating" {
  rule = "a report is as late as its latest change of rating"
  var earlier = sample_state()
  filed = Report { ..report_by("bo"), filed_at: now - 8h }
  earlier.reports.put(2, filed)
  (poor, counts_as_filed_at): (List<Area>, Moment) = each(([:trash], now - 8h), ([], now))
  correction = Correction {
    corrected_at: now,
    findings: found(poor, note: "Hm"),
    counts_as_filed_at,
  }

  expect broken_from(earlier, "bo", db => db.reports.put(2, Report { ..filed, correction })) == rule
  expect broken_rule("cy", db => db.reports.put(3, corrected("cy", corrected_at: now + 2h))) == rule

  // Putting the rating back doesn't undo it.
  earlier.reports.put(2, filed.corrected(found([:trash]), now - 1h))
  undone = Report { ..filed, correction: Correction { corrected_at: now, findings: found([]) } }
  expect broken_from(earlier, "bo", db => db.reports.put(2, undone)) == rule
}

test "a report says when a rating was last changed" {
  var earlier = sample_state()
  filed = Report { ..report_by("bo"), filed_at: now - 8h }.corrected(found([:trash]), now - 1h)
  earlier.reports.put(2, filed)
  (poor, wrong_time): (List<Area>, Moment?) =
    each(([:trash], some(now)), ([:trash], none), ([], some(now - 1h)), ([], none))
  honest = filed.corrected(found(poor, note: "Hm"), now)
  expect broken_from(earlier, "bo", db => db.reports.put(2, honest)) is none

  misdated = Report {
    ..honest,
    correction: honest.correction.map(it => Correction {
      ..it,
      rating_change: RatingChange { made_at: wrong_time },
    }),
  }

  expect broken_from(earlier, "bo", db => db.reports.put(2, misdated))
    == "a report says when a rating was last changed"
}

test "only its cashier can correct a report" {
  expect broken_rule("bo", db => db.reports.put(2, corrected("bo"))) is none
  expect broken_rule(each("ann", "meg"), db => db.reports.put(2, corrected("bo")))
    == "only its cashier can correct a report"
}

test "a report locks when a later one is filed" {
  expect broken_rule("ann", db => db.reports.put(1, corrected("ann")))
    == "a report locks when a later one is filed"
}

test "only a shift's cashier, or whoever missed it, can explain it" {
  rule = "only a shift's cashier, or whoever missed it, can explain it"
  words = Explanation { text: "A rush", written_at: now, revision: 1 }
  expect broken_rule("ann", db => db.explanations.put(1, Private("ann", words))) is none
  expect broken_rule("ann", db => db.explanations.put(each(2, 3), Private("ann", words))) == rule
  expect broken_rule("ann", db => db.explanations.put(1, Private("bo", words))) == rule
  expect broken_rule("meg", db => db.explanations.put(1, Private("ann", words))) == rule
  expect broken_rule(each("bo", "meg"), db => db.explanations.remove(2)) == rule

  // Ann covered for Cy on shift 1. Cy is on shift 3 too, whose report nobody files.
  var planned = sample_state()
  for shift in [1, 3] { planned.places.put(shift, "cy") }
  (who, shift, at) = (each("ann", "cy"), each(1, 3), each(now, now + 8h))
  broken = broken_from(planned, who, db => db.explanations.put(shift, Private(who, words)), at: at)
  is_theirs = if shift == 1 { who == "ann" } else { who == "cy" and at > now }
  expect broken == if is_theirs { none } else { some(rule) }
}

test "only a manager can reply, and only to the cashier who wrote" {
  rule = "only a manager can reply, and only to the cashier who wrote"
  reading = Reading { revision: 1, reply: none }
  expect broken_rule("meg", db => db.readings.put(2, Private("bo", reading))) is none
  expect broken_rule("meg", db => db.readings.put(each(1, 2), Private("ann", reading))) == rule
  expect broken_rule("bo", db => db.readings.put(2, Private("bo", reading))) == rule
}
