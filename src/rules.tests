// These tests break each rule on purpose. The mutations never do, so nothing else would notice if a
// rule were weakened or removed.

fn usual_hours() -> Hours {
  Hours { first_day: time.date(Moment.epoch()), zone: "UTC", shifts: timetable.usual_shifts() }
}

// Returns the name of the rule that this edit breaks, if any. Meg is the manager.
fn broken_rule(user_id: Str, make_edit: fn(edit State)) -> Text? {
  before = State {}
  role = if user_id == "meg" { Role.manager.rank() } else { 0 }
  var after = copy before, tx = saved_state.fake_tx(user_id, Moment.epoch(), role)
  make_edit(edit after)
  saved_state.run_rules(before, after, edit tx)
  tx.broken_rule.map(rule => "{rule.text()}")
}

test "only a manager can set someone else's name" {
  expect broken_rule(each("ann", "meg"), db => db.names.put("ann", "Ann")) is none
  expect broken_rule("bo", db => db.names.put("ann", "Ann"))
    == "only a manager can set someone else's name"
}

test "only a manager can set the hours" {
  expect broken_rule("meg", db => db.hours.put(9, usual_hours())) is none
  expect broken_rule("ann", db => db.hours.put(9, usual_hours()))
    == "only a manager can set the hours"
}
