// The rules that every change has to follow. Each is tested as a change is saved, and `stet prove`
// shows of all but one that no mutation can break it, including any that's added later.
part of state

pub State is saved_state.Stored {
  keeps_members = true
  keeps_jobs = true
  staff_role = Role.manager.rank()  // The lowest rank for an export that takes `Staff`.

  fn rules(before: State, after: State, edit tx: saved_state.Tx) {
    // A new table won't compile until it's listed here.
    State { names, hours, reports, places, places_dropped: _, inviters, explanations, readings } =
      after
    by_manager = tx.role >= Role.manager.rank()

    // The first manager's name is added with their account.
    named = names.all_changes(before.names, (id, old_name, _) => {
      by_manager or (old_name is none and id == tx.user_id)
    })

    kept_named = tx.keeps_rule("only a manager can change a name", named)
    proved require kept_named

    own_invitation =
      inviters.all_new_values(before.inviters, id => copy id, id => by_manager and id == tx.user_id)
    kept_own_invitation =
      tx.keeps_rule("an invitation is in the name of the manager who sent it", own_invitation)
    proved require kept_own_invitation

    // This one is only tested, since a proof can't follow what the library does to the accounts.
    vouched_for = has_only_managers_invitations(after, tx.members)
    tx.guard_rule("an invitation ends when its sender stops being a manager", vouched_for)

    set_by_manager = hours.all_changes(before.hours, (_, _, _) => by_manager)
    kept_set_by_manager = tx.keeps_rule("only a manager can set the hours", set_by_manager)
    proved require kept_set_by_manager

    make_a_day = hours.all_new_values(
      before.hours,
      saved => saved.shifts,
      shifts => timetable.flaw(shifts) is none,
    )
    kept_make_a_day = tx.keeps_rule("the shifts make up a day", make_a_day)
    proved require kept_make_a_day

    only_later = changes_only_later_hours(before, after)
    kept_only_later = tx.keeps_rule("new hours don't move a shift that has a report", only_later)
    proved require kept_only_later

    planned = places.all_changes(before.places, (_, _, _) => by_manager)
    kept_planned = tx.keeps_rule("only a manager can change a place", planned)
    proved require kept_planned

    ahead = changes_only_coming_places(before, after, tx)
    kept_ahead = tx.keeps_rule("a place is fixed once its shift starts or has a report", ahead)
    proved require kept_ahead

    honest = files_honestly(before, after, tx, before.open_shift(tx.now))
    kept_honest = tx.keeps_rule("a report is filed in its cashier's name, while it's open", honest)
    proved require kept_honest

    in_turn = lets_next_cashier_file(before, after, tx)
    kept_in_turn = tx.keeps_rule("a report is kept for the next cashier at first", in_turn)
    proved require kept_in_turn

    reserved = lets_rostered_person_file(before, after, tx)
    kept_reserved =
      tx.keeps_rule("a report is kept for the person who's on its shift at first", reserved)
    proved require kept_reserved

    on_record = only_adds_corrections(before, after, tx)
    kept_on_record = tx.keeps_rule("what a report first said stays on record", on_record)
    proved require kept_on_record

    dated = dates_each_rating(before, after, tx)
    kept_dated = tx.keeps_rule("a report is as late as its latest change of rating", dated)
    proved require kept_dated

    shown = shows_each_rating_change(before, after, tx)
    kept_shown = tx.keeps_rule("a report says when a rating was last changed", shown)
    proved require kept_shown

    own_report = reports.all_old_rows(before.reports, filed => filed.cashier_id == tx.user_id)
    kept_own_report = tx.keeps_rule("only its cashier can correct a report", own_report)
    proved require kept_own_report

    locks = respects_locks(before, after)
    kept_locks = tx.keeps_rule("a report locks when a later one is filed", locks)
    proved require kept_locks

    own_shift = explanations.all_changes(before.explanations, (shift, _, written) => {
      written?.owner == tx.user_id and answerable_for(before, shift, tx.now) == tx.user_id
    })

    kept_own_shift =
      tx.keeps_rule("only a shift's cashier, or whoever missed it, can explain it", own_shift)
    proved require kept_own_shift

    own_reply = readings.all_changes(before.readings, (shift, _, reading) => {
      by_manager and reading?.owner == explanations.get(shift)?.owner
    })

    kept_replies =
      tx.keeps_rule("only a manager can reply, and only to the cashier who wrote", own_reply)
    proved require kept_replies
  }

  // `name_of` and `load_zone` would panic without these. So the server also tests them as it
  // starts, on any rows that another release saved.
  fn invariants(before: State, after: State, edit checks: saved_state.Checks) {
    State { names, hours, reports, places, .. } = after

    has_name =
      reports.all_new_values(before.reports, filed => filed.cashier_id, id => names.has(id))
    kept_has_name = checks.keeps_rule("a report's cashier has a name", has_name)
    proved require kept_has_name

    name_stays =
      names.all_changes(before.names, (id, _, _) => names.has(id) or not after.has_reports_by(id))
    kept_name_stays = checks.keeps_rule("someone who has reports keeps their name", name_stays)
    proved require kept_name_stays

    place_named = places.all_new_values(before.places, id => copy id, id => names.has(id))
      and names.all_changes(
        before.names,
        (id, _, _) => names.has(id) or not after.has_places_for(id),
      )
    kept_place_named = checks.keeps_rule("someone who is on a shift has a name", place_named)
    proved require kept_place_named

    zone_loads =
      hours.all_new_values(before.hours, saved => saved.zone, zone => schedule.is_zone(zone))
    kept_zone_loads = checks.keeps_rule("the store's time zone loads", zone_loads)
    proved require kept_zone_loads
  }
}

// A change to an account doesn't show in the tables, so this looks at every invitation.
fn has_only_managers_invitations(after: State, accounts: members.Members) -> Bool {
  after.inviters.all().to_list().all(((id, sender_id)) => {
    if accounts.get(id)?.invited != true { return true }
    accounts.get(sender_id) is some(sender)
      and sender.role >= Role.manager.rank()
      and not sender.disabled
  })
}

// This covers a report that's filed in the same change.
fn changes_only_later_hours(before: State, after: State) -> Bool {
  latest = report.latest_shift(after.reports) else return true
  after.hours.all_changes(before.hours, (first_shift, _, _) => first_shift > latest)
}

// That rule is enough. If a change leaves alone the hours that had taken over by some shift, then
// that shift keeps its day, name and start. `State.open_shift` claims that there are such hours for
// any shift that can be reported on.
pub proof fn earlier_shifts_stay_put(before: State, after: State, shift: Int) {
  require before.has_hours_by(shift)
  require every first: Int {
    first > shift or identical(before.hours.row(first), after.hours.row(first))
  }

  claim if before.schedule() returns some(was) and after.schedule() returns some(now) {
    was.places_alike(now, shift)
  }

  if before.schedule() returns some(was) and after.schedule() returns some(now) {
    schedule.later_hours_are_ignored(was, now, before.hours.entries(), after.hours.entries(), shift)
  }
}

// So a missed report counts against the person who was on its shift when that started.
fn changes_only_coming_places(before: State, after: State, tx: saved_state.Tx) -> Bool {
  // Until the first report nobody can have missed one, and new hours renumber every shift.
  latest = report.latest_shift(after.reports) else return true
  after.places.all_changes(before.places, (shift, _, _) => {
    shift > latest
      and before.schedule() is some(current)
      and (shift > current.open_shift(tx.now) or tx.now < current.start_of(shift))
  })
}

fn files_honestly(before: State, after: State, tx: saved_state.Tx, open_shift: Int?) -> Bool {
  after.reports.all_changes(before.reports, (shift, old_report, new_report) => {
    if old_report is not none { return true }
    new_report?.cashier_id == tx.user_id and new_report?.filed_at == tx.now and open_shift == shift
  })
}

// Nobody files two reports in a row until the wait for the second is over.
fn lets_next_cashier_file(before: State, after: State, tx: saved_state.Tx) -> Bool {
  after.reports.all_changes(before.reports, (shift, old_report, new_report) => {
    is_double =
      old_report is none and after.reports.get(shift - 1)?.cashier_id == new_report?.cashier_id
    not is_double or is_wait_over(before, shift, tx.now)
  })
}

// Nobody covers for someone else until the wait is over.
fn lets_rostered_person_file(before: State, after: State, tx: saved_state.Tx) -> Bool {
  after.reports.all_changes(before.reports, (shift, old_report, new_report) => {
    is_cover =
      old_report is none and before.places.get(shift) is some(id) and new_report?.cashier_id != id
    not is_cover or is_wait_over(before, shift, tx.now)
  })
}

// The shift is half an hour old, or its report closes within 15 minutes.
fn is_wait_over(db: State, shift: Int, now: Moment) -> Bool {
  current = db.schedule() else return false
  now >= current.start_of(shift) + 30m or now >= current.opening_of(shift + 1) - 15m
}

// A report that's there isn't removed, and all that it may gain is a correction that's dated now.
fn only_adds_corrections(before: State, after: State, tx: saved_state.Tx) -> Bool {
  after.reports.all_changes(before.reports, (_, old_report, new_report) => {
    filed = old_report else return true
    new_report is some(corrected)
      and corrected == Report { ..filed, correction: corrected.correction }
      and corrected.correction?.corrected_at == tx.now
  })
}

// A change of rating moves that time on to now. Nothing else moves it, and nothing moves it back.
fn dates_each_rating(before: State, after: State, tx: saved_state.Tx) -> Bool {
  after.reports.all_changes(before.reports, (_, old_report, new_report) => {
    saved = new_report else return true
    was = old_report else return saved.counts_as_filed_at() == tx.now
    if saved.findings().ratings == was.findings().ratings {
      saved.counts_as_filed_at() == was.counts_as_filed_at()
    } else {
      saved.counts_as_filed_at() == max(was.counts_as_filed_at(), tx.now)
    }
  })
}

// A change of rating is dated now, unless the clock is behind an earlier one. Nothing else gives a
// report such a time, moves it or takes it away.
fn shows_each_rating_change(before: State, after: State, tx: saved_state.Tx) -> Bool {
  after.reports.all_changes(before.reports, (_, old_report, new_report) => {
    saved = new_report else return true
    was = old_report else return saved.rating_change() is none
    if saved.findings().ratings == was.findings().ratings {
      saved.rating_change() == was.rating_change()
    } else {
      saved.rating_change()?.made_at == max(was.rating_change()?.made_at else tx.now, tx.now)
    }
  })
}

// Nothing is added or changed behind the latest report.
fn respects_locks(before: State, after: State) -> Bool {
  latest = report.latest_shift(before.reports) else return true
  after.reports.all_changes(before.reports, (shift, _, _) => shift >= latest)
}

// Whoever filed a shift's report, or else whoever was on it, once it's too late to file.
fn answerable_for(db: State, shift: Int, now: Moment) -> Text? {
  if db.reports.get(shift) is some(filed) { return filed.cashier_id }
  if shift < try db.open_shift(now) { db.places.get(shift) } else { none }
}
