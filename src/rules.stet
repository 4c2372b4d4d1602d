// The rules that every change has to follow. Each is tested as a change is saved, and `stet prove`
// shows of all but one that no mutation can break it, including any that's added later.
part of state

pub State is saved_state.Stored {
  keeps_members = true
  keeps_jobs = true
  staff_role = Role.manager.rank()  // The lowest rank for an export that takes `Staff`.

  fn rules(before: State, after: State, edit tx: saved_state.Tx) {
    // A new table won't compile until it's listed here, so that it isn't left without rules.
    State {
      names,
      hours,
      places,
      places_dropped: _,
      inviters: _,
      reports: _,
      explanations: _,
      readings: _,
    } = after

    by_manager = is_by_manager(tx)

    // The first manager's name is added with their account.
    may_change_names = names.all_changes(before.names, (id, old_name, _) => {
      by_manager or (old_name is none and id == tx.user_id)
    })

    kept_names = tx.keeps_rule("only a manager can change a name", may_change_names)
    proved require kept_names

    may_set_hours = hours.all_changes(before.hours, (_, _, _) => by_manager)
    kept_hours = tx.keeps_rule("only a manager can set the hours", may_set_hours)
    proved require kept_hours

    may_change_places = places.all_changes(before.places, (_, _, _) => by_manager)
    kept_places = tx.keeps_rule("only a manager can change a place", may_change_places)
    proved require kept_places

    // Their proofs only reach the mutations while this function has a `proved require` of its own.
    invitation_rules(before, after, edit tx)
    hours_rules(before, after, edit tx)
    roster_rules(before, after, edit tx)
    filing_rules(before, after, edit tx)
    correction_rules(before, after, edit tx)
    explanation_rules(before, after, edit tx)
  }

  // `name_of` and `load_zone` would panic without these. So the server also tests them as it
  // starts, on any rows that another release saved.
  fn invariants(before: State, after: State, edit checks: saved_state.Checks) {
    State { names, hours, reports, places, .. } = after

    has_name =
      reports.all_new_values(before.reports, filed => filed.cashier_id, id => names.has(id))
    kept_has_name = checks.keeps_rule("a report's cashier has a name", has_name)
    proved require kept_has_name

    name_stays =
      names.all_changes(before.names, (id, _, _) => names.has(id) or not after.has_reports_by(id))
    kept_name_stays = checks.keeps_rule("someone who has reports keeps their name", name_stays)
    proved require kept_name_stays

    place_named = places.all_new_values(before.places, id => copy id, id => names.has(id))
      and names.all_changes(
        before.names,
        (id, _, _) => names.has(id) or not after.has_places_for(id),
      )
    kept_place_named = checks.keeps_rule("someone who is on a shift has a name", place_named)
    proved require kept_place_named

    zone_loads =
      hours.all_new_values(before.hours, saved => saved.zone, zone => schedule.is_zone(zone))
    kept_zone_loads = checks.keeps_rule("the store's time zone loads", zone_loads)
    proved require kept_zone_loads
  }
}

fn is_by_manager(tx: saved_state.Tx) -> Bool { tx.role >= Role.manager.rank() }

// ## Invitations

fn invitation_rules(before: State, after: State, edit tx: saved_state.Tx) {
  records_sender = after.inviters.all_new_values(
    before.inviters,
    id => copy id,
    id => is_by_manager(tx) and id == tx.user_id,
  )
  kept_senders =
    tx.keeps_rule("an invitation is in the name of the manager who sent it", records_sender)
  proved require kept_senders

  // This one is only tested, since a proof can't follow what the library does to the accounts.
  senders_are_managers = has_only_managers_invitations(after, tx.members)
  tx.guard_rule("an invitation ends when its sender stops being a manager", senders_are_managers)
}

// A change to an account doesn't show in the tables, so this looks at every invitation.
fn has_only_managers_invitations(after: State, accounts: members.Members) -> Bool {
  after.inviters.all().to_list().all(((id, sender_id)) => {
    if accounts.get(id)?.invited != true { return true }
    accounts.get(sender_id) is some(sender)
      and sender.role >= Role.manager.rank()
      and not sender.disabled
  })
}

// ## The hours

fn hours_rules(before: State, after: State, edit tx: saved_state.Tx) {
  shifts_make_a_day = after.hours.all_new_values(
    before.hours,
    saved => saved.shifts,
    shifts => timetable.flaw(shifts) is none,
  )
  kept_day = tx.keeps_rule("the shifts make up a day", shifts_make_a_day)
  proved require kept_day

  moves_no_report = changes_only_later_hours(before, after)
  kept_reported_shifts =
    tx.keeps_rule("new hours don't move a shift that has a report", moves_no_report)
  proved require kept_reported_shifts
}

// This covers a report that's filed in the same change.
fn changes_only_later_hours(before: State, after: State) -> Bool {
  latest = report.latest_shift(after.reports) else return true
  after.hours.all_changes(before.hours, (first_shift, _, _) => first_shift > latest)
}

// That rule is enough. If a change leaves alone the hours that had taken over by some shift, then
// that shift keeps its day, name and start. `State.open_shift` claims that there are such hours for
// any shift that can be reported on.
pub proof fn earlier_shifts_stay_put(before: State, after: State, shift: Int) {
  require before.has_hours_by(shift)
  require every first: Int {
    first > shift or identical(before.hours.row(first), after.hours.row(first))
  }

  claim if before.schedule() returns some(was) and after.schedule() returns some(now) {
    was.places_alike(now, shift)
  }

  if before.schedule() returns some(was) and after.schedule() returns some(now) {
    schedule.later_hours_are_ignored(was, now, before.hours.entries(), after.hours.entries(), shift)
  }
}

// ## The roster

fn roster_rules(before: State, after: State, edit tx: saved_state.Tx) {
  leaves_fixed_places = changes_only_coming_places(before, after, tx)
  kept_fixed_places =
    tx.keeps_rule("a place is fixed once its shift starts or has a report", leaves_fixed_places)
  proved require kept_fixed_places
}

// So a missed report counts against the person who was on its shift when that started.
fn changes_only_coming_places(before: State, after: State, tx: saved_state.Tx) -> Bool {
  // Until the first report nobody can have missed one, and new hours renumber every shift.
  latest = report.latest_shift(after.reports) else return true
  after.places.all_changes(before.places, (shift, _, _) => {
    shift > latest
      and before.schedule() is some(current)
      and (shift > current.open_shift(tx.now) or tx.now < current.start_of(shift))
  })
}

// ## Filing a report

fn filing_rules(before: State, after: State, edit tx: saved_state.Tx) {
  is_own_and_open = files_honestly(before, after, tx, before.open_shift(tx.now))
  kept_filer =
    tx.keeps_rule("a report is filed in its cashier's name, while it's open", is_own_and_open)
  proved require kept_filer

  doubles_wait = lets_next_cashier_file(before, after, tx)
  kept_doubles = tx.keeps_rule("a report is kept for the next cashier at first", doubles_wait)
  proved require kept_doubles

  covers_wait = lets_rostered_person_file(before, after, tx)
  kept_covers =
    tx.keeps_rule("a report is kept for the person who's on its shift at first", covers_wait)
  proved require kept_covers
}

fn files_honestly(before: State, after: State, tx: saved_state.Tx, open_shift: Int?) -> Bool {
  after.reports.all_changes(before.reports, (shift, old_report, new_report) => {
    if old_report is not none { return true }
    new_report?.cashier_id == tx.user_id and new_report?.filed_at == tx.now and open_shift == shift
  })
}

// Nobody files two reports in a row until the wait for the second is over.
fn lets_next_cashier_file(before: State, after: State, tx: saved_state.Tx) -> Bool {
  after.reports.all_changes(before.reports, (shift, old_report, new_report) => {
    is_double =
      old_report is none and after.reports.get(shift - 1)?.cashier_id == new_report?.cashier_id
    not is_double or is_wait_over(before, shift, tx.now)
  })
}

// Nobody covers for someone else until the wait is over.
fn lets_rostered_person_file(before: State, after: State, tx: saved_state.Tx) -> Bool {
  after.reports.all_changes(before.reports, (shift, old_report, new_report) => {
    is_cover =
      old_report is none and before.places.get(shift) is some(id) and new_report?.cashier_id != id
    not is_cover or is_wait_over(before, shift, tx.now)
  })
}

// The shift is half an hour old, or its report closes within 15 minutes.
fn is_wait_over(db: State, shift: Int, now: Moment) -> Bool {
  current = db.schedule() else return false
  now >= current.start_of(shift) + 30m or now >= current.opening_of(shift + 1) - 15m
}

// ## Correcting a report

fn correction_rules(before: State, after: State, edit tx: saved_state.Tx) {
  keeps_first_findings = only_adds_corrections(before, after, tx)
  kept_first_findings =
    tx.keeps_rule("what a report first said stays on record", keeps_first_findings)
  proved require kept_first_findings

  lateness_is_true = dates_each_rating(before, after, tx)
  kept_lateness =
    tx.keeps_rule("a report is as late as its latest change of rating", lateness_is_true)
  proved require kept_lateness

  rating_change_is_true = shows_each_rating_change(before, after, tx)
  kept_rating_change =
    tx.keeps_rule("a report says when a rating was last changed", rating_change_is_true)
  proved require kept_rating_change

  corrects_own_report =
    after.reports.all_old_rows(before.reports, filed => filed.cashier_id == tx.user_id)
  kept_corrector = tx.keeps_rule("only its cashier can correct a report", corrects_own_report)
  proved require kept_corrector

  leaves_locked_reports = respects_locks(before, after)
  kept_locks = tx.keeps_rule("a report locks when a later one is filed", leaves_locked_reports)
  proved require kept_locks
}

// A report that's there isn't removed, and all that it may gain is a correction that's dated now.
fn only_adds_corrections(before: State, after: State, tx: saved_state.Tx) -> Bool {
  after.reports.all_changes(before.reports, (_, old_report, new_report) => {
    filed = old_report else return true
    new_report is some(corrected)
      and corrected == Report { ..filed, correction: corrected.correction }
      and corrected.correction?.corrected_at == tx.now
  })
}

// A change of rating moves `counts_as_filed_at` on to now. Nothing else moves it, and nothing moves
// it back.
fn dates_each_rating(before: State, after: State, tx: saved_state.Tx) -> Bool {
  after.reports.all_changes(before.reports, (_, old_report, new_report) => {
    saved = new_report else return true
    was = old_report else return saved.counts_as_filed_at() == tx.now
    if saved.findings().ratings == was.findings().ratings {
      saved.counts_as_filed_at() == was.counts_as_filed_at()
    } else {
      saved.counts_as_filed_at() == max(was.counts_as_filed_at(), tx.now)
    }
  })
}

// A change of rating is dated now, unless the clock is behind an earlier one. Nothing else gives a
// report such a time, moves it or takes it away.
fn shows_each_rating_change(before: State, after: State, tx: saved_state.Tx) -> Bool {
  after.reports.all_changes(before.reports, (_, old_report, new_report) => {
    saved = new_report else return true
    was = old_report else return saved.rating_change() is none
    if saved.findings().ratings == was.findings().ratings {
      saved.rating_change() == was.rating_change()
    } else {
      saved.rating_change()?.made_at == max(was.rating_change()?.made_at else tx.now, tx.now)
    }
  })
}

// Nothing is added or changed behind the latest report.
fn respects_locks(before: State, after: State) -> Bool {
  latest = report.latest_shift(before.reports) else return true
  after.reports.all_changes(before.reports, (shift, _, _) => shift >= latest)
}

// ## Explanations and replies

fn explanation_rules(before: State, after: State, edit tx: saved_state.Tx) {
  explains_own_shift = after.explanations.all_changes(before.explanations, (shift, _, written) => {
    written?.owner == tx.user_id and answerable_for(before, shift, tx.now) == tx.user_id
  })

  kept_explainer = tx.keeps_rule(
    "only a shift's cashier, or whoever missed it, can explain it",
    explains_own_shift,
  )
  proved require kept_explainer

  replies_to_writer = after.readings.all_changes(before.readings, (shift, _, reading) => {
    is_by_manager(tx) and reading?.owner == after.explanations.get(shift)?.owner
  })

  kept_replier =
    tx.keeps_rule("only a manager can reply, and only to the cashier who wrote", replies_to_writer)
  proved require kept_replier
}

// Whoever filed a shift's report, or else whoever was on it, once it's too late to file.
fn answerable_for(db: State, shift: Int, now: Moment) -> Text? {
  if db.reports.get(shift) is some(filed) { return filed.cashier_id }
  if shift < try db.open_shift(now) { db.places.get(shift) } else { none }
}
