// The rules that every change has to follow. If one is broken, nothing is saved.
part of state

pub State is saved_state.Stored {
  keeps_members = true
  keeps_jobs = true
  staff_role = Role.manager.rank()  // The lowest rank for an export that takes `Staff`.

  fn rules(before: State, after: State, edit tx: saved_state.Tx) {
    // A new table won't compile until it's listed here.
    State { names, hours, reports, explanations, readings } = after
    is_manager = tx.role >= Role.manager.rank()

    only_own_name = names.all_changes(before.names, (id, _, _) => id == tx.user_id)
    kept_names =
      tx.keeps_rule("only a manager can set someone else's name", only_own_name or is_manager)
    proved require kept_names

    managers_set_hours = hours.all_changes(before.hours, (_, _, _) => is_manager)
    kept_managers_set_hours = tx.keeps_rule("only a manager can set the hours", managers_set_hours)
    proved require kept_managers_set_hours

    latest_shift = report.latest_shift(before.reports)
    only_later_shifts = hours.all_changes(before.hours, (first_shift, _, _) => {
      latest_shift is not some(latest) or first_shift > latest
    })

    kept_only_later_shifts =
      tx.keeps_rule("new hours don't move a shift that has a report", only_later_shifts)
    proved require kept_only_later_shifts

    open_shift = before.open_shift(tx.now)
    filed_properly = reports.all_changes(before.reports, (shift, old_report, new_report) => {
      old_report is not none
        or (new_report?.cashier_id == tx.user_id
          and new_report?.filed_at == tx.now
          and open_shift == shift)
    })

    kept_filed_properly =
      tx.keeps_rule("a report is filed in its cashier's name, while it's open", filed_properly)
    proved require kept_filed_properly

    stay_on_record = reports.all_changes(before.reports, (_, old_report, new_report) => {
      filed = old_report else return true
      new_report is some(corrected)
        and corrected == Report { ..filed, correction: corrected.correction }
        and corrected.correction?.made_at == tx.now
    })

    kept_stay_on_record = tx.keeps_rule("what a report first said stays on record", stay_on_record)
    proved require kept_stay_on_record

    only_own_reports = reports.all_old_rows(before.reports, filed => filed.cashier_id == tx.user_id)
    kept_only_own_reports = tx.keeps_rule("only its cashier can correct a report", only_own_reports)
    proved require kept_only_own_reports

    locks_hold = reports.all_changes(before.reports, (shift, _, _) => {
      latest_shift is not some(latest) or shift >= latest
    })

    kept_locks_hold = tx.keeps_rule("a report locks when a later one is filed", locks_hold)
    proved require kept_locks_hold

    own_explanations = explanations.all_changes(before.explanations, (shift, _, written) => {
      written?.owner == tx.user_id and before.reports.get(shift)?.cashier_id == tx.user_id
    })

    kept_own_explanations = tx.keeps_rule("only a shift's cashier can explain it", own_explanations)
    proved require kept_own_explanations

    managers_reply = readings.all_changes(before.readings, (shift, _, reading) => {
      is_manager and reading?.owner == explanations.get(shift)?.owner
    })

    kept_managers_reply =
      tx.keeps_rule("only a manager can reply, and only to the cashier who wrote", managers_reply)
    proved require kept_managers_reply
  }
}
