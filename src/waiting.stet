// The wait, during which a report is left for the cashier whose turn it is. `Schedule` says when
// it ends.
part of state

// Why someone can't file a report yet.
pub type WaitReason = staying_on | on_both_shifts | covering

// Whoever filed the last report would be rating their own work, so the next cashier gets first go.
// So does the person who's on the shift. Nobody waits for a report that a later one rules out.
fn State.wait_reason(
  self,
  cashier_id: Str,
  schedule: Schedule,
  shift: Int,
  now: Moment,
) -> WaitReason? {
  filed_last = @reports.get(shift - 1)?.cashier_id == cashier_id
  is_on = @places.get(shift) == cashier_id
  if now >= schedule.end_of_wait(shift) or @is_locked(shift) { return none }
  if filed_last {
    return if is_on { WaitReason.on_both_shifts } else { WaitReason.staying_on }
  }

  if @places.has(shift) and not is_on { WaitReason.covering } else { none }
}

table wait_refusal(reason: WaitReason, is_cut_short: Bool) -> Str {
  :covering | false => "Someone else is on this shift, so you can't file its report until half an hour into it."
  :covering | true  => "Someone else is on this shift, so you can't file its report until 15 minutes before it closes."
  _         | false => "You filed the last report, so you can't file this one until half an hour into its shift."
  _         | true  => "You filed the last report, so you can't file this one until 15 minutes before it closes."
}
