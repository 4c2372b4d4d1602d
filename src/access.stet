// Who may see what. Queries get their rows from these functions, and don't test the user
// themselves. One that takes a `Staff` is for managers, since nobody else can get one.
part of state

pub fn is_manager(user: User) -> Bool {
  claim result == (user.role >= Role.manager.rank())

  roles.with_rank(user.role) is :manager
}

// ## For managers only

// The hours that were set last, which may not have begun yet.
pub fn State.newest_hours(self, _manager: Staff) -> Hours? {
  @hours.all().reversed().limit(1).values().first()
}

pub fn State.all_reports(self, _manager: Staff) -> read Reports { @reports }

pub fn State.all_places(self, _manager: Staff) -> read Places { @places }

pub fn State.dropped_by_new_hours(self, _manager: Staff) -> Int { @places_dropped }

// This includes those who have since accepted.
pub fn State.invited_by(self, _manager: Staff, sender_id: Str) -> List<Text> {
  claim every id: Text { result.has(id) == (@inviters.row(id) == sender_id) }

  @inviters.all().keys().filter(id => @inviters.get(id) == sender_id)
}

// ## Who someone is
// Each of these says whether it gives an id or a name. One that takes a `User` gives none for a
// person whom that user may not know of. The `unchecked` ones behind them are in places.stet.

pub fn State.name_of(self, _manager: Staff, id: Str) -> Text {
  @names.get(id) else panic("a name is kept for as long as its account")
}

// A cashier is told no name but their own, so not who rated their shift.
pub fn State.name_if_allowed(self, user: User, id: Str) -> Text? {
  claim result == if is_manager(user) or id == user.id { @names.row(id) } else { none }

  if is_manager(user) or id == user.id { @names.get(id) } else { none }
}

// The person who was on a shift, if someone else filed its report. A cashier isn't told whom they
// covered for, or that they did.
pub fn State.covered_for_name(self, user: User, shift: Int) -> Text? {
  claim result == if is_manager(user) and @is_cover(shift) { @name_on(shift) } else { none }

  if is_manager(user) { @names.get(try @unchecked_covered_for_id(shift)) } else { none }
}

pub fn State.covered_for_id(self, _manager: Staff, shift: Int) -> Text? {
  @unchecked_covered_for_id(shift)
}

// The person who missed a shift's report. A cashier only learns of their own.
pub fn State.missed_by_name(self, user: User, shift: Int, open_shift: Int) -> Text? {
  spec may_know = is_manager(user) or @places.row(shift) == user.id
  claim result == if may_know and @is_missed(shift, open_shift) { @name_on(shift) } else { none }

  @name_if_allowed(user, try @unchecked_missed_by_id(shift, open_shift))
}

pub fn State.missed_by_id(self, _manager: Staff, shift: Int, open_shift: Int) -> Text? {
  @unchecked_missed_by_id(shift, open_shift)
}

pub fn State.is_missed_by_user(self, user: User, shift: Int, open_shift: Int) -> Bool {
  @unchecked_missed_by_id(shift, open_shift) == user.id
}

// Whoever explained a shift, which is its cashier or the person who missed it.
pub fn State.explainer_name(self, manager: Staff, shift: Int) -> Text {
  @name_of(manager, @explanations.get(shift)?.owner else panic("that shift isn't explained"))
}

// ## Shifts and their reports

pub type Filer = nobody | me | someone_else

// Anyone may know whether a shift has its report, since they'd find out by trying to file one.
pub fn State.filer(self, user: User, shift: Int) -> Filer {
  filed = @reports.get(shift) else return :nobody
  if filed.cashier_id == user.id { :me } else { :someone_else }
}

// This tells them that someone is on the shift, as trying to file would, but not who.
pub fn State.own_wait_reason(
  self,
  user: User,
  schedule: Schedule,
  shift: Int,
  now: Moment,
) -> WaitReason? {
  @wait_reason(user.id, schedule, shift, now)
}

// Only signing in makes a User, so no export can ask for a report under someone else's id.
pub fn State.own_report(self, user: User, shift: Int) -> Report {
  claim succeeds == (@reports.row(shift)?.cashier_id == user.id)
  claim if succeeds { @reports.row(shift) == result }

  @report_filed_by(user.id, shift)
}

// This believes the id that it's given, so it has to stay private.
fn State.report_filed_by(self, cashier_id: Str, shift: Int) -> Report {
  if @reports.get(shift) is some(filed) and filed.cashier_id == cashier_id { return filed }
  fail calls.not_found("That isn't one of your shifts.")
}

// A shift's own report and the next one, which between them judge it. A cashier who missed the
// shift gets neither.
pub fn State.reports_around(self, user: User, shift: Int, open_shift: Int) -> (Report?, Report?) {
  claim if not is_manager(user) { succeeds == @answers_for(user.id, shift, open_shift) }
  claim if is_manager(user) {
    succeeds == (@first_shift(open_shift) <= shift <= report.last_on_record(@reports, open_shift))
  }

  claim if succeeds {
    result
      == if is_manager(user) or @reports.row(shift) is not none {
        (@reports.row(shift), @reports.row(shift + 1))
      } else {
        (none, none)
      }
  }

  if not is_manager(user) {
    if @is_missed_by_user(user, shift, open_shift) { return (none, none) }
    return (@own_report(user, shift), @reports.get(shift + 1))
  }

  if not @first_shift(open_shift) <= shift <= report.last_on_record(@reports, open_shift) {
    fail calls.not_found("There's no such shift.")
  }

  (@reports.get(shift), @reports.get(shift + 1))
}

pub fn State.outcome(self, user: User, schedule: Schedule, shift: Int, open_shift: Int) -> Outcome {
  claim succeeds == (is_manager(user) or @answers_for(user.id, shift, open_shift))
  claim if succeeds {
    result == judging.outcome(@reports, schedule, shift, open_shift)
  }

  if not is_manager(user) and not @is_missed_by_user(user, shift, open_shift) {
    _ = @own_report(user, shift)
  }

  judging.outcome(@reports, schedule, shift, open_shift)
}

// The shifts of a span that someone worked or missed, newest first.
pub fn State.shifts_answered_for(self, user: User, id: Str, span: Span) -> List<Int> {
  claim succeeds == (is_manager(user) or id == user.id)
  claim if succeeds { result.strictly_sorted((a, b) => a > b) }
  claim if succeeds {
    every shift: Int {
      result.has(shift) == (shift >= span.first and @answers_for(id, shift, span.open))
    }
  }

  if not is_manager(user) and id != user.id { fail calls.not_found() }
  (worked, missed) = (@shifts_worked(id, span.first), @shifts_missed(id, span))
  newest_first(worked, missed)
}

// Puts two lists of shifts together, if no shift is in both.
fn newest_first(some_shifts: [Int], others: [Int]) -> List<Int> {
  proved require some_shifts.strictly_sorted((a, b) => a < b)
    and others.strictly_sorted((a, b) => a < b)
  proved require every shift in some_shifts { not others.has(shift) }
  claim result.strictly_sorted((a, b) => a > b)
  claim every shift: Int {
    result.has(shift) == (some_shifts.has(shift) or others.has(shift))
  }

  (some_shifts + others).sorted().reversed()
}

// The user's own places from the open shift on, leaving out any that has its report.
pub fn State.coming_shifts(self, user: User, open_shift: Int) -> List<Int> {
  claim result.strictly_sorted((a, b) => a < b)
  claim every shift: Int {
    result.has(shift)
      == (shift >= open_shift and @places.row(shift) == user.id and @reports.row(shift) is none)
  }

  @places_from(user.id, open_shift).filter(shift => not @reports.has(shift))
}

// ## Explanations and replies

// Refuses a shift that the user neither worked nor missed.
pub fn State.check_explainable(self, tx: saved_state.Tx, shift: Int) {
  claim succeeds == @may_explain(tx.user_id, shift, tx.now)

  if @open_shift(tx.now) is some(open) and @unchecked_missed_by_id(shift, open) == tx.user_id {
    return
  }

  _ = @report_filed_by(tx.user_id, shift)
}

// This is the only way to look inside a private row, as a claim in main.stet shows.
pub fn open_private<T>(user: User, stored: Private<T>) -> read T? {
  from stored
  claim (result is not none) == (is_manager(user) or stored.owner == user.id)
  claim if result is some(row) { identical(inside(stored), some(row)) }

  stored.read(private_rows.read_as(if is_manager(user) { stored.owner } else { user.id }))
}

pub fn State.explanation(self, user: User, shift: Int) -> Explanation? {
  claim result == if @may_read_explanation(user, shift) { @saved_explanation(shift) } else { none }

  stored = try @explanations.get(shift)
  open_private(user, stored)
}

pub fn State.is_explained(self, _manager: Staff, shift: Int) -> Bool { @explanations.has(shift) }

pub fn State.explained_shifts(self, _manager: Staff) -> List<Int> {
  claim every shift: Int { result.has(shift) == (@explanations.row(shift) is not none) }

  @explanations.all().reversed().keys()
}

// This stays private, so that nobody gets a reply without its mark.
fn State.reading(self, user: User, shift: Int) -> Reading? {
  claim result
    == if is_manager(user) or @readings.row(shift)?.owner == user.id {
      @saved_reading(shift)
    } else {
      none
    }

  stored = try @readings.get(shift)
  open_private(user, stored)
}

pub fn State.reply(self, user: User, shift: Int) -> MarkedReply? {
  claim result?.reply == @reading(user, shift)?.reply
  claim if result is some(marked) {
    marked.is_outdated == (@explanation(user, shift) is not none and @has_outdated_reply(shift))
  }

  reading = try @reading(user, shift)
  MarkedReply {
    reply: try reading.reply,
    is_outdated: @explanation(user, shift) is some(now) and reading.is_reply_outdated(now),
  }
}

pub fn State.is_unread(self, user: User, shift: Int) -> Bool {
  claim if is_manager(user) {
    result == (@saved_explanation(shift)?.revision != @saved_reading(shift)?.revision)
  }

  @explanation(user, shift)?.revision != @reading(user, shift)?.revision
}
