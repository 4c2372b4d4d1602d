// A cashier's record: the shifts that they worked, how those were judged, and the ones they missed.
import calls
import fields
import server/backend { Now, User }
import ../share/period { Period }
import ../share/tally
import ../share/tally { Tally }
import ../share/verdicts { Outcome }
import ./judging
import ./schedule { Shift }
import ./state
import ./state { Span, State }

// How far a shift's explanation has got.
pub type ExplanationStage = unexplained | explained | answered | answered_before_change

// A shift that they worked or missed.
pub data ListedShift {
  shift: Shift,
  is_missed: Bool,
  outcome: Outcome,
  explanation: ExplanationStage,
}

pub ListedShift is fields.Fields

// The newest shift comes first.
pub data Record { name: Text, tally: Tally, shifts: List<ListedShift> }

// With no `cashier_id`, this is the user's own record.
export query record(user: User, db: State, now: Now, cashier_id: Text?, period: Period) -> Record {
  spec whose = cashier_id else user.id
  claim succeeds
    == ((state.is_manager(user) or whose == user.id) and db.names.row(whose) is not none)
  claim if succeeds { db.names.row(whose) == result.name }

  claim if succeeds {
    if db.span(period, now) is some(covered) {
      are_shifts_of(result.shifts, user, db, covered, whose)
    } else {
      result.shifts.is_empty()
    }
  }

  // The tally counts those of its shifts that were judged.
  claim if succeeds {
    result.tally.counts(result.shifts.filter_map(one => one.outcome.handover()))
  }

  id = cashier_id else user.id
  name = db.name_if_allowed(user, id) else fail calls.not_found("There's no such record.")
  shifts = if db.span(period, now) is some(span) { shifts_of(user, db, span, id) } else { [] }
  Record { name, tally: tally.count(shifts.filter_map(one => one.outcome.handover())), shifts }
}

fn shifts_of(user: User, db: State, span: Span, id: Str) -> List<ListedShift> {
  claim succeeds == (state.is_manager(user) or id == user.id)
  claim if succeeds { are_shifts_of(result, user, db, span, id) }

  db.shifts_answered_for(user, id, span).map(number => listed_shift(user, db, span, number))
}

fn listed_shift(user: User, db: State, span: Span, number: Int) -> ListedShift {
  claim if succeeds {
    result.shift.number == number and result.is_true_of(user, db, span)
  }

  outcome = db.outcome(user, span.schedule, number, span.open)
  ListedShift {
    shift: span.schedule.shift(number),
    is_missed: outcome is :report_missing,
    outcome,
    explanation: stage_of(user, db, number),
  }
}

fn stage_of(user: User, db: State, number: Int) -> ExplanationStage {
  if db.reply(user, number) is some(marked) {
    return if marked.is_outdated { :answered_before_change } else { :answered }
  }

  if db.explanation(user, number) is none { :unexplained } else { :explained }
}

// ## What the claims mean

// These are the span's shifts that this person worked or missed, each once, and no others.
pub spec fn are_shifts_of(
  shifts: [ListedShift],
  user: User,
  db: State,
  span: Span,
  id: Str,
) -> Bool {
  has_just_theirs = every number: Int {
    (any one in shifts { one.shift.number == number })
      == (number >= span.first and db.answers_for(id, number, span.open))
  }

  is_newest_first(shifts) and has_just_theirs and every one in shifts {
    one.is_true_of(user, db, span)
      and one.is_missed == db.has_missed(id, one.shift.number, span.open)
  }
}

pub spec fn is_newest_first(shifts: [ListedShift]) -> Bool {
  shifts.strictly_sorted((a, b) => a.shift.number > b.shift.number)
}

pub spec fn ListedShift.is_true_of(self, user: User, db: State, span: Span) -> Bool {
  number = @shift.number
  @shift == span.schedule.shift(number)
    and @is_missed == judging.is_missing(db.saved_reports(), number, span.open)
    and judging.outcome(db.saved_reports(), span.schedule, number, span.open) returns _
    and @outcome == judging.outcome(db.saved_reports(), span.schedule, number, span.open)
    and match @explanation {
      :unexplained => db.explanation(user, number) is none and db.reply(user, number) is none
      :explained => db.explanation(user, number) is not none and db.reply(user, number) is none
      :answered => db.reply(user, number)?.is_outdated == false
      :answered_before_change => db.reply(user, number)?.is_outdated == true
    }
}
