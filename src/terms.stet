// The terms in which other modules' claims speak of the private tables. These are never built, so
// no query can use them to get round access.stet.
part of state

pub spec fn State.saved_reports(self) -> Reports { @reports }

pub spec fn State.saved_places(self) -> Places { @places }

// Nothing differs but the places. So the reports, and the verdicts that come from them, are the
// same.
pub spec fn State.differs_only_in_places(self, other: State) -> Bool {
  identical(self, State { ..other, places: @places })
}

pub spec fn State.has_later_report(self, shift: Int) -> Bool {
  any later: Int { later > shift and @reports.row(later) is not none }
}

pub spec fn State.awaits_report(self, shift: Int, now: Moment) -> Bool {
  @open_shift(now) == shift
    and @reports.row(shift) is none
    and @explanations.row(shift) is none
    and not @has_later_report(shift)
}

pub spec fn State.has_to_wait(self, cashier_id: Str, shift: Int, now: Moment) -> Bool {
  is_anothers = @places.row(shift) is some(id) and id != cashier_id
  (@reports.row(shift - 1)?.cashier_id == cashier_id or is_anothers)
    and @schedule() is some(current)
    and now < current.start_of(shift) + 30m
    and now < current.opening_of(shift + 1) - 15m
}

// They were on the shift, its report is missing, and the store's records had begun by then.
pub spec fn State.has_missed(self, id: Str, shift: Int, open_shift: Int) -> Bool {
  @places.row(shift) == id
    and judging.is_missing(@reports, shift, open_shift)
    and any earlier: Int { earlier < shift and @reports.row(earlier) is not none }
}

// They worked the shift, or missed it.
pub spec fn State.answers_for(self, id: Str, shift: Int, open_shift: Int) -> Bool {
  @reports.row(shift)?.cashier_id == id or @has_missed(id, shift, open_shift)
}

pub spec fn State.may_explain(self, id: Str, shift: Int, now: Moment) -> Bool {
  @reports.row(shift)?.cashier_id == id
    or (@open_shift(now) is some(open) and @has_missed(id, shift, open))
}

pub spec fn State.has_hours_by(self, shift: Int) -> Bool {
  any first: Int { first <= shift and @hours.row(first) is not none }
}

// Someone has this name, or one that reads the same.
pub spec fn State.is_named(self, id: Str, name: Str) -> Bool {
  @names.row(id) is some(saved) and name_as_read(saved) == name_as_read(name)
}

pub spec fn State.cashier_name(self, shift: Int) -> Text? {
  @names.row((try @reports.row(shift)).cashier_id)
}

pub spec fn State.name_on(self, shift: Int) -> Text? { @names.row(try @places.row(shift)) }

// They're on the shift, and it has no report.
pub spec fn State.is_expected(self, id: Str, shift: Int) -> Bool {
  @places.row(shift) == id and @reports.row(shift) is none
}

pub spec fn State.is_cover(self, shift: Int) -> Bool {
  @places.row(shift) is some(id) and @reports.row(shift) is some(filed) and filed.cashier_id != id
}

pub spec fn State.is_missed(self, shift: Int, open_shift: Int) -> Bool {
  @places.row(shift) is some(id) and @has_missed(id, shift, open_shift)
}

pub spec fn State.has_outcome(self, shift: Int, now: Moment, shown: Outcome) -> Bool {
  @schedule() is some(current)
    and shown == judging.outcome(@reports, current, shift, current.open_shift(now))
}

pub spec fn State.saved_explanation(self, shift: Int) -> Explanation? {
  inside(try @explanations.row(shift))
}

pub spec fn State.saved_reading(self, shift: Int) -> Reading? { inside(try @readings.row(shift)) }

pub spec fn State.has_outdated_reply(self, shift: Int) -> Bool {
  @saved_reading(shift) is some(reading)
    and @saved_explanation(shift) is some(explanation)
    and reading.is_reply_outdated(explanation)
}

pub spec fn State.explainer(self, shift: Int) -> Text? { @explanations.row(shift)?.owner }

pub spec fn State.may_read_explanation(self, user: User, shift: Int) -> Bool {
  is_manager(user) or @explainer(shift) == user.id
}

spec fn inside<T>(stored: Private<T>) -> T? { stored.read(private_rows.read_as(stored.owner)) }

// All that a cashier may know is the same in both stores. Anything else may differ, including what
// other reports say, who filed them and when, other people's names and places, and whether they've
// explained a shift or been answered. This calls nothing in access.stet, so a mistake there can't
// change it.
pub spec fn State.looks_like(self, other: State, cashier: User) -> Bool {
  cashier.role < Role.manager.rank()
    and identical(@hours, other.hours)
    and @names.row(cashier.id) == other.names.row(cashier.id)
    and every shift: Int {
      identical(@known_to(cashier.id, shift), other.known_to(cashier.id, shift))
    }
}

// Checking in may also tell a cashier that someone is on the open shift, but not who.
pub spec fn State.is_open_shift_taken(self, now: Moment) -> Bool {
  @open_shift(now) is some(open) and @places.row(open) is not none
}

// And filing may tell them this, which is only true if the clock was set back. It's false of every
// shift but the open one, so no refusal may reveal that another has been explained.
pub spec fn State.is_open_and_explained_as_missed(self, shift: Int, now: Moment) -> Bool {
  @open_shift(now) == shift and @reports.row(shift) is none and @explanations.row(shift) is not none
}

// What a cashier may know of one shift.
spec data Known {
  has_report: Bool,
  is_on: Bool,
  own_report: Report?,
  report_after_own: Report?,
  own_explanation: Private<Explanation>?,
  own_reading: Private<Reading>?,
}

spec fn State.known_to(self, cashier_id: Str, shift: Int) -> Known {
  filed = @reports.row(shift)
  follows_own = shift > Int.min_value() and @reports.row(shift - 1)?.cashier_id == cashier_id
  Known {
    has_report: filed is not none,
    is_on: @places.row(shift) == cashier_id,
    own_report: if filed?.cashier_id == cashier_id { filed } else { none },
    report_after_own: if follows_own and filed is some(next) {
      Report { ..next, cashier_id: "" }
    } else {
      none
    },
    own_explanation: if @explanations.row(shift)?.owner == cashier_id {
      @explanations.row(shift)
    } else {
      none
    },
    own_reading: if @readings.row(shift)?.owner == cashier_id {
      @readings.row(shift)
    } else {
      none
    },
  }
}
