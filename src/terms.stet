// The terms in which other modules' claims speak of the private tables. These are never built, so
// no query can use them to get round access.stet.
part of state

pub spec fn State.saved_reports(self) -> Reports { @reports }

pub spec fn State.cashier_name(self, shift: Int) -> Text? {
  @names.row((try @reports.row(shift)).cashier_id)
}

pub spec fn State.has_outcome(self, shift: Int, now: Moment, shown: Outcome) -> Bool {
  @open_shift(now) is some(open) and shown == judging.outcome(@reports, shift, open)
}

pub spec fn State.saved_explanation(self, shift: Int) -> Explanation? {
  inside(try @explanations.row(shift))
}

pub spec fn State.saved_reading(self, shift: Int) -> Reading? { inside(try @readings.row(shift)) }

pub spec fn State.explainer(self, shift: Int) -> Text? { @explanations.row(shift)?.owner }

pub spec fn State.may_read_explanation(self, user: User, shift: Int) -> Bool {
  is_manager(user) or @explainer(shift) == user.id
}

spec fn inside<T>(stored: Private<T>) -> T? { stored.read(private_rows.read_as(stored.owner)) }
