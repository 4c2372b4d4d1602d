// The terms in which other modules' claims speak of the private tables. These are never built, so
// no query can use them to get round access.stet.
part of state

pub spec fn State.saved_reports(self) -> Reports { @reports }

pub spec fn State.cashier_name(self, shift: Int) -> Text? {
  @names.row((try @reports.row(shift)).cashier_id)
}

pub spec fn State.has_outcome(self, shift: Int, now: Moment, shown: Outcome) -> Bool {
  @open_shift(now) is some(open) and shown == judging.outcome(@reports, shift, open)
}
