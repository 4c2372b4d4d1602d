// The lemmas for privacy.stet, which say what two stores that look alike agree on.
part of state

pub proof fn same_shifts_reported(a: State, b: State, user: User) {
  require a.looks_like(b, user)
  claim every shift: Int {
    (a.reports.row(shift) is none) == (b.reports.row(shift) is none)
  }

  claim every shift: Int {
    (a.reports.row(shift)?.cashier_id == user.id) == (b.reports.row(shift)?.cashier_id == user.id)
  }

  claim every shift: Int { a.has_later_report(shift) == b.has_later_report(shift) }
}

pub proof fn same_places(a: State, b: State, user: User) {
  require a.looks_like(b, user)
  claim every shift: Int {
    (a.places.row(shift) == user.id) == (b.places.row(shift) == user.id)
  }

  claim every shift: Int {
    every open: Int {
      a.has_missed(user.id, shift, open) == b.has_missed(user.id, shift, open)
    }
  }
}

pub proof fn same_own_shift(a: State, b: State, user: User, shift: Int) {
  require a.looks_like(b, user)
  claim if a.reports.row(shift)?.cashier_id == user.id {
    identical(a.reports.row(shift), b.reports.row(shift))
  }

  claim if a.reports.row(shift)?.cashier_id == user.id
      and shift < Int.max_value()
      and a.reports.row(shift + 1) is some(next) {
    b.reports.row(shift + 1) is some(other)
      and identical(other, Report { ..next, cashier_id: other.cashier_id })
  }

  claim a.explanation(user, shift) == b.explanation(user, shift)
  claim a.reading(user, shift) == b.reading(user, shift)
}

pub proof fn same_span(a: State, b: State, user: User, period: Period, now: Moment) {
  require a.looks_like(b, user)
  claim if a.span(period, now) returns one and b.span(period, now) returns other {
    identical(one, other)
  }

  same_shifts_reported(a, b, user)
}
