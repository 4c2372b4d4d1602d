// The lemmas which show that a cashier's lists of shifts are the same in two stores that look
// alike.
part of privacy

proof fn same_shifts_listed(
  a: State,
  b: State,
  user: User,
  span: Span,
  in_a: [ListedShift],
  in_b: [ListedShift],
) {
  require a.looks_like(b, user)
  require records.are_shifts_of(in_a, user, a, span, user.id)
  require records.are_shifts_of(in_b, user, b, span, user.id)
  claim identical(in_a, in_b)

  state.same_places(a, b, user)
  prove every one in in_a {
    every other in in_b {
      if other.shift.number == one.shift.number { identical(one, other) }
    }
  } by {
    same_row(a, b, user, span, one, other)
  }

  same_members_sorted(in_a, in_b, (newer, older) => newer.shift.number > older.shift.number)
}

proof fn same_row(
  a: State,
  b: State,
  user: User,
  span: Span,
  one: ListedShift,
  other: ListedShift,
) {
  require a.looks_like(b, user) and one.shift.number == other.shift.number
  require a.answers_for(user.id, one.shift.number, span.open)
  require one.is_true_of(user, a, span) and other.is_true_of(user, b, span)
  claim identical(one, other)

  // The row is drawn from the two reports that the cashier may see, and their own explanation.
  state.same_own_shift(a, b, user, one.shift.number)
}

proof fn same_rows_downloaded(
  a: State,
  b: State,
  user: User,
  listed: [ListedShift],
  in_a: [Row],
  in_b: [Row],
) {
  require a.looks_like(b, user)
  require download.are_rows_of(in_a, listed, user, a)
  require download.are_rows_of(in_b, listed, user, b)
  require every one in listed {
    a.saved_reports().row(one.shift.number) is none
      or a.saved_reports().row(one.shift.number)?.cashier_id == user.id
  }

  claim identical(in_a, in_b)

  state.same_shifts_reported(a, b, user)
  prove every i in 0..listed.size { identical(in_a[i], in_b[i]) } by {
    state.same_own_shift(a, b, user, in_a[i].shift.number)
  }
}

proof fn same_coming(
  a: State,
  b: State,
  user: User,
  times: Schedule,
  open: Int,
  in_a: [Shift],
  in_b: [Shift],
) {
  require a.looks_like(b, user)
  require check_in.are_coming(in_a, a, times, user.id, open)
  require check_in.are_coming(in_b, b, times, user.id, open)
  claim identical(in_a, in_b)

  same_members_sorted(in_a, in_b, (earlier, later) => earlier.number < later.number)
}
