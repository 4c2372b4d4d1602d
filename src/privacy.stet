// Proves that nothing a cashier is sent depends on what's hidden from them. Each function makes one
// call on two stores, and compares the replies or the refusals. `looks_like`, in terms.stet, says
// how the stores may differ. Nothing calls this code.
//
// Add a function here for each new export that reads the store and doesn't take `Staff`.
part proofs/privacy

import calls { Edit }
import server/backend { Now, Tx, User }
import ../share/period { Period }
import ../share/ratings { Findings }
import ./account
import ./calendar
import ./check_in
import ./download
import ./download { Row }
import ./explanations
import ./records
import ./records { ListedShift }
import ./replies { Words }
import ./schedule { Schedule, Shift }
import ./shifts
import ./state
import ./state { Span, State }

type Reply<T, E> = replied(T) | refused(E)

fn reply<T, E>(call: fn() -> T fails E) -> Reply<T, E> {
  :replied(call() catch refusal { return :refused(refusal) })
}

pub fn me_keeps_secrets(a: State, b: State, user: User) -> ProofOnly<Bool> fails nothing {
  proved require a.looks_like(b, user)
  claim result

  one = reply(() => account.me(user, a))
  other = reply(() => account.me(user, b))
  proof_only(identical(one, other))
}

pub fn year_keeps_secrets(a: State, b: State, user: User, now: Now) -> ProofOnly<Bool>
    fails nothing {
  proved require a.looks_like(b, user)
  claim result

  one = reply(() => calendar.this_year(user, a, now))
  other = reply(() => calendar.this_year(user, b, now))
  proof_only(identical(one, other))
}

pub fn check_in_keeps_secrets(a: State, b: State, user: User, now: Now) -> ProofOnly<Bool>
    fails nothing {
  proved require a.looks_like(b, user)
  proved require a.is_open_shift_taken(now) == b.is_open_shift_taken(now)
  claim result

  one = reply(() => check_in.current(user, a, now))
  other = reply(() => check_in.current(user, b, now))
  proof_only(identical(one, other))
}

pub fn coming_keeps_secrets(a: State, b: State, user: User, now: Now) -> ProofOnly<Bool>
    fails nothing {
  proved require a.looks_like(b, user)
  claim result

  one = reply(() => check_in.coming(user, a, now))
  other = reply(() => check_in.coming(user, b, now))
  if one is :replied(mine) and other is :replied(twin) {
    prove identical(mine, twin) by {
      if a.schedule() is some(times) {
        same_coming(a, b, user, times, times.open_shift(now), mine, twin)
      }
    }
  }

  proof_only(identical(one, other))
}

pub fn thread_keeps_secrets(a: State, b: State, user: User, shift: Int) -> ProofOnly<Bool>
    fails nothing {
  proved require a.looks_like(b, user)
  claim result

  one = reply(() => explanations.thread(user, a, shift))
  other = reply(() => explanations.thread(user, b, shift))
  proof_only(identical(one, other))
}

pub fn sheet_keeps_secrets(a: State, b: State, user: User, now: Now, shift: Int) -> ProofOnly<Bool>
    fails nothing {
  proved require a.looks_like(b, user)
  claim result

  one = reply(() => shifts.sheet(user, a, now, shift))
  other = reply(() => shifts.sheet(user, b, now, shift))
  proof state.same_shifts_reported(a, b, user)
  proof state.same_places(a, b, user)
  proof state.same_own_shift(a, b, user, shift)
  prove (one is :replied(_)) == (other is :replied(_))
  if one is :replied(mine) and other is :replied(twin) {
    prove identical(mine.outcome, twin.outcome)
    prove identical(mine.arrival, twin.arrival)
    prove identical(mine.next, twin.next)
    prove identical(mine.missed_by_name, twin.missed_by_name)
    prove mine.is_mine == twin.is_mine
  }

  proof_only(identical(one, other))
}

pub fn record_keeps_secrets(
  a: State,
  b: State,
  user: User,
  now: Now,
  cashier_id: Text?,
  period: Period,
) -> ProofOnly<Bool> fails nothing {
  proved require a.looks_like(b, user)
  claim result

  one = reply(() => records.record(user, a, now, cashier_id, period))
  other = reply(() => records.record(user, b, now, cashier_id, period))
  proof state.same_span(a, b, user, period, now)
  if one is :replied(mine) and other is :replied(twin) {
    prove identical(a.span(period, now), b.span(period, now))
    prove identical(mine.shifts, twin.shifts) by {
      if a.span(period, now) is some(span) {
        same_shifts_listed(a, b, user, span, mine.shifts, twin.shifts)
      }
    }
  }

  proof_only(identical(one, other))
}

pub fn download_keeps_secrets(
  a: State,
  b: State,
  user: User,
  now: Now,
  cashier_id: Text?,
  period: Period,
) -> ProofOnly<Bool> fails nothing {
  proved require a.looks_like(b, user)
  claim result

  _ = record_keeps_secrets(a, b, user, now, cashier_id, period)
  one = reply(() => download.record(user, a, now, cashier_id, period))
  other = reply(() => download.record(user, b, now, cashier_id, period))
  prove (one is :replied(_)) == (other is :replied(_))
  if one is :replied(mine) and other is :replied(twin) {
    prove identical(mine.file_name, twin.file_name)
    prove identical(mine.text, twin.text) by {
      if records.record(user, a, now, cashier_id, period) returns shown
          and a.schedule() is some(times) {
        (listed, open) = (shown.shifts, times.open_shift(now))
        if download.rows_of(user, a, listed, open) returns in_a
            and download.rows_of(user, b, listed, open) returns in_b {
          same_rows_downloaded(a, b, user, listed, in_a, in_b)
        }
      }
    }
  }

  proof_only(identical(one, other))
}

// A write's refusal could give a secret away too. It also has to leave the two stores looking
// alike, or it could copy a secret to where the cashier may read it.
pub fn file_keeps_secrets(
  edit a: State,
  edit b: State,
  user: User,
  edit tx: Tx,
  shift: Int,
  findings: Findings,
) -> ProofOnly<Bool> fails nothing {
  proved require a.looks_like(b, user) and tx.user_id == user.id
  proved require a.is_open_shift_taken(tx.now) == b.is_open_shift_taken(tx.now)
  proved require a.is_open_and_explained_as_missed(shift, tx.now)
    == b.is_open_and_explained_as_missed(shift, tx.now)
  claim result

  proof state.same_shifts_reported(a, b, user)
  one = reply(() => check_in.file(edit a, edit tx, shift, findings))
  other = reply(() => check_in.file(edit b, edit tx, shift, findings))
  proof_only(identical(one, other) and a.looks_like(b, user))
}

pub fn correct_keeps_secrets(
  edit a: State,
  edit b: State,
  user: User,
  edit tx: Tx,
  shift: Int,
  change: Edit<Findings>,
) -> ProofOnly<Bool> fails nothing {
  proved require a.looks_like(b, user) and tx.user_id == user.id
  claim result

  proof state.same_shifts_reported(a, b, user)
  one = reply(() => check_in.correct(user, edit a, edit tx, shift, change))
  other = reply(() => check_in.correct(user, edit b, edit tx, shift, change))
  proof_only(identical(one, other) and a.looks_like(b, user))
}

pub fn explain_keeps_secrets(
  edit a: State,
  edit b: State,
  user: User,
  edit tx: Tx,
  shift: Int,
  change: Edit<Words>,
) -> ProofOnly<Bool> fails nothing {
  proved require a.looks_like(b, user) and tx.user_id == user.id
  claim result

  proof state.same_shifts_reported(a, b, user)
  proof state.same_places(a, b, user)
  one = reply(() => explanations.explain(user, edit a, edit tx, shift, change))
  other = reply(() => explanations.explain(user, edit b, edit tx, shift, change))
  proof_only(identical(one, other) and a.looks_like(b, user))
}
