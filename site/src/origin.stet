// Says in a sentence where a problem began.
import ../../src/problems { Traced }
import ./wording { shift_text }

pub view Origin(problem: Traced) {
  <p class="origin">
    if problem.origin is some(origin) {
      "Began with {origin.cashier} on "
      <a href="/shifts/{origin.shift.number}">{shift_text(origin.shift)}</a>
    } else {
      "Untraced: there's no report before "
      <a href="/shifts/{problem.first_seen.number}">{shift_text(problem.first_seen)}</a>
    }
  </p>
}
