// Says in a sentence where a problem began.
import ../../src/problems { Gap, Traced }
import ./wording { shift_text }

table gap_text(gap: Gap) -> Str {
  :missing_before => "no report for the shift just before"
  :late_before    => "there's a late report before"
  :found_late     => "first found by a late report, on"
}

pub view Origin(problem: Traced, this_year: Int?) {
  <p class="origin">
    if problem.origin is some(origin) {
      "Began with {origin.cashier} on "
      <a href="/shifts/{origin.shift.number}">{shift_text(origin.shift, this_year)}</a>
    } else if problem.gap is some(gap) {
      "Untraced: {gap_text(gap)} "
      <a href="/shifts/{problem.first_seen.number}">{shift_text(problem.first_seen, this_year)}</a>
    }
  </p>
}
