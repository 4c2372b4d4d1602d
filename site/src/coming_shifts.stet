// The shifts that someone is on, which they see as they check in.
import ../../src/check_in
import ./wording { hours_text, shift_text }

pub view ComingShifts(this_year: Int?) {
  live found = Server.check_in.coming()

  if @found is some(shifts) and not shifts.is_empty() {
    <article class="card stack coming">
      <h2>"Your coming shifts"</h2>
      <ul class="list">
        for shift in shifts {
          <li><div>{shift_text(shift, this_year)}<small>" {hours_text(shift)}"</small></div></li>
        }
      </ul>
    </article>
  }
}
