// How a cashier left the store last time, which they see as they check in.
import ../../share/ratings { Area }
import ../../share/verdicts { outcome_label }
import ../../src/records
import ./marks { AreaVerdict, RepliedBadge }
import ./wording { shift_text }

pub view LastShift(open_shift: Int, is_rating: Bool, this_year: Int?) {
  live record = Server.records.record(none, :month)
  live last_worked =
    @record?.shifts.first_where(one => not one.is_missed and one.shift.number < open_shift)

  if @last_worked is some(last) {
    <article class="card stack last-shift">
      <hgroup>
        <h2>"How you left it last time"</h2>
        <a href="/shifts/{last.shift.number}">{shift_text(last.shift, this_year)}</a>
      </hgroup>
      <div class="row">
        if last.outcome is :judged(handover) {
          // The previous report judged this shift, so its verdicts would say what to rate.
          if is_rating and last.shift.number + 1 == open_shift - 1 {
            <span class="badge">"Shown once you've checked in"</span>
          } else {
            for area in Area.all {
              <AreaVerdict area={area} verdict={handover.verdict(area)}/>
            }
          }
        } else {
          <span class="badge">{outcome_label(last.outcome)}</span>
        }
        <RepliedBadge stage={last.explanation}/>
      </div>
    </article>
  }
}
