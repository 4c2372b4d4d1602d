import messages
import zone { LocalTime }
import ../../share/ratings { RatingChange, Ratings }

with Intl = messages.English {}

test "an older report's change of rating isn't given the time of its last correction" {
  day = time.Date { year: 2027, month: 3, day: 1 }
  made = LocalTime { date: day, time: time.TimeOfDay { hour: 21, minute: 0, second: 0, ms: 0 } }
  fine = Ratings { shelves: :fine, coffee: :fine, trash: :fine, register: :fine }
  amendment = Amendment {
    corrected_at: made,
    first_findings: Findings { ratings: fine },
    rating_change: RatingChange { made_at: none },
  }

  now = Findings { ratings: Ratings { ..fine, trash: :poor }, note: "Hm" }
  expect changes(amendment, now, day, 2027).replace("\u{202f}", " ")
    == "A rating was changed, but the time wasn't recorded. Trash: first rated fine. Last corrected at 9:00 PM. The note was added."
}
