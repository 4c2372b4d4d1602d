// How the page writes shifts and times. They come from the server in the store's own time.
import locale
import time
import zone { LocalTime }
import ../../src/schedule { Shift }

// As in "Mar 1", or "Dec 31, 2026" outside the store's current year.
pub fn date_text(day: time.Date, this_year: Int?) -> Text {
  locale.date(day, if day.year == this_year { :month_and_day } else { :medium })
}

// As in "Mon, Mar 1".
pub fn day_text(day: time.Date, this_year: Int?) -> Text {
  "{locale.date(day, :short_weekday)}, {date_text(day, this_year)}"
}

pub fn shift_text(shift: Shift, this_year: Int?) -> Text {
  "{day_text(shift.day, this_year)} · {shift.name}"
}

pub fn hours_text(shift: Shift) -> Text {
  "{locale.time(shift.starts)} to {locale.time(shift.ends)}"
}

// As in "at 6:05 AM", with the date too if it isn't `usual_day`.
pub fn clock_text(when: LocalTime, usual_day: time.Date, this_year: Int?) -> Text {
  at = "at {locale.time(when.time)}"
  if when.date == usual_day { at } else { "on {day_text(when.date, this_year)} {at}" }
}

pub const late_warning = "A late report judges nobody, so your shift and the one before will be unjudged, and your manager will see that it was late."
