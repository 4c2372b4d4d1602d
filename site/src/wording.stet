// How the page writes shifts and times. They come from the server in the store's own time.
import locale
import time
import ../../src/schedule { Shift }

// As in "Mon, Mar 1".
pub fn day_text(day: time.Date) -> Text {
  "{locale.date(day, :short_weekday)}, {locale.date(day, :month_and_day)}"
}

pub fn hours_text(shift: Shift) -> Text {
  "{locale.time(shift.starts)} to {locale.time(shift.ends)}"
}
