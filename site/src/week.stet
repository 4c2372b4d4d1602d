// A week of days, each with a card for each of its shifts, as the log and the roster have.
import icons { Icon }
import locale
import time
import ./wording { date_text }

pub view WeekLinks(path: Str, earlier: time.Date?, later: time.Date?) {
  if earlier is some(monday) {
    <a class="button" href="/{path}?week={monday}"><Icon name={icons.chevron_left}/>"Earlier"</a>
  }
  if later is some(monday) {
    <a class="button" href="/{path}?week={monday}">"Later"<Icon name={icons.chevron_right}/></a>
  }
}

pub view Days(children: view()) { <ol class="days">children()</ol> }

pub view Day(day: time.Date, this_year: Int?, children: view()) {
  <li class="day">
    <h2>
      {locale.date(day, :short_weekday)} <small class="muted">" {date_text(day, this_year)}"</small>
    </h2>
    <div class="entries">children()</div>
  </li>
}
