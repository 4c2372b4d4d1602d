// The store's time zone and shifts, which a manager sets.
import calls { Edit }
import text_search
import tzdata
import server/backend { Staff, Tx }
import ../share/timetable
import ../share/timetable { ShiftPlan }
import ./state { State }

// A new store has the usual shifts, and no zone.
pub data Timetable { zone: Text?, shifts: List<ShiftPlan> }

const max_zones_offered = 30

export query current(manager: Staff, db: State) -> Timetable {
  hours = db.newest_hours(manager)
    else return Timetable { zone: none, shifts: timetable.usual_shifts() }

  Timetable { zone: hours.zone, shifts: hours.shifts }
}

export query find_zones(_: Staff, words: Text) -> List<Text> {
  var found = tzdata.names().filter(name => text_search.contains(name.replace("_", " "), words))
  found.truncate(max_zones_offered)
  found
}

export mutation set(
  manager: Staff,
  edit db: State,
  edit tx: Tx,
  change: Edit<Timetable>,
) -> Timetable {
  typed = change.over(current(manager, db))
  db.set_hours(tx, typed.zone else "", typed.shifts.sorted_by(shift => shift.starts))
  current(manager, db)
}

// How many places the latest change of hours dropped. `set` can only return what it saved.
export query places_dropped(manager: Staff, db: State) -> Int { db.dropped_by_new_hours(manager) }
