// The store's own year, which the page leaves out of its dates.
import server/backend { Now, User }
import ./state { State }

// This is none until a manager has set the hours, and there are no dates to show.
export query this_year(_: User, db: State, now: Now) -> Int? { (try db.schedule()).today(now).year }
