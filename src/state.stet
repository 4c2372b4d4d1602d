// What the server saves. The tables are private to this module, whose parts are the only way in.
part access   // reads them, for whoever may see what's there
part changes  // edits them
part rules    // tests every edit
part terms    // lets the claims in other modules speak of them

// These work things out from the tables, for the parts above.
part places
part timeline
part waiting

part proofs/state

import calls
import server/backend { Staff, User }
import server/members
import server/private_rows
import server/private_rows { Private }
import server/saved_state
import server/store
import ../share/period { Period }
import ../share/ratings { Findings }
import ../share/timetable
import ../share/timetable { ShiftPlan }
import ../share/verdicts { Outcome }
import ./judging
import ./person_names { UserName, name_as_read }
import ./replies { Explanation, MarkedReply, Reading, Reply, Words }
import ./report
import ./report { Report, Reports }
import ./roles
import ./roles { Role }
import ./schedule
import ./schedule { Hours, Schedule, days_after }

pub type State {
  pub names: store.Table<Text, UserName> = store.Table(),  // by user id
  hours: store.Table<Int, Hours> = store.Table(),          // by the number of their first shift
  reports: Reports = store.Table(),
  places: Places = store.Table(),
  places_dropped: Int = 0,  // by the latest change of hours

  // The manager who last invited each user, by user id. The oldest invitations have none.
  inviters: store.Table<Text, Text> = store.Table(),

  // By shift. These may be personal, so each is private to the shift's cashier.
  explanations: store.Table<Int, Private<Explanation>> = store.Table(),
  readings: store.Table<Int, Private<Reading>> = store.Table(),
}

pub State is store.Tables

pub const database = saved_state.Database<State>.new()

// Users sign in with an email address that they've shown is theirs. Their session is in a cookie.
pub const store_options: saved_state.Options = saved_state.Options {
  members: members.Options {
    token_transport: :cookie,
    names: :confirmed_emails,
    // So that a manager who leaves can be removed by another.
    top_role: Role.manager.rank(),
  },
}
