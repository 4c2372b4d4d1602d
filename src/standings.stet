// How each cashier did in a period.
part proofs/standings

import fields
import server/backend { Staff }
import ../share/tally
import ../share/tally { Tally }
import ../share/verdicts { Handover }
import ./history { History, Judged, Lapse }
import ./state { State }

pub data Standing {
  id: Text,
  name: Text,
  judged: Int,
  late: Int,
  missed: Int,
  tally: Tally,
  repair_rate: F64?,
}

pub Standing is fields.Fields

// Something that counts toward a cashier's standing.
data Event { cashier_id: Str, kind: EventKind }
type EventKind = judged(Handover) | late | missed

// Those who have a judged shift come first, and then those who have a late report.
pub fn by_cashier(manager: Staff, db: State, past: History) -> List<Standing> {
  claim are_standings_of(result, db, past)

  events = events_in(past)
  shown = events.group_by(one => one.cashier_id).map((id, own) => standing_of(manager, db, id, own))

  // The code goes by the events, and the claim by the history that they came from.
  proof events_name_everyone(shown, past, events)
  prove every standing in shown { standing.sums_up(db, past) } by {
    events_add_up(standing, db, past, events)
  }

  shown
}

fn events_in(past: History) -> List<Event> {
  claim are_events_of(result, past)

  past.judged.map(one => Event { cashier_id: one.cashier_id, kind: :judged(one.handover) })
    + past.late.map(one => Event { cashier_id: one.cashier_id, kind: :late })
    + past.missed.map(one => Event { cashier_id: one.cashier_id, kind: :missed })
}

fn Event.handover(self) -> Handover? {
  if @kind is :judged(handover) { handover } else { none }
}

fn standing_of(manager: Staff, db: State, id: Str, own: [Event]) -> Standing {
  claim result.id == id and result.counts(db, own)

  handovers = own.filter_map(one => one.handover())
  total = tally.count(handovers)
  Standing {
    id,
    name: db.name_of(manager, id),
    judged: handovers.size,
    late: own.count(one => one.kind is :late),
    missed: own.count(one => one.kind is :missed),
    tally: total,
    repair_rate: total.repair_rate(),
  }
}

// ## What the claims mean

// Everyone who has a judged shift, or a late or missed report, has one standing, which counts their
// own and no others.
pub spec fn are_standings_of(shown: [Standing], db: State, past: History) -> Bool {
  has_everyone = every one in past.judged { shown.any(standing => standing.id == one.cashier_id) }
  has_latecomers = every one in past.late { shown.any(standing => standing.id == one.cashier_id) }
  has_missers = every one in past.missed { shown.any(standing => standing.id == one.cashier_id) }
  has_no_repeats = every j in 0..shown.size {
    every i in 0..j { shown[i].id != shown[j].id }
  }

  has_everyone
    and has_latecomers
    and has_missers
    and has_no_repeats
    and every standing in shown { standing.sums_up(db, past) }
}

spec fn Standing.sums_up(self, db: State, past: History) -> Bool {
  own = past.judged.filter(one => one.cashier_id == @id)
  db.names.row(@id) == @name
    and @judged == own.size
    and @late == past.late.filter(one => one.cashier_id == @id).size
    and @missed == past.missed.filter(one => one.cashier_id == @id).size
    and @tally.counts(own.map(one => one.handover))
    and identical(@repair_rate, @tally.repair_rate())
}
