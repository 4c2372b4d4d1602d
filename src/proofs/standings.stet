// The lemmas which show that counting a cashier's events comes to the same as counting their judged
// shifts, late reports and missed reports.
part of standings

spec fn judged_events(judged: [Judged]) -> [Event] {
  judged.map(one => Event { cashier_id: one.cashier_id, kind: :judged(one.handover) })
}

spec fn lapse_events(lapses: [Lapse], kind: EventKind) -> [Event] {
  lapses.map(one => Event { cashier_id: one.cashier_id, kind })
}

spec fn are_events_of(events: [Event], past: History) -> Bool {
  identical(
    events,
    judged_events(past.judged)
      + lapse_events(past.late, :late)
      + lapse_events(past.missed, :missed),
  )
}

spec fn own_events(events: [Event], id: Str) -> [Event] {
  events.filter(one => one.cashier_id == id)
}

spec fn handovers_in(events: [Event]) -> [Handover] { events.filter_map(one => one.handover()) }

spec fn Standing.counts(self, db: State, own: [Event]) -> Bool {
  db.names.row(@id) == @name
    and @judged == handovers_in(own).size
    and @late == own.count(one => one.kind is :late)
    and @missed == own.count(one => one.kind is :missed)
    and @tally.counts(handovers_in(own))
    and identical(@repair_rate, @tally.repair_rate())
}

proof fn events_name_everyone(shown: [Standing], past: History, events: [Event]) {
  require are_events_of(events, past)
  require every one in events { shown.any(standing => standing.id == one.cashier_id) }
  claim every one in past.judged { shown.any(standing => standing.id == one.cashier_id) }
  claim every one in past.late { shown.any(standing => standing.id == one.cashier_id) }
  claim every one in past.missed { shown.any(standing => standing.id == one.cashier_id) }
}

proof fn events_add_up(standing: Standing, db: State, past: History, events: [Event]) {
  require are_events_of(events, past) and standing.counts(db, own_events(events, standing.id))
  claim standing.sums_up(db, past)

  // Their events come in three runs, one of each kind.
  (id, own) = (standing.id, own_events(events, standing.id))
  judged = own_events(judged_events(past.judged), id)
  late = own_events(lapse_events(past.late, :late), id)
  missed = own_events(lapse_events(past.missed, :missed), id)
  prove identical(own, judged + late + missed)
  runs_add_up(judged, late, missed)

  // And each run has as much in it as the list that it came from.
  judged_keep_handovers(past.judged, id)
  lapses_keep_count(past.late, :late, id)
  lapses_keep_count(past.missed, :missed, id)
}

proof fn runs_add_up(judged: [Event], late: [Event], missed: [Event]) {
  require every one in judged { one.kind is :judged(_) }
  require every one in late { one.kind is :late }
  require every one in missed { one.kind is :missed }
  claim identical(handovers_in(judged + late + missed), handovers_in(judged))
  claim (judged + late + missed).count(one => one.kind is :late) == late.size
  claim (judged + late + missed).count(one => one.kind is :missed) == missed.size

  prove identical(
    handovers_in(judged + late + missed),
    handovers_in(judged) + handovers_in(late) + handovers_in(missed),
  )
  prove handovers_in(late).size == 0 and handovers_in(missed).size == 0
}

proof fn lapses_keep_count(lapses: [Lapse], kind: EventKind, id: Str) {
  claim own_events(lapse_events(lapses, kind), id).size
    == lapses.filter(one => one.cashier_id == id).size
}

proof fn judged_keep_handovers(judged: [Judged], id: Str) {
  claim identical(
    handovers_in(own_events(judged_events(judged), id)),
    judged.filter(one => one.cashier_id == id).map(one => one.handover),
  )

  if judged.size > 0 { judged_keep_handovers(judged[..judged.size - 1], id) }
}
