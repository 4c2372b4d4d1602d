import ../share/ratings { Area }
import ./samples { found }

fn at(hour: Int) -> Moment { Moment.epoch() + 1h * hour }

fn filed_at_two() -> Report {
  Report { cashier_id: "bo", filed_at: at(14), first_findings: found([]) }
}

// The oldest reports have no `counts_as_filed_at`. Later ones have it, but no `rating_change`.
test "an older report gives the time of a change of rating only if it holds one" {
  (poor, counts_as_filed_at, shown): (List<Area>, Moment?, RatingChange<Moment>?) = each(
    ([:trash], none, some(RatingChange { made_at: none })),
    ([], none, none),
    ([:trash], some(at(16)), some(RatingChange { made_at: at(16) })),
    ([], some(at(16)), some(RatingChange { made_at: at(16) })),
    ([], some(at(14)), none),
    ([:trash], some(at(14)), some(RatingChange { made_at: none })),  // The clock was set back.
  )
  correction = Correction {
    corrected_at: at(20),
    findings: found(poor, note: "Hm"),
    counts_as_filed_at,
  }

  older = Report { ..filed_at_two(), correction }
  expect older.rating_change() == shown

  // A new note doesn't give it a time, and a new rating does.
  expect older.corrected(found(poor, note: "More"), at(21)).rating_change() == shown
  expect older.corrected(found([:coffee]), at(21)).rating_change()?.made_at == at(21)
}

test "a rating that's changed and put back is on record, even if the clock is behind the filing" {
  now = at(each(13, 14))
  undone = filed_at_two().corrected(found([:trash]), now).corrected(found([]), now)
  expect undone.rating_change()?.made_at == now
}
