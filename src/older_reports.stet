// What can be made of the corrections that earlier releases saved. The oldest have only
// `corrected_at`. Later ones have `counts_as_filed_at` too, but no `rating_change`.
part of report

// The oldest kind doesn't say when its ratings were given. If they differ from the first, that's
// taken to be at its last correction, though that may have changed only the note.
fn Report.guess_rating_time(self, oldest: Correction) -> Moment {
  if oldest.findings.ratings == @first_findings.ratings { @filed_at } else { oldest.corrected_at }
}

// For a correction that has no `rating_change`. One of today's has none only if no rating has
// changed, and this then finds none either.
fn Report.infer_rating_change(self, saved: Correction) -> RatingChange<Moment>? {
  // Only a change of rating moves that time past the filing.
  if saved.counts_as_filed_at is some(made_at) and made_at > @filed_at {
    return RatingChange { made_at }
  }

  if saved.findings.ratings == @first_findings.ratings {
    none
  } else {
    RatingChange { made_at: none }
  }
}
