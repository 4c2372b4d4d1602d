// The roster as it's saved: who is on each shift, and who missed its report or was covered.
part of state

// The id of the person who's on each shift, by the shift's number. An empty place has no row.
pub type Places = store.Table<Int, Text, store.InMemory, PlaceIndexes>

pub data PlaceIndexes { person: store.Index<Text> }

pub PlaceIndexes is store.Indexes<Int, Text> {
  fn add_keys(edit self, _shift: Int, person_id: Text) { @person.add(person_id) }
}

fn State.has_places_for(self, person_id: Str) -> Bool {
  claim result == any shift: Int { @places.row(shift) == person_id }

  @places.count_by(it => it.person, person_id) > 0
}

// The shifts that someone is on, from `first` on.
fn State.places_from(self, person_id: Str, first: Int) -> List<Int> {
  claim result.strictly_sorted((a, b) => a < b)
  claim every shift: Int {
    result.has(shift) == (shift >= first and @places.row(shift) == person_id)
  }

  @places.all_with_key(it => it.person, person_id).from(first).keys()
}

// A place is fixed once its shift has started or has a report.
pub fn State.can_change_place(self, schedule: Schedule, shift: Int, now: Moment) -> Bool {
  open = schedule.open_shift(now)
  is_to_come = shift > open or (shift == open and now < schedule.start_of(shift))
  is_to_come and not @is_on_record_from(shift)
}

// The shifts of a span whose reports someone missed.
fn State.shifts_missed(self, id: Str, span: Span) -> List<Int> {
  claim result.strictly_sorted((a, b) => a < b)
  claim every shift: Int {
    result.has(shift) == (shift >= span.first and @has_missed(id, shift, span.open))
  }

  @places_from(id, span.first).filter(shift => @unchecked_missed_by_id(shift, span.open) == id)
}

// The person who was on a shift whose report is missing. Like the next function, this doesn't ask
// who wants to know, so it has to stay private.
fn State.unchecked_missed_by_id(self, shift: Int, open_shift: Int) -> Text? {
  claim every id: Text { (result == id) == @has_missed(id, shift, open_shift) }

  if @reports.has(shift) or not @first_shift(open_shift) <= shift < open_shift { return none }
  @places.get(shift)
}

// The person who was on a shift whose report someone else filed.
fn State.unchecked_covered_for_id(self, shift: Int) -> Text? {
  claim result == if @is_cover(shift) { @places.row(shift) } else { none }

  id = try @places.get(shift)
  if (try @reports.get(shift)).cashier_id == id { none } else { id }
}
