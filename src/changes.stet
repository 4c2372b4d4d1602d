// The ways to change the tables. Each refuses in words that the person will understand.
part of state

pub fn State.set_name(edit self, id: Str, name: UserName) {
  // It's refused just when it would give them a name that's someone else's. One that they already
  // share may stay.
  claim fails
    == (not (old self).is_named(id, name) and any other: Text { (old self).is_named(other, name) })
  claim if succeeds { @names.row(id) == name }

  wanted = name_as_read(name)
  is_theirs = @names.get(id) is some(own) and name_as_read(own) == wanted
  if not is_theirs and @names.all().values().any(other => name_as_read(other) == wanted) {
    fail calls.invalid(
      "Someone else has that name, and their shifts would be mixed up. Try adding an initial.",
      field: "name",
    )
  }

  @names.put(id, name)
}

pub fn State.note_invitation(edit self, tx: saved_state.Tx, id: Str) {
  @inviters.put(id, tx.user_id)
}

pub fn State.remove_invitee(edit self, id: Str) {
  if @has_reports_by(id) {
    fail calls.invalid("They've filed reports, so disable them instead.")
  }

  if @has_places_for(id) {
    fail calls.invalid("They're on the roster, so disable them instead.")
  }

  @names.remove(id)
  @inviters.remove(id)
}

pub fn State.set_hours(edit self, tx: saved_state.Tx, zone: Text, shifts: List<ShiftPlan>) {
  if not schedule.is_zone(zone) {
    fail calls.invalid("Choose the store's time zone.", field: "zone")
  }

  if timetable.flaw(shifts) is some(reason) { fail calls.invalid(reason) }

  // While there are no reports, nothing depends on the old hours, and these replace them.
  was = @schedule()
  (first_shift, first_day) = if @reports.size() > 0 and was is some(current) {
    current.takeover(tx.now, zone, shifts[0].starts)
  } else {
    (1, schedule.opening_day(tx.now, zone, shifts))
  }

  if @is_on_record_from(first_shift) {
    fail calls.invalid("The server's clock is behind the latest report, so try again later.")
  }

  @hours.put(first_shift, Hours { first_day, zone, shifts })
  if was is some(old_times) and @schedule() is some(new_times) {
    @move_places(
      old_times,
      new_times,
      if @reports.size() > 0 { first_shift } else { Int.min_value() },
    )
  }
}

// New hours renumber the shifts from `first` on, so each of their places follows its day and name.
fn State.move_places(edit self, old_times: Schedule, new_times: Schedule, first: Int) {
  claim identical(self, State { ..old self, places: @places, places_dropped: @places_dropped })
  claim are_moved(old self, self, old_times, new_times, first)

  moving = @places.all().from(first).to_list()
  @empty_places(@places.all().from(first).keys())
  @places_dropped = 0
  for (shift, id) in moving {
    invariant are_moved(old self, self, old_times, new_times, first)

    was = old_times.shift(shift)
    if new_times.find(was.day, was.name) is some(number) and number >= first {
      if not @names.has(id) { panic("someone who is on a shift has a name") }
      @places.put(number, id)
    } else {
      @places_dropped += 1
    }
  }
}

// The earlier places stay, and nobody ends up on another day or shift name than they were on.
spec fn are_moved(before: State, after: State, was: Schedule, now: Schedule, first: Int) -> Bool {
  every number: Int {
    if number < first {
      after.places.row(number) == before.places.row(number)
    } else if after.places.row(number) is some(id) {
      before.names.row(id) is not none and any shift: Int {
        before.places.row(shift) == id
          and now.is_called(number, was.shift(shift).day, was.shift(shift).name)
      }
    }
  }
}

// With no `person_id`, this empties the place.
pub fn State.set_place(edit self, tx: saved_state.Tx, shift: Int, person_id: Text?) {
  claim @differs_only_in_places(old self) and @places.differs_only_at(old @places, shift)
  claim if fails { identical(self, old self) } else { @places.row(shift) == person_id }
  claim succeeds
    == (old @schedule() is some(times)
      and old @can_change_place(times, shift, tx.now)
      and if person_id is some(id) { can_work(tx, id) and @names.row(id) is not none })

  if not (@schedule() is some(current) and @can_change_place(current, shift, tx.now)) {
    fail calls.invalid("That shift has started or has its report, so its place can't be changed.")
  }

  id = person_id else {
    @places.remove(shift)
    return
  }

  if not (can_work(tx, id) and @names.has(id)) {
    fail calls.invalid("Choose someone who has accepted their invitation and isn't disabled.")
  }

  @places.put(shift, id)
}

// Empties those of someone's places that can still be changed.
pub fn State.take_off_roster(edit self, tx: saved_state.Tx, id: Str) {
  claim @differs_only_in_places(old self)
  claim every shift: Int {
    is_emptied = (old @places).row(shift) == id
      and old @schedule() is some(times)
      and old @can_change_place(times, shift, tx.now)
    @places.row(shift) == if is_emptied { none } else { (old @places).row(shift) }
  }

  current = @schedule() else return
  theirs = @places_from(id, current.open_shift(tx.now))
  @empty_places(theirs.filter(shift => @can_change_place(current, shift, tx.now)))
}

fn State.empty_places(edit self, shifts: [Int]) {
  claim @differs_only_in_places(old self)
  claim every shift: Int {
    @places.row(shift) == if shifts.has(shift) { none } else { (old @places).row(shift) }
  }

  for done, emptied in shifts {
    invariant every shift: Int {
      @places.row(shift) == if shifts[..done].has(shift) { none } else { (old @places).row(shift) }
    }

    @places.remove(emptied)
  }
}

pub fn can_work(tx: saved_state.Tx, id: Str) -> Bool {
  tx.members.get(id) is some(member) and not member.invited and not member.disabled
}

pub fn State.file_report(edit self, tx: saved_state.Tx, shift: Int, findings: Findings) {
  claim succeeds
    == (old @open_shift(tx.now) == shift
      and not old @has_reports_from(shift)
      and old @explainer(shift) is none
      and not (old self).has_to_wait(tx.user_id, shift, tx.now))
  claim if succeeds {
    @reports.row(shift)
      == some(Report { cashier_id: tx.user_id, filed_at: tx.now, first_findings: findings })
  }

  if @open_shift(tx.now) != shift {
    fail calls.invalid("That shift's report isn't open now, so yours wasn't filed.")
  }

  if @has_reports_from(shift) {
    if @reports.has(shift) {
      fail calls.invalid("That shift already has its arrival report, so this one wasn't filed.")
    }

    fail calls.invalid("The server's clock is behind the latest report, so yours wasn't filed.")
  }

  // It was missed, and the clock has been set back since.
  if @explanations.has(shift) {
    fail calls.invalid("The server's clock is behind the store's records, so yours wasn't filed.")
  }

  if @schedule() is some(current)
      and @wait_reason(tx.user_id, current, shift, tx.now) is some(reason) {
    fail calls.invalid(wait_refusal(reason, current.is_wait_cut_short(shift)))
  }

  if not @names.has(tx.user_id) { panic("every account is made with a name") }
  @reports.insert(shift, Report {
    cashier_id: tx.user_id,
    filed_at: tx.now,
    first_findings: findings,
  })
}

pub fn State.correct_report(edit self, tx: saved_state.Tx, shift: Int, findings: Findings) {
  claim succeeds
    == ((old @reports).row(shift)?.cashier_id == tx.user_id and not old @is_locked(shift))
  claim if succeeds {
    @reports.row(shift) is some(saved) and saved.findings() == findings
  }

  filed = @report_filed_by(tx.user_id, shift)
  if @is_locked(shift) {
    fail calls.invalid("The next cashier has filed their report, so yours is locked.")
  }

  if findings == filed.findings() { return }
  @reports.put(shift, filed.corrected(findings, tx.now))
}

pub fn State.explain(edit self, tx: saved_state.Tx, shift: Int, text: Words, revision: Int = 1) {
  claim succeeds == (old self).may_explain(tx.user_id, shift, tx.now)
  claim if succeeds {
    @explainer(shift) == tx.user_id
      and @saved_explanation(shift) == Explanation { text, written_at: tx.now, revision }
  }

  // An explanation never changes a verdict, since those come from the reports alone.
  // Nor does it change who missed one.
  claim identical(@reports, old @reports) and identical(@places, old @places)

  @check_explainable(tx, shift)
  explanation = Explanation { text, written_at: tx.now, revision }
  @explanations.put(shift, Private(tx.user_id, explanation))
}

// With no `text`, or a blank one, this only marks it as read, and any earlier reply stays.
pub fn State.mark_read_and_reply(
  edit self,
  manager: User,
  tx: saved_state.Tx,
  shift: Int,
  text: Words?,
) {
  claim if is_manager(manager) { succeeds == (old @explainer(shift) is not none) }

  // The explanation is left as it was, and is now read.
  claim identical(self, State { ..old self, readings: @readings })
  claim if succeeds {
    @saved_reading(shift)?.revision == @saved_explanation(shift)?.revision
  }

  // A reply is saved in the manager's own name, where the cashier who wrote can read it.
  claim if succeeds { @readings.row(shift)?.owner == @explainer(shift) }
  claim if succeeds and is_manager(manager) {
    @saved_reading(shift)?.reply
      == if text is some(words) and not words.is_blank() {
        some(Reply { manager_id: tx.user_id, text: words, written_at: tx.now })
      } else {
        old @saved_reading(shift)?.reply
      }
  }

  // A new reply is to the words as they stand. Only reading them leaves the old one as it was.
  claim if succeeds and is_manager(manager) {
    is_new = text is some(words) and not words.is_blank()
    @has_outdated_reply(shift) == (not is_new and (old self).has_outdated_reply(shift))
  }

  stored = @explanations.get(shift) else fail calls.not_found()
  explanation = open_private(manager, stored) else fail calls.not_found()
  (reply, was_reply_outdated) = if text is some(words) and not words.is_blank() {
    (some(Reply { manager_id: tx.user_id, text: words, written_at: tx.now }), false)
  } else {
    earlier = @reply(manager, shift)
    (earlier?.reply, earlier?.is_outdated == true)
  }

  reading = Reading { revision: explanation.revision, reply, was_reply_outdated }
  @readings.put(shift, Private(stored.owner, reading))
}
