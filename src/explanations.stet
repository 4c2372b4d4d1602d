// A cashier's explanation of a shift that they worked or missed, and the manager's reply.
import calls { Edit }
import zone { LocalTime }
import server/backend { Tx, User }
import ./replies
import ./schedule { Schedule }
import ./state { State }

pub type Words = replies.Words

// `manager` is none for a cashier, who is told nobody else's name. `is_outdated` says that the
// explanation has changed since.
pub data Answer { manager: Text?, text: Words, written: LocalTime, is_outdated: Bool }

pub data Thread { shift: Int, text: Words, written: LocalTime, is_unread: Bool, reply: Answer? }

// This is none both if there's no explanation, and if the user may not read it.
export query thread(user: User, db: State, shift: Int) -> Thread? {
  // Its writer and every manager are shown it, with any reply, and nobody else is.
  claim if db.may_read_explanation(user, shift) and db.schedule() is not none {
    succeeds and result?.text == db.saved_explanation(shift)?.text
  }

  claim if succeeds and result is some(shown) {
    db.may_read_explanation(user, shift)
      and shown.shift == shift
      and shown.reply?.text == db.reply(user, shift)?.reply.text
      and shown.reply?.is_outdated == db.reply(user, shift)?.is_outdated
  }

  thread_in(user, db, try db.schedule(), shift)
}

pub fn thread_in(user: User, db: State, schedule: Schedule, shift: Int) -> Thread? {
  explanation = try db.explanation(user, shift)
  Thread {
    shift,
    text: explanation.text,
    written: schedule.clock(shift, explanation.written_at),
    is_unread: db.is_unread(user, shift),
    reply: db.reply(user, shift).map(marked => Answer {
      manager: db.name_if_allowed(user, marked.reply.manager_id),
      text: marked.reply.text,
      written: schedule.clock(shift, marked.reply.written_at),
      is_outdated: marked.is_outdated,
    }),
  }
}

// A shift that has no explanation yet is edited from a blank one.
export mutation explain(
  user: User,
  edit db: State,
  edit tx: Tx,
  shift: Int,
  change: Edit<Words>,
) -> Words {
  // A cashier's explanation of their own shift is accepted, however old the shift is, unless it's
  // blank or was typed over one that has since changed.
  spec is_own = (old tx).user_id == user.id and (old db).may_explain(user.id, shift, (old tx).now)
  claim if is_own and change.over((old db).explanation(user, shift)?.text else "") returns typed {
    if typed.is_blank() { fails } else { succeeds and result == typed }
  }

  // It's then saved, where they can read it, and no report has changed.
  claim if succeeds and is_own {
    db.saved_explanation(shift)?.text == result and db.may_read_explanation(user, shift)
  }

  claim identical(db.saved_reports(), (old db).saved_reports())

  // Nobody can change the words that a manager has read, and leave them marked as read.
  claim if succeeds and (old db).explanation(user, shift) is some(was) and was.text != result {
    db.saved_explanation(shift) is some(changed)
      and changed.revision > was.revision
      and db.saved_reading(shift) == (old db).saved_reading(shift)
  }

  // Nor can they pass off a reply as the answer to the new words.
  claim if succeeds
      and (old db).explanation(user, shift) is some(was)
      and was.text != result
      and (old db).saved_reading(shift) is some(reading)
      and reading.revision <= was.revision {
    db.has_outdated_reply(shift) == (reading.reply is not none)
  }

  db.check_explainable(tx, shift)
  saved = db.explanation(user, shift)
  text = change.over(saved?.text else "")
  if text.is_blank() { fail calls.invalid("Write what happened first.") }
  if text != saved?.text {
    db.explain(tx, shift, text, revision: (saved?.revision else 0) + 1)
  }

  text
}
