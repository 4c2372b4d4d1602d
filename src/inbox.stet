// The explanations, for a manager to read and answer.
import calls
import calls { Seen }
import server/backend { Now, Staff, Tx, User }
import ../share/verdicts { Outcome }
import ./explanations
import ./explanations { Thread, Words }
import ./judging
import ./problems { Turn }
import ./state { Span, State }

pub data Letter { turn: Turn, outcome: Outcome, thread: Thread }

// Each list has the newest shift first.
pub data Inbox { unread: List<Letter> = [], read: List<Letter> = [] }

// Older ones can still be read on their shifts.
const max_read_shown = 20

export query unread_count(manager: Staff, db: State) -> Int {
  db.explained_shifts(manager).count(shift => db.is_unread(User.of_staff(manager), shift))
}

export query list(manager: Staff, db: State, now: Now) -> Inbox {
  claim succeeds

  // Each explanation is shown with the outcome of the shift that it explains.
  claim if succeeds {
    every one in result.unread + result.read {
      one.turn.shift.number == one.thread.shift
        and db.has_outcome(one.thread.shift, now, one.outcome)
    }
  }

  // A reply is marked just if its explanation has changed since.
  claim if succeeds {
    every one in result.unread + result.read {
      one.thread.reply?.is_outdated
        == db.reply(User.of_staff(manager), one.thread.shift)?.is_outdated
    }
  }

  // No unread explanation is left out.
  claim if succeeds and db.schedule() is not none {
    every shift: Int {
      if db.explainer(shift) is not none and db.is_unread(User.of_staff(manager), shift) {
        result.unread.any(one => one.thread.shift == shift)
      }
    }
  }

  // The schedule grows with each change of hours, so it isn't worked out again for each letter.
  claim State.schedule.calls.size <= 1

  var inbox = Inbox {}
  span = db.span(:ever, now) else return inbox
  for shift in db.explained_shifts(manager) {
    if db.is_unread(User.of_staff(manager), shift) {
      inbox.unread.push(letter(manager, db, span, shift))
    } else if inbox.read.size < max_read_shown {
      inbox.read.push(letter(manager, db, span, shift))
    }
  }

  inbox
}

fn letter(manager: Staff, db: State, span: Span, shift: Int) -> Letter {
  claim if succeeds { result.thread.shift == shift }

  user = User.of_staff(manager)
  Letter {
    turn: Turn {
      shift: span.schedule.shift(shift),
      cashier: db.explainer_name(manager, shift),
      is_explained: true,
    },
    outcome: judging.outcome(db.all_reports(manager), span.schedule, shift, span.open),
    thread: explanations.thread_in(user, db, span.schedule, shift)
      else panic("that shift is explained"),
  }
}

// With no `reply`, it's only marked as read.
// This takes what the manager saw, so they can't mark words as read that they weren't shown.
export mutation mark_read_and_reply(
  manager: Staff,
  edit db: State,
  edit tx: Tx,
  seen: Seen<Thread>,
  reply: Words?,
) {
  // It's the explanation that they were shown that's now read, and it has the reply that they
  // typed.
  spec shown = seen.value.shift
  claim if succeeds {
    db.saved_reading(shown)?.revision == db.saved_explanation(shown)?.revision
  }

  claim if succeeds and reply is some(words) and not words.is_blank() {
    db.saved_reading(shown)?.reply?.text == words
  }

  (user, shift) = (User.of_staff(manager), seen.value.shift)
  current = explanations.thread(user, db, shift) else fail calls.not_found()
  seen.check_unchanged(current)
  db.mark_read_and_reply(user, tx, shift, reply)
}
