// An explanation and its reply, and the form with which a manager answers.
import calls
import time
import ../../src/explanations { Thread }
import ../../src/inbox
import ./wording { clock_text }

pub view Conversation(thread: Thread, day: time.Date, this_year: Int?, may_answer: Bool) {
  <p class="quote">{thread.text}</p>
  <small class="muted">
    "Written {clock_text(thread.written, day, this_year)} · {if thread.is_unread { "Not read yet" } else { "Read" }}"
  </small>
  if thread.reply is some(reply) {
    <div class="reply">
      <small class="muted">
        "{reply.manager else "Your manager"} replied {clock_text(reply.written, day, this_year)}"
      </small>
      if reply.is_outdated {
        <small><b>"This reply was to an earlier version of the explanation."</b></small>
      }
      <p>{reply.text}</p>
    </div>
  }

  is_answered = thread.reply is some(reply) and not reply.is_outdated

  if may_answer and not is_answered { <ReplyForm thread={thread}/> }
}

view ReplyForm(thread: Thread) {
  live decision = calls.deciding_on(thread)
  var has_typed = false

  <form
    class="row"
    key={thread.shift}
    on.submit={await Server.inbox.mark_read_and_reply(@decision.seen, form)}
  >
    <div class="reply-field">
      <input
        name="reply"
        aria-label="Your reply"
        placeholder="Write a reply"
        autocomplete="off"
        required
        on.input={@has_typed = not value.is_blank()}
      />
    </div>
    <button>"Reply"</button>
    if thread.is_unread {
      // This moves the card out of the inbox's unread list, which would lose a typed reply.
      <button
        type="button"
        class="ghost"
        disabled={@has_typed}
        on.click={await Server.inbox.mark_read_and_reply(@decision.seen, none)}
      >
        "Mark as read"
      </button>
    }
  </form>
}
