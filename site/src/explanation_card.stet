// A shift's explanation, which its cashier can write or change.
import editing { Draft }
import icons { Icon }
import time
import ../../src/explanations { Thread, Words }
import ./conversation { Conversation }

pub view ExplanationCard(
  shift: Int,
  day: time.Date,
  this_year: Int?,
  thread: Thread?,
  is_mine: Bool,
  is_missed: Bool,
) {
  var is_editing = false

  <article class="card stack explanation" aria-label="Explanation">
    <h2>
      {if is_mine { "Your explanation" } else { "The cashier's explanation" }}
    </h2>
    if @is_editing {
      <ExplanationForm shift={shift} text={thread?.text else ""} on.close={@is_editing = false}/>
    } else {
      if thread is some(shown) {
        <Conversation thread={shown} day={day} this_year={this_year} may_answer={not is_mine}/>
      } else {
        <p class="muted">
          if is_missed {
            "What kept you from filing? It stays missed, but your manager will know why. "
          } else {
            "Was there a delivery, a rush or a broken machine? "
          }
          "Only you and your manager can read what you write."
        </p>
      }
      if is_mine {
        <div class="row">
          <button on.click={@is_editing = true}>
            <Icon name={icons.message_square_text}/>
            {if thread is none { "Add an explanation" } else { "Change my explanation" }}
          </button>
        </div>
      }
    }
  </article>
}

view ExplanationForm(shift: Int, text: Words, on.close) {
  var draft = Draft.of(text)

  <form
    edits={edit @draft}
    key={shift}
    on.submit={
      await Server.explanations.explain(shift, form)
      await on.close()
    }
  >
    <label>
      "What happened?"
      <textarea value={edit @draft} required autofocus></textarea>
    </label>
    <footer>
      <button type="button" on.click={on.close()}>"Cancel"</button>
      <button class="primary">"Save explanation"</button>
    </footer>
  </form>
}
