// The cashiers' explanations, with the unread ones first.
import avatar { Avatar }
import ../../share/ratings { Area }
import ../../share/verdicts { outcome_label }
import ../../src/calendar
import ../../src/inbox { Letter }
import ./conversation { Conversation }
import ./layout { Heading }
import ./marks { AreaVerdict }
import ./shell { Shell }
import ./wording { shift_text }

view InboxScreen() at "/explanations" in Shell {
  live letters = await Server.inbox.list()
  live this_year = await Server.calendar.this_year()

  <div class="stack reading-width">
    <Heading
      title="Explanations"
      about="The cashiers' side of the story. It never changes a verdict."
    />
    if @letters.unread.is_empty() { <p class="empty">"There's nothing new to read."</p> }
    for letter in @letters.unread key letter.thread.shift {
      <LetterCard letter={letter} this_year={@this_year}/>
    }
    if not @letters.read.is_empty() { <h2>"Recently read"</h2> }
    for letter in @letters.read key letter.thread.shift {
      <LetterCard letter={letter} this_year={@this_year}/>
    }
  </div>
}

view LetterCard(letter: Letter, this_year: Int?) {
  live shift = letter.turn.shift

  <article class="card stack letter">
    <div class="row">
      <Avatar name={letter.turn.cashier} aria-hidden="true"/>
      <hgroup>
        <h3>{letter.turn.cashier}</h3>
        <a href="/shifts/{@shift.number}">{shift_text(@shift, this_year)}</a>
      </hgroup>
      <div class="row end"><Troubles letter={letter}/></div>
    </div>
    <Conversation thread={letter.thread} day={@shift.day} this_year={this_year} may_answer={true}/>
  </article>
}

// What the explanation is likely to be about.
view Troubles(letter: Letter) {
  if letter.outcome is :judged(handover) {
    for area in Area.all if handover.left.for_area(area) is :poor {
      <AreaVerdict area={area} verdict={handover.verdict(area)}/>
    }
  } else {
    <span class="badge">{outcome_label(letter.outcome)}</span>
  }
}
