// Who filed a report and when, its note, and any correction.
import editing { Draft }
import icons { Icon }
import time
import widgets/dialog
import ../../share/ratings { Area, Findings }
import ../../src/check_in
import ../../src/shifts { Amendment, Filing }
import ./findings_fields { FindingsFields }
import ./wording { clock_text, late_warning }

// A time on any day but `day` is shown with its date.
pub view ReportCard(
  title: Str,
  filing: Filing?,
  day: time.Date,
  this_year: Int?,
  children: view(),
) {
  <article class="card stack report" aria-label={title}>
    <div class="row">
      <h2>{title}</h2>
      if filing?.is_late == true { <span class="badge warning">"Late"</span> }
      if filing?.is_locked == true {
        <span class="badge"><Icon name={icons.lock}/>"Locked"</span>
      }
    </div>
    if filing is some(filed) {
      by = filed.cashier.map(name => " by {name}") else ""
      <p class="muted">"Filed{by} {clock_text(filed.filed, day, this_year)}"</p>
      if not filed.findings.note.is_blank() { <p class="quote">{filed.findings.note}</p> }
      if filed.amendment is some(amendment) {
        <p class="alert warning">{changes(amendment, filed.findings, day, this_year)}</p>
      }
    } else {
      <p class="muted">"Not filed"</p>
    }
    children()
  </article>
}

fn changes(amendment: Amendment, now: Findings, day: time.Date, this_year: Int?) -> Text {
  (was, made) = (amendment.first_findings, clock_text(amendment.corrected_at, day, this_year))
  rating_change = amendment.rating_change else {
    return "Corrected {made}. {note_change(was, now) else "It's back to what it first said."}"
  }

  var sentences = List<Text>()
  if rating_change.made_at is some(when) {
    sentences.push("A rating was last changed {clock_text(when, day, this_year)}.")
  } else {
    sentences.push("A rating was changed, but the time wasn't recorded.")
  }

  if was.ratings == now.ratings {
    sentences.push("The ratings are back to what they first were.")
  }

  for area in Area.all {
    first = was.ratings.for_area(area)
    if first != now.ratings.for_area(area) {
      sentences.push("{area.label}: first rated {first.name}.")
    }
  }

  if rating_change.made_at != amendment.corrected_at { sentences.push("Last corrected {made}.") }
  if note_change(was, now) is some(sentence) { sentences.push(sentence) }
  sentences.join(" ")
}

fn note_change(was: Findings, now: Findings) -> Text? {
  if was.note == now.note { return none }
  if was.note.is_blank() { "The note was added." } else { "The note said “{was.note}”" }
}

pub view CorrectButton(shift: Int, filing: Filing, is_past_first_hour: Bool) {
  var is_open = false

  <div class="row">
    <button on.click={@is_open = true}><Icon name={icons.pencil}/>"Correct my report"</button>
    <small class="muted">"It locks when the next cashier files theirs."</small>
  </div>
  if @is_open {
    <CorrectionDialog
      shift={shift}
      filing={filing}
      is_past_first_hour={is_past_first_hour}
      on.close={@is_open = false}
    />
  }
}

view CorrectionDialog(shift: Int, filing: Filing, is_past_first_hour: Bool, on.close) {
  var draft = Draft.of(filing.findings)

  <dialog.Dialog class="correction" aria-label="Correction" on.close={on.close()}>
    <form
      edits={edit @draft}
      key={shift}
      on.submit={
        await Server.check_in.correct(shift, form)
        await on.close()
      }
    >
      <hgroup>
        <h2>"How did you find the store?"</h2>
        <p>"Your manager and the last cashier will see what you changed."</p>
      </hgroup>
      if filing.is_late {
        <p class="alert warning">
          "Your report is late, so it judges nobody, whatever you change."
        </p>
      } else if is_past_first_hour {
        <p class="alert warning">
          "This shift began over an hour ago, so changing a rating will make your report late, even if you put it back. {late_warning} Changing only the note won't do that."
        </p>
      }
      <FindingsFields findings={edit @draft}/>
      <footer>
        <button type="button" on.click={on.close()}>"Cancel"</button>
        <button class="primary">"Save correction"</button>
      </footer>
    </form>
  </dialog.Dialog>
}
