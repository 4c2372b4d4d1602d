// Where a cashier rates the store as they take over.
import editing { Draft }
import icons { Icon }
import locale
import ../../share/ratings { Findings }
import ../../src/account
import ../../src/calendar
import ../../src/check_in { CheckIn, Wait }
import ../../src/state { WaitReason }
import ./coming_shifts { ComingShifts }
import ./findings_fields { FindingsFields }
import ./last_shift { LastShift }
import ./layout { Heading }
import ./shell { NoHours, Shell }
import ./wording { day_text, hours_text, late_warning }

view CheckInScreen() at "/check-in" in Shell {
  live found = await Server.check_in.current()
  live me = await Server.account.me()
  live this_year = await Server.calendar.this_year()

  if @found is some(open) {
    <OpenShift open={open} name={@me.name} this_year={@this_year}/>
  } else {
    <NoHours/>
  }
}

view OpenShift(open: CheckIn, name: Str, this_year: Int?) {
  <div class="stack reading-width">
    <Heading
      title="{open.shift.name} shift"
      about="{day_text(open.shift.day, this_year)}, {hours_text(open.shift)}"
    />
    match open.filer {
      :nobody => if open.wait is some(wait) {
        <Waiting wait={wait} name={name}/>
      } else {
        <ReportForm open={open} name={name} key={open.shift.number}/>
      }
      :me => <Filed open={open} headline="Your report is in. Have a good shift!">
        <a class="button" href="/shifts/{open.shift.number}">"See or correct my report"</a>
      </Filed>
      :someone_else => <Filed
        open={open}
        headline="Someone has already checked in for this shift."
      />
    }
    <LastShift
      open_shift={open.shift.number}
      is_rating={open.filer is :nobody}
      this_year={this_year}
    />
    <ComingShifts this_year={this_year}/>
  </div>
}

fn next_opening(open: CheckIn) -> Text {
  "The {open.next_shift.name} report opens at {locale.time(open.next_opens)}."
}

view ReportForm(open: CheckIn, name: Str) {
  var draft = Draft<Findings>.blank()

  if open.is_late {
    <p class="alert warning">
      "This shift began over an hour ago, so your report will be marked late. {late_warning} Here for the next one? {next_opening(open)}"
    </p>
  }
  <form
    class="card"
    edits={edit @draft}
    key={open.shift.number}
    on.submit={await Server.check_in.file(open.shift.number, form)}
  >
    <hgroup>
      <h2>"How did you find the store?"</h2>
      <p>
        "Rate it as it was when you walked in. What's already poor never counts as your slip, and fixing it counts for you."
      </p>
    </hgroup>
    <FindingsFields findings={edit @draft}/>
    <button class="primary file">"File as {name}"</button>
    <SwitchUser name={name}/>
  </form>
}

// The last cashier may still be signed in on the store's tablet, and a report can't be withdrawn.
view SwitchUser(name: Str) {
  <button type="button" class="link switch" on.click={Server.sign_out("/")}>
    "Not {name}? Sign out"
  </button>
}

table wait_words(reason: WaitReason) -> (Str, Str) {
  :staying_on     => ("This report is for the next cashier.", "If you're staying on")
  :on_both_shifts => ("This report is yours, but it isn't open to you yet.", "Since you filed the last one")
  :covering       => ("This report is for the person who's on this shift.", "If you're covering")
}

view Waiting(wait: Wait, name: Str) {
  live words = wait_words(wait.reason)

  <div class="card filed" role="status">
    <span class="icon-box"><Icon name={icons.clock}/></span>
    <h2>{@words.0}</h2>
    <p class="muted">"{@words.1}, you can file it at {locale.time(wait.until)}."</p>
    <SwitchUser name={name}/>
  </div>
}

view Filed(open: CheckIn, headline: Str, children: view()) {
  <div class="card filed" role="status">
    <span class="icon-box fine"><Icon name={icons.check}/></span>
    <h2>{headline}</h2>
    <p class="muted">{next_opening(open)}</p>
    children()
  </div>
}
