// The page. Each screen is a view with an address, in one of the files that's imported here.
import calls { CallError }
import ./account_screen
import ./check_in_screen
import ./home_screen
import ./hours_screen
import ./inbox_screen
import ./layout { Layout }
import ./log_screen
import ./overview_screen
import ./people_screen
import ./problems_screen
import ./record_screens
import ./reset_screens
import ./roster_screen
import ./shift_screen
import ./sign_in { Welcome }

// This takes a screen's place if there's no such address, or if a query that the screen awaits is
// refused.
view ErrorPage(error: CallError) at else in Layout {
  // If a session has just ended, the layout is already offering a sign-in.
  if error.kind is :signed_out and not Server.session_ended {
    <Welcome/>
  } else {
    <main class="flow narrow">
      <h1>{error.message}</h1>
      <a href="/">"Go to the start"</a>
    </main>
  }
}
