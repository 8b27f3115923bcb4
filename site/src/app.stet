// The page. Each screen is a view with an address. To add one, write it in a file of its own and
// import that file here.
import calls { CallError }
import site
import ./layout { Layout }
import ./account_screen
import ./big_screen
import ./cook_off_screen
import ./home_screen
import ./join_screen
import ./people_screen
import ./pots_screen
import ./prizes_screen
import ./reset_screens
import ./signs_screen
import ./tasters_screen
import ./welcome { Welcome }

// The page's settings, which an ordinary app leaves as they are.
const config = site.Config {}

// This takes a screen's place if there's no such address, or if a query that the screen awaits is
// refused.
view ErrorPage(error: CallError) at else in Layout {
  // A screen that follows changes stops when this takes its place, and a refusal can end, as when
  // someone is let back in. A visitor's only ends when they sign in.
  task live {
    run while error.kind is not :signed_out

    await Server.follow_changes()
  }

  // If a session has just ended, the layout is already offering a sign-in.
  if error.kind is :signed_out and not Server.session_ended {
    <Welcome/>
  } else {
    <main class="flow narrow">
      <h1>{error.message}</h1>
      <a href="/">"Go to your cook-offs"</a>
    </main>
  }
}
