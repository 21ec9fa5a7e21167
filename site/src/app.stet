// The page. Each screen is a view with an address, in one of the files that's imported here.
import calls { CallError }
import site
import ./layout { Shell }
import ./account_screen
import ./desk_screen
import ./holder_screen
import ./level_editor
import ./levels_screen
import ./my_card_screen
import ./people_screen
import ./reset_screens
import ./sources_screen
import ./welcome { Welcome }

const config = site.Config {}

// This takes a screen's place if there's no such address, or if a query that the screen awaits is
// refused.
view ErrorPage(error: CallError) at else in Shell {
  // If a session has just ended, the layout is already offering a sign-in.
  if error.kind is :signed_out and not Server.session_ended {
    <Welcome/>
  } else {
    <h1>{error.message}</h1>
    <p><a href="/">"Go to your card"</a></p>
  }
}
