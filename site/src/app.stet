// The page. Each screen is a view with an address, in one of the files that's imported here.
import calls { CallError }
import site
import ./layout { Entrance, Lobby }
import ./account_screen
import ./briefing_screen
import ./convoy_screen
import ./convoys_screen
import ./group_screen
import ./groups_screen
import ./logbook_screen
import ./people_screen
import ./reset_screens
import ./ships_screen
import ./sign_in { SignInForm }

const config = site.Config { stored_attributes: ["lights"] }

// This takes a screen's place if there's no such address, or if a query that the screen awaits is
// refused.
view ErrorPage(error: CallError) at else in Lobby {
  // If a session has just ended, the layout is already offering a sign-in.
  if error.kind is :signed_out and not Server.session_ended {
    // This is drawn in those of the screen's own layouts that weren't refused, and not in Lobby.
    <Entrance><SignInForm/></Entrance>
  } else {
    <h1>{error.message}</h1>
    <a href="/">"Look up a ship"</a>
  }
}
