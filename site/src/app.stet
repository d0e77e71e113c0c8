// The page. Each screen is a view with an address, in one of the files that's imported here.
import calls { CallError }
import icons { Icon }
import site
import ./layout { Shell }
import ./account_screen
import ./home_screen
import ./people_screen
import ./player_screen
import ./question_forms
import ./question_screen
import ./reset_screens
import ./results_screen
import ./rules_screen
import ./standings_screen
import ./welcome { Welcome }

const config = site.Config {}

// This takes a screen's place if there's no such address, or if a query that the screen awaits is
// refused. A visitor is refused the Shell's query too, so they get this without the Shell.
view ErrorPage(error: CallError) at else in Shell {
  // If a session has just ended, the layout is already offering a sign-in.
  if error.kind is :signed_out and not Server.session_ended {
    <Welcome/>
  } else if error.code == "waiting" {
    <div class="notice">
      <Icon name={icons.hourglass}/>
      <h1>"Nearly in"</h1>
      <p>{error.message}</p>
      <a class="button" href="/rules">"Read the rules meanwhile"</a>
    </div>
  } else {
    <div class="notice">
      <h1>{error.message}</h1>
      <a class="button" href="/">"Go to the questions"</a>
    </div>
  }
}
