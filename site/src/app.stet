// The page. Each screen is a view with an address. To add one, write it in a file of its own and
// import that file here.
import calls { CallError }
import icons { Icon }
import router
import site
import ../../src/account
import ./layout { Layout, Shell }
import ./account_screen
import ./deductible_screen
import ./fleet_screens
import ./gear_screen
import ./logbook_screens
import ./loss_screen
import ./losses_screen
import ./people_screen
import ./reduction_screen
import ./reset_screens
import ./sign_in { SignInForm }

// The page's settings, which an ordinary app leaves as they are.
const config = site.Config {}

// Staff begin at the fleet, and a skipper at their own gear.
view Start() at "/" in Shell {
  live is_staff = await Server.account.is_staff()

  task go_on {
    if @is_staff { router.replace("/fleet") } else { router.replace("/gear") }
  }
}

// This takes a screen's place if there's no such address, or if a query that the screen awaits is
// refused.
view ErrorPage(error: CallError) at else in Layout {
  // If a session has just ended, the layout is already offering a sign-in.
  if error.kind is :signed_out and not Server.session_ended {
    <main class="welcome">
      <Introduction/>
      <SignInForm/>
    </main>
  } else {
    <div class="refusal">
      <h1>{error.message}</h1>
      <a href="/">"Go to the start"</a>
    </div>
  }
}

view Introduction() {
  <div class="introduction dark">
    <Icon name={icons.anchor}/>
    <h1>"Gear Aboard That Day"</h1>
    <p>"The mutual's gear register."</p>
    <ul>
      <li><Icon name={icons.package}/>"List your nets, pots and electronics."</li>
      <li><Icon name={icons.arrow_left_right}/>"Record each move between boat and boathouse."</li>
      <li><Icon name={icons.lock}/>"After a loss, what you had declared stands."</li>
    </ul>
  </div>
}
