// The page. Each screen is a view with an address, in one of the files that's imported here.
import calls { CallError }
import router
import site
import ../../src/account
import ./account_screen
import ./all_pets_screen
import ./calls_screen
import ./conditions_screen
import ./desk_screen
import ./diary_screen
import ./layout { Layout, Shell }
import ./my_pets_screen
import ./people_screen
import ./pet_screen
import ./reset_screens
import ./round_screen
import ./time_zone_screen
import ./welcome { Welcome }

const config = site.Config {}

view Home() at "/" in Shell {
  live is_staff = await Server.account.is_staff()

  task go_on {
    if @is_staff { router.replace("/calls") } else { router.replace("/pets") }
  }
}

// This takes a screen's place if there's no such address, or if a query that the screen awaits is
// refused.
view ErrorPage(error: CallError) at else in Layout {
  // If a session has just ended, the layout is already offering a sign-in.
  if error.kind is :signed_out and not Server.session_ended {
    <Welcome/>
  } else {
    <main class="flow narrow">
      <h1>{error.message}</h1>
      <a href="/">"Back to the start"</a>
    </main>
  }
}
