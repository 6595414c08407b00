// The page. Each screen is a view with an address, in one of the files that's imported here.
import calls { CallError }
import router
import site
import ./layout { Layout }
import ./account_screen
import ./ahead_screen { KeptAhead }
import ./obstacle_screen
import ./obstacles_screen
import ./people_screen
import ./reports_screens
import ./reset_screens
import ./spring_screen
import ./springs_screen
import ./trail_screen
import ./welcome { Welcome }

const config = site.Config {}

// This takes a screen's place if there's no such address, or if a query that the screen awaits is
// refused.
view ErrorPage(error: CallError) at else in Layout {
  // If a session has just ended, the layout is already offering a sign-in.
  if error.kind is :signed_out and not Server.session_ended {
    <Welcome/>
  } else if error.kind is :unreachable and router.segments().is_empty() {
    <KeptAhead><Refusal error={error}/></KeptAhead>
  } else {
    <Refusal error={error}/>
  }
}

view Refusal(error: CallError) {
  <main class="flow narrow">
    <h1>{error.message}</h1>
    <a href="/">"Back to the trail"</a>
  </main>
}
