// What the screens share.
import avatar { Avatar }
import icons { Icon }
import router
import widgets/dialog
import widgets/toasts
import widgets/tooltips
import ../../src/account
import ../../src/trail
import ./last_news { LastNews }
import ./sign_in { SignInAgain }
import ./unsent_views { UnsentDialog, UnsentLines }

// Goes around every screen.
pub view Layout(children: view()) {
  <title>"Notes From Up the Trail"</title>
  if Server.session_ended { <SignInAgain/> }

  // An invisible screen keeps its typing and its scroll position.
  <div class.signed-out={Server.session_ended}>children()</div>

  // The last title wins, and the screen's may be private.
  if Server.session_ended { <title>"Sign in again"</title> }
}

pub view VisitorLayout(children: view()) in Layout { <main class="flow narrow">children()</main> }

// Goes around the screens that need an account.
pub view Shell(children: view()) in Layout {
  live name = await Server.account.my_name()
  live is_ranger = await Server.account.is_ranger()
  live details = await Server.trail.details()
  live today = await Server.trail.today_if_set_up()

  // Shows other people's reports as they're posted.
  task live { await Server.follow_changes() }

  <div class="shell">
    <header>
      <a class="brand" href="/">
        <Icon name={icons.signpost}/>
        <span>{@details?.name else "Notes From Up the Trail"}</span>
      </a>
      <nav>
        <a href="/" aria-current={current("")}><Icon name={icons.footprints}/>"Ahead"</a>
        if @details is not none {
          <a href="/springs" aria-current={current("springs")}>
            <Icon name={icons.droplet}/>"Springs"
          </a>
          <a href="/reports" aria-current={current("reports") else current("obstacles")}>
            <Icon name={icons.notebook_pen}/>"Reports"
          </a>
        }
        if @is_ranger {
          <a href="/trail" aria-current={current("trail")}><Icon name={icons.map}/>"Trail"</a>
          <a href="/people" aria-current={current("people")}><Icon name={icons.users}/>"People"</a>
        }
      </nav>
      <div class="row">
        <a href="/account" aria-label="Your account"><Avatar name={@name}/></a>
        <button class="ghost small" on.click={Server.sign_out("/")}>"Sign out"</button>
      </div>
    </header>
    <main class="flow">
      if @today is some(today) and @details?.time_zone is some(zone) {
        <LastNews heard={today} time_zone={zone}/>
      }
      <UnsentLines/>
      children()
    </main>
  </div>
  <UnsentDialog/>
  <dialog.ConfirmDialog/>
  <toasts.ToastList/>
  <tooltips.Tooltips/>
}

fn current(section: Str) -> Text? {
  if (router.segments().first() else "") == section { "page" } else { none }
}

// Takes the place of whatever needs a trail, on a board that's new.
pub view NoTrailYet() {
  live is_ranger = Server.account.is_ranger()

  <div class="empty">
    <Icon name={icons.map}/>
    <h2>"No trail yet"</h2>
    if @is_ranger == true {
      <p>"Describe the trail, and then list its springs."</p>
      <a class="button primary" href="/trail">"Set up the trail"</a>
    } else {
      <p>"The rangers are still setting up this board."</p>
    }
  </div>
}
