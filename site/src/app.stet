// The page. It has the screens whose files are imported here.
import calls { CallError }
import icons { Icon }
import site
import ../../src/account
import ./layout { Layout }
import ./account_screen
import ./home_screen
import ./people_screen
import ./reset_screens
import ./season_screen
import ./welcome { Welcome }

const config = site.Config {}

// This takes a screen's place if there's no such address, or if a query that the screen awaits is
// refused.
view ErrorPage(error: CallError) at else in Layout {
  // If a session has just ended, the layout is already offering a sign-in.
  if error.kind is :signed_out and not Server.session_ended {
    <Welcome/>
  } else if error.code == "waiting" {
    <Waiting/>
  } else {
    <div class="notice">
      <Icon name={icons.book_x}/>
      <h1>{error.message}</h1>
      <a class="button" href="/">"Go to the seasons"</a>
    </div>
  }
}

view Waiting() {
  live has_host = Server.account.club_has_host()

  <div class="notice">
    <Icon name={icons.door_open}/>
    <h1>"You're nearly in"</h1>
    <p class="muted">
      if @has_host == false {
        "This club has no host yet. Whoever runs its server can add one by setting ADMIN_EMAIL and ADMIN_PASSWORD."
      } else {
        "Your account is ready. Ask the club's host to let you in, and this page will open by itself."
      }
    </p>
  </div>
}
