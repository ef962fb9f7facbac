// What the screens share.
import avatar { Avatar }
import icons { Icon }
import router
import widgets/dialog
import widgets/toasts
import widgets/tooltips
import ../../share/direction { isolated, without_overrides }
import ../../src/account
import ../../src/people
import ./form_fields { drop_typed_overrides }
import ./sign_in { SignInAgain }

// Goes around every screen.
pub view Layout(children: view()) {
  <title>"A Season for Everyone"</title>
  if Server.session_ended { <SignInAgain/> }

  // An invisible screen keeps its typing and its scroll position.
  <div class.signed-out={Server.session_ended} on.mount={drop_typed_overrides()}>children()</div>
  <dialog.ConfirmDialog/>
  <toasts.ToastList/>
  <tooltips.Tooltips/>

  // The last title wins, and the screen's may be private.
  if Server.session_ended { <title>"Sign in again"</title> }
}

// Goes around the screens that need no account.
pub view Porch(children: view()) in Layout { <main class="flow narrow">children()</main> }

// Goes around the screens that need one.
pub view Shell(children: view()) in Layout {
  live me = await Server.account.me()
  live area = router.segments().first() else "seasons"

  task live { await Server.follow_changes() }

  <div class="shell">
    <header>
      <a class="brand" href="/"><Icon name={icons.library_big}/>"A Season for Everyone"</a>
      <nav>
        <a href="/" aria-current={if @area == "seasons" { "page" }}>
          <Icon name={icons.book_open}/>"Seasons"
        </a>
        if @me.is_host {
          <a href="/people" aria-current={if @area == "people" { "page" }}>
            <Icon name={icons.users}/>"People"<WaitingBadge/>
          </a>
        }
        <a href="/account" aria-current={if @area == "account" { "page" }}>
          <Icon name={icons.user}/>"Account"
        </a>
      </nav>
      <div class="row">
        <Initials name={@me.name} class="wide-only"/>
        <span class="wide-only">{isolated(@me.name)}</span>
        // This waits for unfinished saves itself, and holds even if the tab is closed meanwhile.
        <button
          class="ghost icon"
          aria-label="Sign out"
          data-tip="Sign out"
          on.click={Server.sign_out("/")}
        >
          <Icon name={icons.log_out}/>
        </button>
      </div>
    </header>
    <main class="flow">children()</main>
  </div>
}

view WaitingBadge() {
  live waiting = Server.people.waiting_count()

  if @waiting is some(count) and count > 0 { <span class="badge warning">"{count} waiting"</span> }
}

pub view Initials(name: Str, ...span) {<Avatar name={without_overrides(name)} .../>}
