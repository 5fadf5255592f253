// What the screens share.
import avatar { Avatar }
import icons { Icon }
import router
import widgets/dialog
import widgets/menus
import widgets/toasts
import ../../src/account
import ./sign_in { SignInAgain }

// Goes around every screen.
pub view Layout(children: view()) {
  <title>"Swim Lanes"</title>
  if Server.session_ended { <SignInAgain/> }

  // An invisible screen keeps its typing and its scroll position.
  <div class.signed-out={Server.session_ended}>
    children()
    <dialog.ConfirmDialog/>
    <toasts.ToastList/>
  </div>

  // The last title wins, and the screen's may be private.
  if Server.session_ended { <title>"Sign in again"</title> }
}

// Goes around the screens for members of the club.
pub view Club(children: view()) in Layout {
  live me = await Server.account.me()
  live section: Text = router.segments().first() else "sessions"

  // Lanes regroup as other people sign up.
  task live { await Server.follow_changes() }

  <div class="shell">
    <header>
      <a class="brand" href="/"><Icon name={icons.waves_ladder}/>"Swim Lanes"</a>
      <nav>
        <a href="/" aria-current={if @section == "sessions" { "page" }}>
          <Icon name={icons.calendar_days}/>"Sessions"
        </a>
        <a href="/pace" aria-current={if @section == "pace" { "page" }}>
          <Icon name={icons.timer}/>"My pace"
        </a>
        if @me.is_coach {
          <a href="/people" aria-current={if @section == "people" { "page" }}>
            <Icon name={icons.users}/>
            "People"
            if @me.newcomers > 0 { <span class="badge warning">"{@me.newcomers} new"</span> }
          </a>
        }
      </nav>
      <menus.Menu class="ghost" aria-label="Your menu">
        view label() {
          <Avatar name={@me.name}/><span class="wide-only own-name">{@me.name}</span>
        }
        <menus.MenuLink href="/account">"Your account"</menus.MenuLink>
        <menus.MenuItem on.click={Server.sign_out("/")}>"Sign out"</menus.MenuItem>
      </menus.Menu>
    </header>
    <main class="flow">children()</main>
  </div>
}

// Goes around the screens that newcomers need too.
pub view Outside(children: view()) in Layout { <Entrance>children()</Entrance> }

// Frames what's shown outside the club, such as the form to sign in.
pub view Entrance(children: view()) {
  <div class="entrance">
    <aside>
      <p class="row"><Icon name={icons.waves_ladder}/>"Swim Lanes"</p>
      <strong>"A lane at your pace."</strong>
      <p>"Sign up with your trial time, and train with swimmers who hold the same speed."</p>
    </aside>
    <main class="stack">children()</main>
  </div>
}

// An input and its label. If what's typed is refused, Stet puts the reason after the label, inside
// the div.
pub view Field(label: Str, ...input) {<div><label>{label} <input .../></label></div>}
