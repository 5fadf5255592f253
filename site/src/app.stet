// The page. Each screen is a view with an address. To add one, write it in a file of its own and
// import that file here.
import calls { CallError }
import site
import ./layout { Entrance, Layout }
import ./account_screen
import ./people_screen
import ./planning_screens
import ./reset_screens
import ./schedule_screen
import ./session_screen
import ./sign_in { SignInForm }
import ./trials_screen
import ../../src/account

// The page's settings are all Stet's defaults.
const config = site.Config {}

// This takes a screen's place if there's no such address, or if a query that the screen awaits is
// refused.
view ErrorPage(error: CallError) at else in Layout {
  <Entrance>
    // If their sign-in has just run out, the layout is already offering another.
    if error.kind is :signed_out and not Server.session_ended {
      <SignInForm/>
    } else {
      <Refusal message={error.message}/>
    }
  </Entrance>
}

view Refusal(message: Str) {
  live is_newcomer = Server.account.is_newcomer()

  task live {
    run while @is_newcomer == true

    await Server.follow_changes()
  }

  if @is_newcomer == true {
    <h1>"You're nearly in"</h1>
    <p>"A coach has to let you in to the club. The sessions will be here once they have."</p>
    <button on.click={Server.sign_out("/")}>"Sign out"</button>
  } else {
    <h1>{message}</h1>
    <a href="/">"Go to the sessions"</a>
  }
}
