// The page. Each screen is a view with an address, in one of the files that's imported here.
import calls { CallError }
import ./account_screen
import ./ad_screen
import ./ads_screen
import ./languages_screen
import ./layout { Layout, Welcome }
import ./order_screen
import ./people_screen
import ./pieces_screen
import ./queue_screen
import ./reset_screens
import ./sign_in { SignInForm }

// This takes a screen's place if there's no such address, or if a query that the screen awaits is
// refused.
view ErrorPage(error: CallError) at else in Layout {
  <Welcome>
    // If a session has just ended, the layout is already offering a sign-in.
    if error.kind is :signed_out and not Server.session_ended {
      <SignInForm/>
    } else if error.code == "newcomer" {
      <WaitingRoom reason={error.message}/>
    } else {
      <div class="card stack">
        <h1>{error.message}</h1>
        <a href="/">"Go to the ads"</a>
      </div>
    }
  </Welcome>
}

view WaitingRoom(reason: Str) {
  // The screen that was refused comes back once they've been given a role.
  task live { await Server.follow_changes() }

  <div class="card stack">
    <h1>"You're almost in"</h1>
    <p>{reason}</p>
    <button on.click={Server.sign_out("/")}>"Sign out"</button>
  </div>
}
