// The page. Each screen is a view with an address, in one of the files that's imported here.
import calls { CallError }
import icons { Icon }
import ./account_screen
import ./ad_screen
import ./ads_screen
import ./campaign_screen
import ./campaigns_screen
import ./languages_screen
import ./layout { Layout, Welcome }
import ./order_screen
import ./people_screen
import ./pieces_screen
import ./queue_screen
import ./reset_screens
import ./sign_in { SignInForm }

// This takes a screen's place if there's no such address, or if a query that the screen awaits is
// refused.
view ErrorPage(error: CallError) at else in Layout {
  // If a session has just ended, the layout is already offering a sign-in.
  if error.kind is :signed_out and not Server.session_ended {
    <Welcome><SignInForm/></Welcome>
  } else if error.code == "newcomer" {
    // The shell follows changes, so the screen comes back once they've been given a role.
    <div class="interlude">
      <Icon name={icons.hourglass}/>
      <h1>"You're almost in"</h1>
      <p class="muted">{error.message}</p>
    </div>
  } else {
    <div class="interlude">
      <Icon name={icons.scissors}/>
      <h1>{error.message}</h1>
      <a href="/">"Go to the ads"</a>
    </div>
  }
}
