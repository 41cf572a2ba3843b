// The frames that go around the screens.
import avatar { Avatar }
import icons { Icon }
import router
import widgets/dialog
import widgets/toasts
import widgets/tooltips
import ../../src/account
import ./due_date
import ./sign_in { SignInAgain }

// Goes around every screen.
pub view Layout(children: view()) {
  <title>"Splice"</title>
  if Server.session_ended { <SignInAgain/> }

  // An invisible screen keeps its typing and its scroll position.
  <div class.signed-out={Server.session_ended}>children()</div>

  // The last title wins, and the screen's may be private.
  if Server.session_ended { <title>"Sign in again"</title> }
}

// Goes around the screens that need an account.
pub view Shell(children: view()) in Layout {
  live me = await Server.account.me()

  // Shows what the rest of the studio has done meanwhile.
  task live { await Server.follow_changes() }
  task calendar { await due_date.follow_the_calendar() }

  <div class="shell">
    <header>
      <a class="brand" href="/"><Icon name={icons.clapperboard}/>"Splice"</a>
      <nav>
        <NavLink href="/" section="ads"><Icon name={icons.film}/>"Ads"</NavLink>
        if @me.may_order {
          <NavLink href="/order" section="order"><Icon name={icons.circle_plus}/>"Order"</NavLink>
        }
        <NavLink href="/campaigns" section="campaigns">
          <Icon name={icons.megaphone}/>"Campaigns"
        </NavLink>
        <NavLink href="/next" section="next"><Icon name={icons.list_ordered}/>"Make next"</NavLink>
        <NavLink href="/pieces" section="pieces"><Icon name={icons.puzzle}/>"Pieces"</NavLink>
        <NavLink href="/languages" section="languages">
          <Icon name={icons.languages}/>"Languages"
        </NavLink>
        if @me.role is :admin {
          <NavLink href="/people" section="people"><Icon name={icons.users}/>"People"</NavLink>
        }
      </nav>
      <div class="row me">
        <a href="/account" aria-label="Your account">
          <Avatar name={@me.name}/>
          <span class="who">{@me.name}<small>{@me.role.name}</small></span>
        </a>
        <button class="ghost icon" aria-label="Sign out" on.click={Server.sign_out("/")}>
          <Icon name={icons.log_out}/>
        </button>
      </div>
    </header>
    <main class="flow">children()</main>
  </div>
  <dialog.ConfirmDialog/>
  <toasts.ToastList/>
  <tooltips.Tooltips/>
}

// `section` is the first part of the addresses that the link stands for. The ads are at the top.
view NavLink(section: Str, children: view(), ...a) {
  <a aria-current={if (router.segments().first() else "ads") == section { "page" }} ...>
    children()
  </a>
}

// Goes around the screens that a visitor may use.
pub view Entrance(children: view()) in Layout { <Welcome>children()</Welcome> }

pub view Welcome(children: view()) {
  <main class="welcome">
    <div class="pitch">
      <p class="wordmark"><Icon name={icons.clapperboard}/>"Splice"</p>
      <p>"Order ads from shared pieces, and see which missing piece would finish the most."</p>
    </div>
    <div class="stack">children()</div>
  </main>
}

// An input and its label. If what's typed is refused, Stet puts the reason after the label, inside
// the div.
pub view Field(label: Str, ...input) {<div><label>{label} <input .../></label></div>}

// The end of a dialog's form. `dismiss` and `submit` are the buttons' labels.
pub view FormFooter(dismiss: Str, submit: Str, on.close) {
  <footer>
    <button type="button" on.click={on.close()}>{dismiss}</button>
    <button class="primary">{submit}</button>
  </footer>
}
