// What the screens share.
import avatar { Avatar }
import icons { Icon }
import router
import widgets/dialog
import widgets/menus
import widgets/toasts
import ../../src/account { Me }
import ../../src/challenges
import ./sign_in { SignInAgain }

// Goes around every screen.
pub view Layout(children: view()) {
  <title>"My Engine's Season"</title>
  if Server.session_ended { <SignInAgain/> }

  // An invisible screen keeps its typing and its scroll position.
  <div class.signed-out={Server.session_ended}>children()</div>

  // The last title wins, and the screen's may be private.
  if Server.session_ended { <title>"Sign in again"</title> }
}

// Goes around the screens that need no account.
pub view Doorway(children: view()) in Layout { <main class="stack doorway">children()</main> }

// Goes around the screens of someone who is signed in.
pub view Shell(children: view()) in Layout {
  live me = await Server.account.me()

  task live { await Server.follow_changes() }

  <div class="shell">
    <header>
      <a class="brand" href="/"><Icon name={icons.train_track}/>"My Engine's Season"</a>
      <Navigation me={@me}/>
      <AccountMenu me={@me}/>
    </header>
    <main class="flow">children()</main>
  </div>
  <dialog.ConfirmDialog/>
  <toasts.ToastList/>
}

view Navigation(me: Me) {
  live open_challenges = Server.challenges.open_count()

  <nav>
    <NavLink href="/" section="" icon={icons.gauge}>
      if me.is_staff { "Overview" } else { "My engines" }
    </NavLink>
    if me.is_staff {
      <NavLink href="/roster" section="roster" icon={icons.calendar_days}>"Roster"</NavLink>
    }
    <NavLink href="/challenges" section="challenges" icon={icons.flag}>
      "Challenges"
      if @open_challenges is some(count) and count > 0 {
        <span class="badge warning">"{count}"</span>
      }
    </NavLink>
    <NavLink href="/payments" section="payments" icon={icons.banknote}>"Payments"</NavLink>
    if me.is_staff {
      <NavLink href="/engines" section="engines" icon={icons.train_front}>"Engines"</NavLink>
      <NavLink href="/seasons" section="seasons" icon={icons.book_open}>"Seasons"</NavLink>
    }
  </nav>
}

view NavLink(section: Str, icon: icons.Drawing, children: view(), ...a) {
  <a aria-current={if (router.segments().first() else "") == section { "page" }} ...>
    <Icon name={icon}/>
    children()
  </a>
}

view AccountMenu(me: Me) {
  <div class="row">
    <menus.Menu class="ghost" aria-label="Account">
      view label() {
        <Avatar name={me.name}/>
        <span class="wide-only">{me.name}</span>
      }
      if me.is_staff { <menus.MenuLink href="/people">"People"</menus.MenuLink> }
      <menus.MenuLink href="/account">"Your account"</menus.MenuLink>
      <menus.MenuItem on.click={Server.sign_out("/")}>"Sign out"</menus.MenuItem>
    </menus.Menu>
  </div>
}

// An input and its label. If what's typed is refused, Stet puts the reason after the label, inside
// the div.
pub view Field(label: Str, ...input) {<div><label>{label} <input .../></label></div>}

// The buttons at the foot of a dialog's form.
pub view FormButtons(submit: Str, on.cancel) {
  <footer>
    <button class="primary">{submit}</button>
    <button type="button" on.click={on.cancel()}>"Cancel"</button>
  </footer>
}
