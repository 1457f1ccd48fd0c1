// What the screens share.
import avatar { Avatar }
import icons { Icon }
import router
import widgets/dialog
import widgets/menus
import widgets/toasts
import ../../src/account { Me }
import ../../src/challenges
import ./sign_in { SignInAgain }

// Goes around every screen, and holds up even if the server can't be reached.
pub view Layout(children: view()) {
  <title>"One On, One Off"</title>
  if Server.session_ended { <SignInAgain/> }

  // An invisible screen keeps its typing and its scroll position.
  <div class.signed-out={Server.session_ended}>children()</div>
  <dialog.ConfirmDialog/>
  <toasts.ToastList/>

  // The last title wins, and the screen's may be private.
  if Server.session_ended { <title>"Sign in again"</title> }
}

// Adds the bar, for visitors and the crew alike.
pub view Shell(children: view()) in Layout {
  live me = await Server.account.me()

  task live { await Server.follow_changes() }

  <div class="shell">
    <header>
      <a class="brand" href="/"><Icon name={icons.soup}/>"One On, One Off"</a>
      <nav>
        <NavLink href="/"><Icon name={icons.utensils}/>"Menu"</NavLink>
        if @me is not none {
          <ChallengesLink/>
        }
        <NavLink href="/dishes"><Icon name={icons.trophy}/>"Records"</NavLink>
        if @me?.is_family == true {
          <NavLink href="/people"><Icon name={icons.users}/>"Crew"</NavLink>
        }
      </nav>
      <div class="row">
        if @me is some(me) { <AccountMenu me={me}/> } else { <a href="/sign-in">"Crew sign-in"</a> }
      </div>
    </header>
    <main class="flow">children()</main>
  </div>
}

view NavLink(href: Href, children: view()) {
  live is_current = "/{router.segments().first() else ""}" == "{href}"

  <a href={href} aria-current={if @is_current { "page" }}>
    children()
  </a>
}

view ChallengesLink() {
  live waiting = Server.challenges.count_awaiting_my_vote()

  <NavLink href="/challenges">
    <Icon name={icons.flame}/>
    "Challenges"
    if @waiting is some(count) and count > 0 {
      <span class="waiting" title="Waiting for your vote">{count}</span>
    }
  </NavLink>
}

view AccountMenu(me: Me) {
  <menus.Menu aria-label="Your account" class="ghost">
    view label() {
      <Avatar name={me.name}/>
      <span class="wide-only">{me.name}</span>
    }
    <menus.MenuLink href="/account">"Name and password"</menus.MenuLink>
    <menus.MenuItem on.click={Server.sign_out("/")}>"Sign out"</menus.MenuItem>
  </menus.Menu>
}

// An input and its label. If what's typed is refused, Stet puts the reason after the label, inside
// the div.
pub view Field(label: Str, ...input) {<div><label>{label} <input .../></label></div>}

pub view SaveOrCancel(on.cancel) {
  <footer>
    <button class="primary">"Save"</button>
    <button type="button" on.click={on.cancel()}>"Cancel"</button>
  </footer>
}
