// What the screens share.
import avatar { Avatar }
import icons { Icon }
import router
import widgets/dialog
import widgets/toasts
import ../../src/account { Me }
import ./sign_in { SignInAgain }

// Goes around everything, and hides it if the session ends.
pub view Layout(children: view()) {
  <title>"Library cards"</title>
  if Server.session_ended { <SignInAgain/> }

  // An invisible screen keeps its typing and its scroll position.
  <div class.signed-out={Server.session_ended}>children()</div>
  <dialog.ConfirmDialog/>
  <toasts.ToastList/>

  // The last title wins, and the screen's may be private.
  if Server.session_ended { <title>"Sign in again"</title> }
}

// The bar at the top, which offers each person the screens that they may use.
pub view Shell(children: view()) in Layout {
  live me = await Server.account.me()
  live is_staff = @me is some(me) and me.role != :member

  // A member sees their card change while they're still standing at the desk.
  task live { await Server.follow_changes() }

  <div class="shell">
    <header>
      <a class="brand" href="/"><Icon name={icons.library_big}/>"Library cards"</a>
      <nav>
        <NavLink section="" href="/"><Icon name={icons.id_card}/>"My card"</NavLink>
        if @is_staff {
          <NavLink section="desk" href="/desk"><Icon name={icons.concierge_bell}/>"Desk"</NavLink>
        }
        <NavLink section="levels" href="/levels"><Icon name={icons.layers}/>"Levels"</NavLink>
        if @is_staff {
          <NavLink section="sources" href="/sources">
            <Icon name={icons.signature}/>"Sources"
          </NavLink>
          <NavLink section="people" href="/people"><Icon name={icons.users}/>"Accounts"</NavLink>
        }
      </nav>
      if @me is some(me) { <AccountLinks me={me}/> }
    </header>
    <main class="flow">children()</main>
  </div>
}

view NavLink(section: Str, children: view(), ...a) {
  live is_current = (router.segments().first() else "") == section

  <a aria-current={if @is_current { "page" }} ...>
    children()
  </a>
}

view AccountLinks(me: Me) {
  <div class="row">
    <a class="button ghost" href="/account" aria-label="Your account">
      <Avatar name={me.name}/>
      <span class="wide-only">{me.name}</span>
    </a>
    <button class="ghost" on.click={Server.sign_out("/")}>"Sign out"</button>
  </div>
}

// An input and its label. If what's typed is refused, Stet puts the reason after the label, inside
// the div.
pub view Field(label: Str, hint: Str = "", ...input) {
  <div>
    <label>
      {label}
      <input aria-label={label} .../>
      if not hint.is_empty() { <small>{hint}</small> }
    </label>
  </div>
}

pub view DialogButtons(accept: Str, on.cancel) {
  <footer>
    <button class="primary">{accept}</button>
    <button type="button" class="ghost" on.click={on.cancel()}>"Cancel"</button>
  </footer>
}
