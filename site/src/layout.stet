// What the screens share.
import avatar { Avatar }
import icons { Icon }
import router
import tab
import widgets/dialog
import widgets/menus
import widgets/toasts
import widgets/tooltips
import ../../src/account { Me }
import ../../src/roles { Role }
import ./sign_in { SignInAgain }

// Goes around every screen, including the sign-in form.
pub view Layout(children: view()) {
  <title>"Stage Rigging"</title>
  if Server.session_ended { <SignInAgain/> }

  // An invisible screen keeps its typing and its scroll position.
  <div class.signed-out={Server.session_ended}>children()</div>
  <div class="on-screen"><dialog.ConfirmDialog/></div>
  <toasts.ToastList/>
  <tooltips.Tooltips/>

  // The last title wins, and the screen's may be private.
  if Server.session_ended { <title>"Sign in again"</title> }
}

// Goes around the screens that need an account.
pub view Shell(children: view()) in Layout {
  live me = await Server.account.me()
  live section = router.segments().first() else "shows"

  task live { await Server.follow_changes() }

  // That rests in a hidden tab, which would then come to the front with yesterday's clearance.
  task refresh_while_hidden {
    run while not tab.visible

    loop {
      await sleep(30s)
      Server.refresh()
    }
  }

  <div class="shell">
    <header>
      <a class="brand" href="/"><Icon name={icons.theater}/>"Stage Rigging"</a>
      <nav>
        <a href="/" aria-current={if @section == "shows" { "page" }}>
          <Icon name={icons.drama}/>"Shows"
        </a>
        <a href="/pipes" aria-current={if @section == "pipes" { "page" }}>
          <Icon name={icons.rows_3}/>"Pipes"
        </a>
        if @me.role is :rigger {
          <a href="/people" aria-current={if @section == "people" { "page" }}>
            <Icon name={icons.users}/>"People"
          </a>
        }
      </nav>
      <div class="row"><AccountMenu me={@me}/></div>
    </header>
    <main class="flow">children()</main>
  </div>
}

view AccountMenu(me: Me) {
  <menus.Menu class="ghost account" aria-label="Your account">
    view label() {
      <Avatar name={me.name}/>
      <span class="wide-only">{me.name}<small class="muted">{role_title(me.role)}</small></span>
    }
    <menus.MenuLink href="/account">"Account settings"</menus.MenuLink>
    <menus.MenuItem on.click={Server.sign_out("/")}>"Sign out"</menus.MenuItem>
  </menus.Menu>
}

pub table role_title(role: Role) -> Str {
  :touring  => "Touring company"
  :crew     => "House crew"
  :engineer => "Engineer"
  :rigger   => "Head rigger"
}

// The card for a screen that's outside the app's frame, such as signing in.
pub view Doorway(heading: Str, children: view()) {
  <main class="doorway stack">
    <p class="wordmark"><Icon name={icons.theater}/>"Stage Rigging"</p>
    <p class="muted motto">"Every line checked and signed for, before anything flies."</p>
    <div class="card stack">
      <h1>{heading}</h1>
      children()
    </div>
  </main>
}

// An input and its label. If what's typed is refused, Stet puts the reason after the label, inside
// the div.
pub view Field(label: Str, hint: Str = "", ...input) {
  <div>
    <label>
      {label}
      <input aria-label={label} .../>
      if not hint.is_empty() { <small>{hint}</small> }
    </label>
  </div>
}

// The buttons at the foot of a form that's in a dialog.
pub view FormButtons(accept: Str, on.close, children: view()) {
  <footer>
    <button class="primary">{accept}</button>
    <button type="button" on.click={on.close()}>"Cancel"</button>
    children()
  </footer>
}
