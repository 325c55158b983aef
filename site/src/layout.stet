// What the screens share.
import avatar { Avatar }
import drafts
import icons { Icon }
import router
import widgets/dialog
import widgets/menus
import widgets/toasts
import widgets/tooltips
import ../../src/account
import ./password_codes { PasswordCodes }
import ./sign_in { SignInAgain }

// Goes around every screen.
pub view Layout(children: view()) {
  <title>"Keepers of the Tide Pools"</title>
  if Server.session_ended { <SignInAgain/> } else { <PasswordCodes/> }

  // An invisible screen keeps its typing and its scroll position.
  <div class.signed-out={Server.session_ended}>children()</div>
  <dialog.ConfirmDialog/>
  <toasts.ToastList/>
  <tooltips.Tooltips/>

  // The last title wins, and the screen's may be private.
  if Server.session_ended { <title>"Sign in again"</title> }
}

// Goes around the screens that need an account.
pub view Shell(children: view()) in Layout {
  live me = await Server.account.me()
  live section = router.segments().first() else "shores"

  task live { await Server.follow_changes() }

  <div class="shell">
    <header>
      <Brand/>
      <nav>
        <a href="/" aria-current={if @section == "shores" { "page" }}>
          <Icon name={icons.shell}/>"Shores"
        </a>
        <a href="/practice"><Icon name={icons.fish}/>"Practice"</a>
        if @me.is_admin {
          <a href="/people" aria-current={if @section == "people" { "page" }}>
            <Icon name={icons.users}/>"People"
          </a>
        }
      </nav>
      <div class="row">
        <menus.Menu class="ghost" aria-label="Your account">
          view label() {
            <Avatar name={@me.name}/><span class="wide-only own-name">{@me.name}</span>
          }
          <menus.MenuLink href="/account">"Change your password"</menus.MenuLink>
          <menus.MenuItem on.click={Server.sign_out("/")}>"Sign out"</menus.MenuItem>
        </menus.Menu>
      </div>
    </header>
    <drafts.UnsavedDrafts/>
    children()
  </div>
}

pub view Brand() {
  <a class="brand" href="/"><Icon name={icons.waves}/>"Keepers of the Tide Pools"</a>
}

// An input and its label. If what's typed is refused, Stet puts the reason after the label, inside
// the div.
pub view Field(label: Str, ...input) {<div><label>{label} <input .../></label></div>}
