// What the screens share.
import avatar { Avatar }
import drafts
import icons { Icon }
import router
import widgets/dialog
import widgets/menus
import widgets/toasts
import widgets/tooltips
import ../../src/account { Me }
import ./sign_in { SignInAgain }

// Goes around every screen.
pub view Layout(children: view()) {
  <title>"Fault desk"</title>
  if Server.session_ended { <SignInAgain/> }

  // An invisible screen keeps its typing and its scroll position.
  <div class.signed-out={Server.session_ended}>children()</div>

  // The last title wins, and the screen's may be private.
  if Server.session_ended { <title>"Sign in again"</title> }
}

// Goes around the screens that need an account.
pub view Shell(children: view()) in Layout {
  live me = await Server.account.me()

  // Shows what the rest of the crew has done meanwhile.
  task live { await Server.follow_changes() }

  // Dusk and dawn change what's shown too, though nobody saves anything.
  task follow_clock {
    loop {
      await sleep(1m)
      Server.refresh()
    }
  }

  <div class="shell">
    <header>
      <a class="brand" href="/"><Icon name={icons.telescope}/>"Fault desk"</a>
      <nav>
        <NavLink section=""><Icon name={icons.moon_star}/>"Tonight"</NavLink>
        <NavLink section="faults"><Icon name={icons.wrench}/>"Faults"</NavLink>
        <NavLink section="nights"><Icon name={icons.notebook_pen}/>"Night log"</NavLink>
        <NavLink section="conditions">
          <Icon name={icons.thermometer_snowflake}/>"Conditions"
        </NavLink>
        if @me.may.has(:manage) {
          <NavLink section="people"><Icon name={icons.users}/>"People"</NavLink>
        }
      </nav>
      <div class="row"><AccountMenu me={@me}/></div>
    </header>
    children()
    <drafts.UnsavedDrafts/>
  </div>
  <dialog.ConfirmDialog/>
  <toasts.ToastList/>
  <tooltips.Tooltips/>
}

view NavLink(section: Str, children: view()) {
  is_current = (router.segments().first() else "") == section
  address: Href = if section.is_empty() { "/" } else { "/{section}" }  // A hole can't be empty.

  <a href={address} aria-current={if is_current { "page" }}>
    children()
  </a>
}

view AccountMenu(me: Me) {
  <menus.Menu aria-label="Your account" class="ghost account">
    view label() {
      <Avatar name={me.name}/>
      <span class="wide-only">{me.name}<small>{me.role.label}</small></span>
    }
    <menus.MenuLink href="/account">"Change your password"</menus.MenuLink>
    <menus.MenuItem on.click={Server.sign_out("/")}>"Sign out"</menus.MenuItem>
  </menus.Menu>
}

// An input and its label. If what's typed is refused, Stet puts the reason after the label, inside
// the div.
pub view Field(label: Str, ...input) {<div><label>{label} <input .../></label></div>}
