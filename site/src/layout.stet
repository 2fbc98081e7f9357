// What the screens share.
import avatar { Avatar }
import icons { Icon }
import router
import widgets/dialog
import widgets/menus
import widgets/toasts
import ../../src/account
import ./sign_in { SignInAgain }

// Goes around every screen, including the sign-in form.
pub view Layout(children: view()) {
  <title>"Briefed Face to Face"</title>
  if Server.session_ended { <SignInAgain/> }

  // An invisible screen keeps its typing and its scroll position.
  <div class.signed-out={Server.session_ended}>children()</div>
  <dialog.ConfirmDialog/>
  <toasts.ToastList/>

  // The last title wins, and the screen's may be private.
  if Server.session_ended { <title>"Sign in again"</title> }
}

// Goes around the screens that need an account.
pub view Shell(children: view()) in Layout {
  live me = await Server.account.me()
  live section = router.segments().first() else ""

  // Shows what everyone else has done meanwhile.
  task live { await Server.follow_changes() }

  <div class="shell">
    <header>
      <a class="brand" href="/"><Icon name={icons.hard_hat}/>"Briefed Face to Face"</a>
      <nav>
        <NavLink
          href="/"
          icon={icons.megaphone}
          is_current={@section is "" | "briefings" | "write"}
        >
          "Briefings"
        </NavLink>
        if @me.is_manager {
          <NavLink href="/crews" icon={icons.users} is_current={@section == "crews"}>
            "Crews"
          </NavLink>
          <NavLink href="/people" icon={icons.contact} is_current={@section == "people"}>
            "People"
          </NavLink>
        } else if @me.crew_led is some(crew_id) {
          <NavLink href="/crews/{crew_id}" icon={icons.users} is_current={@section == "crews"}>
            "My crew"
          </NavLink>
        }
        <NavLink href="/closed" icon={icons.archive} is_current={@section == "closed"}>
          "Closed"
        </NavLink>
      </nav>
      <AccountMenu name={@me.name}/>
    </header>
    <main class="flow">children()</main>
  </div>
}

view NavLink(icon: icons.Drawing, is_current: Bool, children: view(), ...a) {
  <a aria-current={if is_current { "page" }} ...>
    <Icon name={icon}/>children()
  </a>
}

view AccountMenu(name: Str) {
  <menus.Menu class="ghost end" aria-label="Account: {name}">
    view label() {
      <Avatar name={name}/>
      <span class="wide-only">{name}</span>
    }
    <menus.MenuLink href="/account">"Change password"</menus.MenuLink>
    <menus.MenuItem on.click={Server.sign_out("/")}>"Sign out"</menus.MenuItem>
  </menus.Menu>
}

// Goes around the screens that a visitor can see.
pub view Entrance(children: view()) in Layout {
  <main class="flow narrow entrance">children()</main>
}

// An input and its label. If what's typed is refused, Stet puts the reason after the label, inside
// the div.
pub view Field(label: Str, ...input) {<div><label>{label} <input .../></label></div>}

pub view DialogButtons(accept: Str, on.cancel) {
  <footer>
    <button class="primary">{accept}</button>
    <button type="button" on.click={on.cancel()}>"Cancel"</button>
  </footer>
}
