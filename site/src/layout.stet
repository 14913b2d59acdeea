// What the screens share.
import avatar { Avatar }
import icons { Icon }
import router
import widgets/dialog
import widgets/menus
import widgets/toasts
import ../../share/names { isolated }
import ../../src/account { Me }
import ./sign_in { SignInAgain }

// Goes around every screen, including those for visitors.
pub view Layout(children: view()) {
  <title>"Beat Your Usual Steps"</title>
  if Server.session_ended { <SignInAgain/> }

  // An invisible screen keeps its typing and its scroll position.
  <div class.signed-out={Server.session_ended}>children()</div>
  <dialog.ConfirmDialog/>
  <toasts.ToastList/>

  // The last title wins, and the screen's may be private.
  if Server.session_ended { <title>"Sign in again"</title> }
}

// Goes around the screens that need an account.
pub view Shell(children: view()) in Layout {
  live me = await Server.account.me()

  task live { await Server.follow_changes() }

  <div class="shell">
    <header>
      <a class="brand" href="/"><Icon name={icons.footprints}/>"Beat Your Usual"</a>
      <nav>
        <NavLink path="" icon={icons.sun} label="Today"/>
        <NavLink path="race" icon={icons.flag} label="Race"/>
        if @me.is_coordinator {
          <NavLink path="walkers" icon={icons.clipboard_check} label="Walkers"/>
          <NavLink path="teams" icon={icons.users} label="Teams"/>
          <NavLink path="challenge" icon={icons.calendar_days} label="Challenge"/>
        }
      </nav>
      <AccountMenu me={@me}/>
    </header>
    <main class="flow">children()</main>
  </div>
}

view NavLink(path: Str, icon: icons.Drawing, label: Str) {
  // A hole in an address can't be empty.
  address: Href = if path.is_empty() { "/" } else { "/{path}" }

  <a href={address} aria-current={if (router.segments().first() else "") == path { "page" }}>
    <Icon name={icon}/>
    {label}
  </a>
}

view AccountMenu(me: Me) {
  <div class="row">
    <menus.Menu class="ghost" aria-label="Account menu">
      view label() {
        <Avatar name={me.name}/> <span class="wide-only">{isolated(me.name)}</span>
      }
      <menus.MenuLink href="/account">"Your account"</menus.MenuLink>
      if me.is_coordinator {
        <menus.MenuLink href="/people">"All accounts"</menus.MenuLink>
      }
      <menus.MenuItem on.click={Server.sign_out("/")}>"Sign out"</menus.MenuItem>
    </menus.Menu>
  </div>
}

// Goes around a short form that a visitor can use.
pub view Narrow(children: view()) in Layout { <main class="flow narrow">children()</main> }

// An input and its label. If what's typed is refused, Stet puts the reason after the label, inside
// the div.
pub view Field(label: Str, ...input) {<div><label>{label} <input .../></label></div>}
