// What the screens share.
import avatar { Avatar }
import icons { Icon }
import router
import widgets/dialog
import widgets/menus
import widgets/toasts
import ../../src/account
import ./sign_in { SignInAgain }

// Goes around every screen.
pub view Layout(children: view()) {
  <title>"Ask Once"</title>
  if Server.session_ended { <SignInAgain/> }

  // An invisible screen keeps its typing and its scroll position.
  <div class.signed-out={Server.session_ended}>children()</div>
  <dialog.ConfirmDialog/>
  <toasts.ToastList/>

  // The last title wins, and the screen's may be private.
  if Server.session_ended { <title>"Sign in again"</title> }
}

// Goes around the screens that a visitor can open.
pub view VisitorLayout(children: view()) in Layout {
  <main class="flow narrow"><Brand/>children()</main>
}

// Goes around a user's screens that aren't about any one circle.
pub view UserLayout(children: view()) in Layout {
  live name = await Server.account.my_name()

  <div class="shell">
    <header><Brand/><AccountMenu name={@name}/></header>
    <main class="flow narrow">children()</main>
  </div>
}

pub view Brand() {
  <a class="brand" href="/"><span class="ribbon"><Icon name={icons.ribbon}/></span>"Ask Once"</a>
}

pub view NavLink(to: Href, icon: icons.Drawing, label: Str) {
  live is_current = "/{router.segments().join("/")}" == "{to}"

  <a href={to} aria-current={if @is_current { "page" }}>
    <Icon name={icon}/>{label}
  </a>
}

pub view AccountMenu(name: Str) {
  <div class="row end">
    <menus.Menu class="ghost" aria-label="Your account">
      view label() {
        <Avatar name={name}/><span class="wide-only">{name}</span>
      }
      <menus.MenuLink href="/circles">"Your circles"</menus.MenuLink>
      <menus.MenuLink href="/account">"Account settings"</menus.MenuLink>
      <menus.MenuItem on.click={Server.sign_out("/")}>"Sign out"</menus.MenuItem>
    </menus.Menu>
  </div>
}

// An input and its label. If what's typed is refused, Stet puts the reason after the label, inside
// the div.
pub view Field(label: Str, ...input) {<div><label>{label} <input .../></label></div>}
