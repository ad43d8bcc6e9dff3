// What the screens share.
import avatar { Avatar }
import icons { Icon }
import router
import widgets/dialog
import widgets/menus
import widgets/toasts
import widgets/tooltips
import ../../src/account { Profile }
import ./sign_in { SignInAgain, SignInButton }

// Goes around every screen.
pub view Layout(children: view()) {
  <title>"Seats Together"</title>
  if Server.session_ended { <SignInAgain/> }

  // An invisible screen keeps its typing and its scroll position.
  <div class.signed-out={Server.session_ended}>
    children()
    <dialog.ConfirmDialog/>
    <toasts.ToastList/>
    <tooltips.Tooltips/>
  </div>

  // The last title wins, and the screen's may be private.
  if Server.session_ended { <title>"Sign in again"</title> }
}

// The bar at the top, and the screen below it.
pub view Shell(children: view()) in Layout {
  live profile = await Server.account.my_profile()

  // A line moves when other people act, so every screen follows their changes.
  task live { await Server.follow_changes() }

  <div class="shell">
    <header>
      <Brand/>
      <nav aria-label="Main">
        <NavLink section="" href="/"><Icon name={icons.calendar_days}/>"Workshops"</NavLink>
        if @profile is not none {
          <NavLink section="my-seats" href="/my-seats">
            <Icon name={icons.ticket}/>"My seats"
          </NavLink>
        }
        if @profile?.is_organizer == true {
          <NavLink section="desk" href="/desk"><Icon name={icons.clipboard_list}/>"Desk"</NavLink>
          <NavLink section="people" href="/people"><Icon name={icons.users}/>"People"</NavLink>
        }
        <NavLink section="how-it-works" href="/how-it-works">
          <Icon name={icons.info}/>"How it works"
        </NavLink>
      </nav>
      <div class="row">
        if @profile is some(profile) {
          <AccountMenu profile={profile}/>
        } else {
          <SignInButton>"Sign in or join"</SignInButton>
        }
      </div>
    </header>
    <main class="flow">children()</main>
  </div>
}

// A narrow page with no navigation, for choosing a password.
pub view Doorway(children: view()) in Layout {
  <main class="flow doorway"><Brand/>children()</main>
}

view Brand() {
  <a class="brand" href="/"><Icon name={icons.armchair}/>"Seats Together"</a>
}

view NavLink(section: Str, children: view(), ...a) {
  live is_current = (router.segments().first() else "") == section

  <a aria-current={if @is_current { "page" }} ...>
    children()
  </a>
}

view AccountMenu(profile: Profile) {
  <menus.Menu class="ghost" aria-label="Account">
    view label() {
      <Avatar name={profile.name}/><span class="account-name">{profile.name}</span>
    }
    <menus.MenuLink href="/account">"Your account"</menus.MenuLink>
    <menus.MenuItem on.click={Server.sign_out("/")}>"Sign out"</menus.MenuItem>
  </menus.Menu>
}

// An input and its label. If what's typed is refused, Stet puts the reason after the label, inside
// the div.
pub view Field(label: Str, ...input) {<div><label>{label} <input .../></label></div>}
