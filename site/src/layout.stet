// What the screens share.
import icons { Icon }
import router
import widgets/dialog
import widgets/toasts
import ../../src/account
import ./sign_in { SignInAgain }

// Goes around every screen, including the sign-in form.
pub view Layout(children: view()) {
  <title>"A Bed Across the Firebreak"</title>
  if Server.session_ended { <SignInAgain/> }

  // An invisible screen keeps its typing and its scroll position.
  <div class.signed-out={Server.session_ended}>children()</div>
  <dialog.ConfirmDialog/>
  <toasts.ToastList/>

  // The last title wins, and the screen's may be private.
  if Server.session_ended { <title>"Sign in again"</title> }
}

// Goes around the screens that need no account.
pub view Plain(children: view()) in Layout { <main class="flow narrow">children()</main> }

// Goes around the screens that need one.
pub view Shell(children: view()) in Layout {
  live me = await Server.account.me()

  // Shows what other people have done meanwhile.
  task live { await Server.follow_changes() }

  <div class="shell">
    <header>
      <a class="brand" href="/" aria-label="Across the Firebreak">
        <Icon name={icons.bed}/><span>"Across the Firebreak"</span>
      </a>
      <nav>
        if @me.is_warden {
          <NavLink section="overview" icon={icons.gauge}>"Overview"</NavLink>
          <NavLink section="households" icon={icons.users}>"Households"</NavLink>
          <NavLink section="arrangements" icon={icons.handshake}>"Arrangements"</NavLink>
        }
        <NavLink
          section={if @me.household_id is none { "register" } else { "" }}
          icon={icons.house}
        >
          "My home"
        </NavLink>
        <NavLink section="map" icon={icons.map}>"Map"</NavLink>
      </nav>
      <a class="button ghost no-print" href="/account"><Icon name={icons.circle_user}/>"Account"</a>
    </header>
    <main class="flow">children()</main>
  </div>
}

// `section` is the first segment of an address.
view NavLink(section: Str, icon: icons.Drawing, children: view()) {
  live is_current = (router.segments().first() else "") == section

  <a href="/{section}" aria-current={if @is_current { "page" }}>
    <Icon name={icon}/>children()
  </a>
}

// An input and its label. If what's typed is refused, Stet puts the reason after the label, inside
// the div.
pub view Field(label: Str, hint: Str = "", ...input) {
  <div>
    <label>{label} <input .../></label>
    if not hint.is_empty() { <small class="muted">{hint}</small> }
  </div>
}
