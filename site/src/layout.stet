// What the screens share.
import icons { Icon }
import router
import widgets/dialog
import widgets/toasts
import ../../src/account
import ./sign_in { SignInAgain }

// Goes around every screen, including the sign-in form.
pub view Layout(children: view()) {
  <title>"A Bed Across the Firebreak"</title>
  if Server.session_ended { <SignInAgain/> }

  // An invisible screen keeps its typing and its scroll position.
  <div class.signed-out={Server.session_ended}>children()</div>
  <dialog.ConfirmDialog/>
  <toasts.ToastList/>

  // The last title wins, and the screen's may be private.
  if Server.session_ended { <title>"Sign in again"</title> }
}

// Goes around the screens that need no account.
pub view Plain(children: view()) in Layout { <main class="flow narrow">children()</main> }

// Goes around the screens that need one.
pub view Shell(children: view()) in Layout {
  live me = await Server.account.me()

  // Shows what other people have done meanwhile.
  task live { await Server.follow_changes() }

  <div class="shell">
    <header>
      <a class="brand" href="/"><Icon name={icons.bed}/>"Across the Firebreak"</a>
      <nav>
        if @me.household_id is none {
          <a href="/register" aria-current={current("register")}>
            <Icon name={icons.house}/>"My home"
          </a>
        } else {
          <a href="/" aria-current={current("")}><Icon name={icons.house}/>"My home"</a>
        }
        <a href="/map" aria-current={current("map")}><Icon name={icons.map}/>"Map"</a>
      </nav>
      <a class="button ghost" href="/account"><Icon name={icons.circle_user}/>"Account"</a>
    </header>
    <main class="flow">children()</main>
  </div>
}

// The `aria-current` for a link to the addresses that begin with this segment.
fn current(segment: Str) -> Literal? {
  if (router.segments().first() else "") == segment { "page" } else { none }
}

// An input and its label. If what's typed is refused, Stet puts the reason after the label, inside
// the div.
pub view Field(label: Str, hint: Str = "", ...input) {
  <div>
    <label>{label} <input .../></label>
    if not hint.is_empty() { <small class="muted">{hint}</small> }
  </div>
}
