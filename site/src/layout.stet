// The frames that go around the screens.
import avatar { Avatar }
import icons { Icon }
import router
import widgets/dialog
import widgets/toasts
import widgets/tooltips
import ../../share/town
import ../../src/account
import ./sign_in { SignInAgain }

// Goes around every screen.
pub view Layout(children: view()) {
  <title>"Permit Drawing Register"</title>
  if Server.session_ended { <SignInAgain/> }

  // An invisible screen keeps its typing and its scroll position.
  <div class.signed-out={Server.session_ended}>children()</div>
  <dialog.ConfirmDialog/>
  <toasts.ToastList/>
  <tooltips.Tooltips/>

  // The last title wins, and the screen's may be private.
  if Server.session_ended { <title>"Sign in again"</title> }
}

// Goes around the screens that need no account.
pub view Gate(children: view()) in Layout { <GateFrame>children()</GateFrame> }

pub view GateFrame(children: view()) {
  <main class="gate">
    <div class="gate-title">
      <Icon name={icons.landmark}/>
      <p class="eyebrow">"{town.name} · Building Department"</p>
      <p class="gate-name">"Permit Drawing Register"</p>
      <p>
        "Approved drawings and inspections: who changed what, and what was in force on any day."
      </p>
    </div>
    <div class="gate-form">children()</div>
  </main>
}

// Goes around the screens that need an account.
pub view Shell(children: view()) in Layout {
  live me = await Server.account.me()
  live path = router.segments().first()

  task live { await Server.follow_changes() }

  <div class="shell">
    <header>
      <a class="brand" href="/">
        <Icon name={icons.landmark}/>
        <span>"Permit Drawing Register" <small>{town.name}</small></span>
      </a>
      <nav>
        <a href="/" aria-current={if @path is none | some("permits" | "issue") { "page" }}>
          <Icon name={icons.book_open}/>
          "Register"
        </a>
        if not @me.managed_roles.is_empty() {
          <a href="/people" aria-current={if @path == "people" { "page" }}>
            <Icon name={icons.users}/>
            "People"
          </a>
        }
      </nav>
      <div class="row">
        <a class="me" href="/account" aria-label="Your account">
          <Avatar name={@me.name}/>
          <span class="wide-only">{@me.name} <small class="role">{@me.role.name}</small></span>
        </a>
        <button class="ghost small" on.click={Server.sign_out("/")}>"Sign out"</button>
      </div>
    </header>
    <main class="flow">children()</main>
  </div>
}

// An input and its label. If what's typed is refused, Stet puts the reason after the label, inside
// the div.
pub view Field(label: Str, ...input) {<div><label>{label} <input .../></label></div>}
