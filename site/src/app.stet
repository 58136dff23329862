// The page. Each screen is a view with an address. To add one, write it in a file of its own and
// import that file here.
import calls { CallError }
import ./layout { GateFrame, Layout }
import ./account_screen
import ./issue_screen
import ./people_screen
import ./permit/extract_screen
import ./permit/permit_screen
import ./register_screen
import ./reset_screens
import ./sign_in { SignInForm }

// This takes a screen's place if there's no such address, or if a query that the screen awaits is
// refused.
view ErrorPage(error: CallError) at else in Layout {
  // If a session has just ended, the layout is already offering a sign-in.
  if error.kind is :signed_out and not Server.session_ended {
    <GateFrame><SignInForm/></GateFrame>
  } else {
    <div class="empty">
      <h1>{error.message}</h1>
      <a href="/">"Go to the register"</a>
    </div>
  }
}
