// The page. Each screen is a view with an address. To add one, write it in a file of its own and
// import that file here.
import calls { CallError }
import site
import ./layout { Gate, Layout }
import ./account_screen
import ./crops_screen
import ./harvest_screen
import ./home_screen
import ./people_screen
import ./preview_screen
import ./ranking_screen
import ./reset_screens
import ./season_screen
import ./sign_in { SignInForm }
import ./week_screen

// The page's settings, which an ordinary app leaves as they are.
const config = site.Config {}

// This takes a screen's place if there's no such address, or if a query that the screen awaits is
// refused.
view ErrorPage(error: CallError) at else in Layout {
  <Gate>
    // If a session has just ended, the layout is already offering a sign-in.
    if error.kind is :signed_out and not Server.session_ended {
      <SignInForm/>
    } else if error.code == "newcomer" {
      <AtTheGate/>
    } else {
      <div class="card stack">
        <h1>{error.message}</h1>
        <a href="/">"Back to the garden"</a>
      </div>
    }
  </Gate>
}

view AtTheGate() {
  <div class="card stack">
    <h1>"You're at the gate"</h1>
    <p>"A steward hasn't let you in yet."</p>
    <p class="muted">"They can see that you're waiting, and this page will open when they do."</p>
    <button on.click={Server.sign_out("/")}>"Sign out"</button>
  </div>
}
