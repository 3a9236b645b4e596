// What the screens share.
import avatar { Avatar }
import icons { Icon }
import router
import widgets/dialog
import widgets/toasts
import widgets/tooltips
import ../../src/account
import ../../src/people
import ./sign_in { SignInAgain }

// Goes around every screen.
pub view Layout(children: view()) {
  // Shows what other people have done meanwhile.
  task live { await Server.follow_changes() }

  <title>"Garden Harvest Picks"</title>
  if Server.session_ended { <SignInAgain/> }

  // An invisible screen keeps its typing and its scroll position.
  <div class.signed-out={Server.session_ended}>children()</div>
  <dialog.ConfirmDialog/>
  <toasts.ToastList/>
  <tooltips.Tooltips/>

  // The last title wins, and the screen's may be private.
  if Server.session_ended { <title>"Sign in again"</title> }
}

// Goes around the screens that need an account.
pub view Shell(children: view()) in Layout {
  live me = await Server.account.me()

  <div class="shell">
    <header>
      <a class="brand" href="/"><Icon name={icons.sprout}/>"Harvest Picks"</a>
      <nav>
        <NavLink to="/"><Icon name={icons.shopping_basket}/>"Week"</NavLink>
        <NavLink to="/ranking"><Icon name={icons.list_ordered}/>"Ranking"</NavLink>
        <NavLink to="/season"><Icon name={icons.calendar_days}/>"Season"</NavLink>
        if @me.is_steward {
          <NavLink to="/harvest"><Icon name={icons.wheat}/>"Harvest"</NavLink>
          <NavLink to="/crops"><Icon name={icons.carrot}/>"Crops"</NavLink>
          <NavLink to="/people"><Icon name={icons.users}/>"People"<WaitingCount/></NavLink>
        }
      </nav>
      <div class="row">
        <a href="/account" aria-label="Your account"><Avatar name={@me.name}/></a>
        <button class="ghost small" on.click={Server.sign_out("/")}>"Sign out"</button>
      </div>
    </header>
    <main class="flow">children()</main>
  </div>
}

view NavLink(to: Href, children: view()) {
  live is_current = "{to}" == "/{router.segments().first() else ""}"

  <a href={to} aria-current={if @is_current { "page" }}>
    children()
  </a>
}

view WaitingCount() {
  live everyone = Server.people.list()
  live count = @everyone?.count(person => person.is_waiting) else 0

  if @count > 0 {
    <span class="waiting-count">{@count}<span class="sr-only">" waiting"</span></span>
  }
}

// Goes around what's shown outside the garden, such as the sign-in form.
pub view Gate(children: view()) {
  <main class="gate">
    <hgroup>
      <p class="produce-row" aria-hidden="true">"🥕🍅🥬🍓🌻"</p>
      <p class="garden-name">"Garden Harvest Picks"</p>
      <p class="muted">"We take turns, and whoever has missed the most favorites goes first."</p>
    </hgroup>
    children()
  </main>
}

// An input and its label. If what's typed is refused, Stet puts the reason after the label, inside
// the div.
pub view Field(label: Str, ...input) {<div><label>{label} <input .../></label></div>}
