// What the screens share.
import avatar { Avatar }
import icons { Icon }
import router
import ../../src/account
import ./sign_in { SignInAgain }

// Goes around every screen.
pub view Layout(children: view()) {
  <title>"Catches and Empty Hours"</title>
  if Server.session_ended { <SignInAgain/> }

  // An invisible screen keeps its typing and its scroll position.
  <div class.signed-out={Server.session_ended}>children()</div>

  // The last title wins, and the screen's may be private.
  if Server.session_ended { <title>"Sign in again"</title> }
}

// Goes around the screens that a visitor may use.
pub view VisitorLayout(children: view()) in Layout { <main class="flow narrow">children()</main> }

// Goes around the screens that need an account.
pub view ClubLayout(children: view()) in Layout {
  live name = await Server.account.my_name()
  live is_secretary = await Server.account.is_secretary()

  // Shows what the rest of the club has done meanwhile.
  task live { await Server.follow_changes() }

  <div class="shell">
    <header>
      <a class="brand" href="/"><Icon name={icons.fish}/>"Catches and Empty Hours"</a>
      <nav>
        <a href="/" aria-current={current_if("ponds")}><Icon name={icons.waves}/>"Ponds"</a>
        if @is_secretary {
          <a href="/lists" aria-current={current_if("lists")}>
            <Icon name={icons.list}/>"Club lists"
          </a>
          <a href="/people" aria-current={current_if("people")}>
            <Icon name={icons.users}/>"People"
          </a>
        }
      </nav>
      <div class="row">
        <a href="/account" aria-label="Your account"><Avatar name={@name}/></a>
        <button class="ghost small" on.click={Server.sign_out("/")}>"Sign out"</button>
      </div>
    </header>
    children()
  </div>
}

fn current_if(section: Str) -> Literal? {
  if (router.segments().first() else "ponds") == section { "page" } else { none }
}

// An input and its label. If what's typed is refused, Stet puts the reason after the label, inside
// the div.
pub view Field(label: Str, ...input) {<div><label>{label} <input .../></label></div>}
