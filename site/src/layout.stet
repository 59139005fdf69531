// What the screens share.
import avatar { Avatar }
import icons { Icon }
import router
import widgets/dialog
import widgets/toasts
import widgets/tooltips
import ../../src/account
import ./keeping_up { KeepUp }
import ./sign_in { SignInAgain }

// Goes around every screen.
pub view Layout(children: view()) {
  <title>"Catches and Empty Hours"</title>
  if Server.session_ended { <SignInAgain/> }

  // An invisible screen keeps its typing and its scroll position.
  <div class.signed-out={Server.session_ended}>children()</div>

  // The last title wins, and the screen's may be private.
  if Server.session_ended { <title>"Sign in again"</title> }
}

// Goes around the screens that a visitor may use.
pub view VisitorLayout(children: view()) in Layout { <main class="flow narrow">children()</main> }

// Goes around the screens that need an account.
pub view ClubLayout(children: view()) in Layout {
  live name = await Server.account.my_name()
  live is_secretary = await Server.account.is_secretary()

  <KeepUp/>
  <div class="shell">
    <header>
      <a class="brand" href="/" aria-label="Catches and Empty Hours">
        <Icon name={icons.fish}/><span>"Catches and Empty Hours"</span>
      </a>
      <nav>
        <NavLink href="/" section="ponds" icon={icons.waves} label="Ponds"/>
        <NavLink href="/report" section="report" icon={icons.circle_plus} label="Report"/>
        <NavLink href="/logbook" section="logbook" icon={icons.notebook_text} label="Logbook"/>
        if @is_secretary {
          <NavLink href="/lists" section="lists" icon={icons.list} label="Club lists"/>
          <NavLink href="/people" section="people" icon={icons.users} label="People"/>
        }
      </nav>
      <div class="row">
        <a href="/account" aria-label="Your account"><Avatar name={@name}/></a>
        <button class="ghost small" on.click={Server.sign_out("/")}>"Sign out"</button>
      </div>
    </header>
    children()
    <dialog.ConfirmDialog/>
    <toasts.ToastList/>
    <tooltips.Tooltips/>
  </div>
}

fn current_section() -> Text { router.segments().first() else "ponds" }

// `section` is the first segment of the addresses that the link stands for.
view NavLink(section: Str, icon: icons.Drawing, label: Str, ...a) {
  live is_current = current_section() == section

  <a aria-current={if @is_current { "page" }} ...>
    <Icon name={icon}/>{label}
  </a>
}

// An input and its label. If what's typed is refused, Stet puts the reason after the label, inside
// the div.
pub view Field(label: Str, ...input) {<div><label>{label} <input .../></label></div>}
