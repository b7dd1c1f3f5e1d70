// What the screens share.
import avatar { Avatar }
import icons { Icon }
import router
import widgets/dialog
import widgets/toasts
import ../../src/account
import ../../src/board
import ./clock
import ./out_of_date { OutOfDateSign }
import ./sign_in { SignInAgain }

// Goes around every screen.
pub view Layout(children: view()) {
  <title>"Time Out of Cold"</title>
  if Server.session_ended { <SignInAgain/> }

  // An invisible screen keeps its typing and its scroll position.
  <div class.signed-out={Server.session_ended}>children()</div>

  // The last title wins, and the screen's may be private.
  if Server.session_ended { <title>"Sign in again"</title> }
}

// Goes around the screens that a visitor can see.
pub view VisitorLayout(children: view()) in Layout { <Doorway>children()</Doorway> }

pub view Doorway(children: view()) {
  <main class="flow narrow doorway">
    <hgroup>
      <p class="wordmark"><Icon name={icons.snowflake}/>"Time Out of Cold"</p>
      <p>"How much warm time each lot has used, and who says so."</p>
    </hgroup>
    children()
  </main>
}

// Goes around the screens that need an account.
pub view Shell(children: view()) in Layout {
  live me = await Server.account.me()
  live minute = await Server.board.minute()

  task live { await Server.follow_changes() }
  task keep_time { await clock.tick() }
  task check_time { await clock.follow_server() }

  <OutOfDateSign minute={@minute}/>
  <div class="shell">
    <header>
      <a class="brand" href="/"><Icon name={icons.snowflake}/>"Time Out of Cold"</a>
      <nav>
        <NavLink section="" href="/"><Icon name={icons.gauge}/>{board_title(@me)}</NavLink>
        <NavLink section="lots" href="/lots"><Icon name={icons.list}/>"All lots"</NavLink>
        <NavLink section="incidents" href="/incidents">
          <Icon name={icons.thermometer_sun}/>"Incidents"
        </NavLink>
        if @me.duties.has(:see_everything) {
          <NavLink section="goods" href="/goods"><Icon name={icons.package}/>"Goods"</NavLink>
        }
        if @me.duties.has(:manage_people) {
          <NavLink section="people" href="/people"><Icon name={icons.users}/>"People"</NavLink>
        }
      </nav>
      <div class="row">
        <a class="me" href="/account" aria-label="Your account">
          <Avatar name={@me.name}/>
          <span class="wide-only">{@me.name}<small>{@me.role.title()}</small></span>
        </a>
        <button class="ghost" on.click={Server.sign_out("/")}>"Sign out"</button>
      </div>
    </header>
    <main class="flow">children()</main>
  </div>
  <dialog.ConfirmDialog/>
  <toasts.ToastList/>
}

pub fn board_title(me: account.Me) -> Text {
  if me.duties.has(:see_everything) { "Control room" } else { "Your lots" }
}

view NavLink(section: Str, children: view(), ...a) {
  <a aria-current={if (router.segments().first() else "") == section { "page" }} ...>
    children()
  </a>
}

// An input and its label. If what's typed is refused, Stet puts the reason after the label, inside
// the div.
pub view Field(label: Str, ...input) {<div><label>{label} <input .../></label></div>}

// The foot of a form in a dialog.
pub view FormButtons(
  label: Str,
  is_destructive: Bool = false,
  is_disabled: Bool = false,
  on.cancel,
) {
  <footer>
    <button type="button" on.click={on.cancel()}>"Cancel"</button>
    <button class={if is_destructive { "danger" } else { "primary" }} disabled={is_disabled}>
      {label}
    </button>
  </footer>
}

pub view ReasonField() {
  <div><label>"Reason" <textarea name="reason" required></textarea></label></div>
}
