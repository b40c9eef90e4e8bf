// What the screens share.
import avatar { Avatar }
import icons { Icon }
import router
import widgets/dialog
import widgets/menus
import widgets/toasts
import widgets/tooltips
import ../../src/account
import ./sign_in { SignInAgain }

// Goes around every screen, including those for visitors.
pub view Layout(children: view()) {
  <title>"Fair Review Turns"</title>
  if Server.session_ended { <SignInAgain/> }

  // An invisible screen keeps its typing and its scroll position.
  <div class.signed-out={Server.session_ended}>children()</div>

  // The last title wins, and the screen's may be private.
  if Server.session_ended { <title>"Sign in again"</title> }
}

// Goes around the screens that a visitor can see.
pub view PorchLayout(children: view()) in Layout { <Porch>children()</Porch> }

pub view Porch(children: view()) {
  <main class="flow narrow porch">
    <hgroup>
      <p class="wordmark"><Icon name={icons.scale}/>"Fair Review Turns"</p>
      <p>"Code reviews, dealt out by size. No backlog when you're back."</p>
    </hgroup>
    children()
  </main>
}

// Goes around the screens that need an account.
pub view Shell(children: view()) in Layout {
  live me = await Server.account.me()

  task live { await Server.follow_changes() }

  <div class="shell side">
    <header>
      <a class="brand" href="/"><Icon name={icons.scale}/>"Fair Review Turns"</a>
      <nav>
        <NavLink section="" href="/"><Icon name={icons.inbox}/>"My desk"</NavLink>
        <NavLink section="changes" href="/changes">
          <Icon name={icons.git_pull_request}/>"Changes"
        </NavLink>
        <NavLink section="absences" href="/absences">
          <Icon name={icons.calendar_days}/>"Absences"
        </NavLink>
        if @me.is_lead {
          <NavLink section="fairness" href="/fairness">
            <Icon name={icons.chart_bar}/>"Fairness"
          </NavLink>
          <NavLink section="people" href="/people"><Icon name={icons.users}/>"People"</NavLink>
        }
      </nav>
      <AccountMenu name={@me.name}/>
    </header>
    <main class="flow">children()</main>
  </div>
  <dialog.ConfirmDialog/>
  <toasts.ToastList/>
  <tooltips.Tooltips/>
}

view NavLink(section: Str, children: view(), ...a) {
  <a aria-current={if (router.segments().first() else "") == section { "page" }} ...>
    children()
  </a>
}

view AccountMenu(name: Str) {
  <div class="row">
    <menus.Menu class="ghost account-menu" aria-label="Account menu">
      view label() {
        <Avatar name={name}/><span class="wide-only">{name}</span>
      }
      <menus.MenuLink href="/account">"Your account"</menus.MenuLink>
      <menus.MenuItem on.click={Server.sign_out("/")}>"Sign out"</menus.MenuItem>
    </menus.Menu>
  </div>
}

// An input and its label. If what's typed is refused, Stet puts the reason after the label, inside
// the div.
pub view Field(label: Str, ...input) {<div><label>{label} <input .../></label></div>}

pub view DialogButtons(label: Str, on.cancel) {
  <footer>
    <button type="button" on.click={on.cancel()}>"Cancel"</button>
    <button class="primary">{label}</button>
  </footer>
}
