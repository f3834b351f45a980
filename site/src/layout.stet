// What the screens share.
import avatar { Avatar }
import icons { Icon }
import router
import widgets/dialog
import widgets/toasts
import widgets/tooltips
import ../../src/account
import ../../src/phone_calls
import ./sign_in { SignInAgain }
import ./unsaved_taps { UnsavedTaps }

// Goes around every screen.
pub view Layout(children: view()) {
  <title>"Call Me If"</title>
  if Server.session_ended { <SignInAgain/> }

  // An invisible screen keeps its typing and its scroll position.
  <div class.signed-out={Server.session_ended}>children()</div>

  // The last title wins, and the screen's may be private.
  if Server.session_ended { <title>"Sign in again"</title> }
}

// Goes around the screens that need no account.
pub view Doorstep(children: view()) in Layout { <main class="flow narrow">children()</main> }

// Goes around the screens that need an account.
pub view Shell(children: view()) in Layout {
  live name = await Server.account.my_name()
  live is_staff = await Server.account.is_staff()

  task live { await Server.follow_changes() }

  // Nothing is saved at midnight, but it changes what the screens should show.
  task follow_the_clock {
    loop {
      await sleep(1m)
      Server.refresh()
    }
  }

  <div class="shell">
    <header>
      <a class="brand" href="/"><Icon name={icons.paw_print}/>"Call Me If"</a>
      <nav>
        if @is_staff { <StaffLinks/> }
        <a href="/pets" aria-current={current("pets")}><Icon name={icons.heart}/>"My pets"</a>
      </nav>
      <div class="row">
        <a class="button ghost" href="/account" aria-label="Your account">
          <Avatar name={@name}/><span class="wide-only">{@name}</span>
        </a>
        <button class="ghost" on.click={Server.sign_out("/")}>"Sign out"</button>
      </div>
    </header>
    <main class="flow">
      children()
      <UnsavedTaps/>
    </main>
  </div>
  <dialog.ConfirmDialog/>
  <toasts.ToastList/>
  <tooltips.Tooltips/>
}

view StaffLinks() {
  live due = Server.phone_calls.due()

  <a href="/calls" aria-current={current("calls")}>
    <Icon name={icons.phone}/>
    <span>
      "Calls"
      if @due is some(waiting) and not waiting.is_empty() {
        <span class="due-count">"{waiting.size}"</span>
      }
    </span>
  </a>
  <a href="/round" aria-current={current("round")}>
    <Icon name={icons.clipboard_check}/>"Daily round"
  </a>
  <a href="/desk" aria-current={current("desk")}><Icon name={icons.door_open}/>"Front desk"</a>
}

fn current(section: Str) -> Text? {
  if router.segments() == [section] { "page" } else { none }
}

// An input and its label. If what's typed is refused, Stet puts the reason after the label, inside
// the div.
pub view Field(label: Str, ...input) {<div><label>{label} <input .../></label></div>}
