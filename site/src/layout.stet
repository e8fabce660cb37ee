// The frames that go around the screens.
import avatar { Avatar }
import icons { Icon }
import router
import widgets/dialog
import widgets/toasts
import widgets/tooltips
import ../../src/account
import ./kernel { Kernel }
import ./sign_in { SignInAgain }

// Goes around every screen, including the sign-in form.
pub view Layout(children: view()) {
  <title>"Whole Kernels First"</title>
  if Server.session_ended { <SignInAgain/> }

  // An invisible screen keeps its typing and its scroll position.
  <div class.signed-out={Server.session_ended}>children()</div>
  <dialog.ConfirmDialog/>
  <toasts.ToastList/>
  <tooltips.Tooltips/>

  // The last title wins, and the screen's may be private.
  if Server.session_ended { <title>"Sign in again"</title> }
}

// Goes around the screens that need an account.
pub view Shell(children: view()) in Layout {
  live me = await Server.account.me()

  task live { await Server.follow_changes() }

  <div class="shell">
    <header>
      <a class="brand" href="/" aria-label="Whole Kernels First">
        <Kernel/>
        <span class="app-name">"Whole Kernels First"</span>
      </a>
      <nav>
        if @me.role is :learner {
          <a href="/today" aria-current={current("today")}><Icon name={icons.sun}/>"Today"</a>
        }
        if @me.allowed.has(:see_everyone) {
          <a href="/learners" aria-current={current("learners")}>
            <Icon name={icons.chart_column}/>"Learners"
          </a>
        }
        if @me.allowed.has(:weigh) {
          <a href="/weigh" aria-current={current("weigh")}><Icon name={icons.scale}/>"Weigh"</a>
        }
        <a href="/ladder" aria-current={current("ladder")}>
          <Icon name={icons.list_ordered}/>"Ladder"
        </a>
        if @me.allowed.has(:run_workshop) {
          <a href="/people" aria-current={current("people")}><Icon name={icons.users}/>"People"</a>
        }
      </nav>
      <div class="row">
        <a class="button ghost" href="/account" aria-label="Your account">
          <Avatar name={@me.name}/>
          <span class="user-name wide-only">{@me.name}</span>
        </a>
        <button
          class="ghost icon"
          aria-label="Sign out"
          data-tip="Sign out"
          on.click={Server.sign_out("/")}
        >
          <Icon name={icons.log_out}/>
        </button>
      </div>
    </header>
    children()
  </div>
}

fn current(section: Str) -> Literal? {
  if router.segments().first() == section { "page" } else { none }
}

// An input and its label. If what's typed is refused, Stet puts the reason after the label, inside
// the div.
pub view Field(label: Str, ...input) {<div><label>{label} <input .../></label></div>}
