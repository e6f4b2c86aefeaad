// What the screens share.
import avatar { Avatar }
import form_state
import icons { Icon }
import router
import widgets/dialog
import widgets/toasts
import ../../src/account
import ../../src/approvals
import ./sign_in { SignInAgain }

// Goes around every screen.
pub view Layout(children: view()) {
  live me = await Server.account.me()
  live waiting_count = await Server.approvals.waiting_count()

  task follow { await Server.follow_changes() }

  <title>"Kōrero Pono"</title>
  if Server.session_ended { <SignInAgain/> }

  // An invisible screen keeps its typing and its scroll position.
  <div class="shell" class.signed-out={Server.session_ended}>
    <header>
      <a class="brand" href="/"><Icon name={icons.message_square_quote}/>"Kōrero Pono"</a>
      <nav>
        <NavLink to="/"><Icon name={icons.landmark}/>"Consultations"</NavLink>
        if @me is not none {
          <NavLink to="/my-points">
            <Icon name={icons.route}/>
            "My points"
            if @waiting_count > 0 {
              <span class="badge warning">
                "{@waiting_count}" <span class="sr-only">" to answer"</span>
              </span>
            }
          </NavLink>
        }
        if @me?.is_staff == true {
          <NavLink to="/people"><Icon name={icons.users}/>"People"</NavLink>
        }
      </nav>
      <div class="row screen-only">
        if @me is some(person) {
          <a class="account-link" href="/account" aria-label="Your account">
            <Avatar name={person.name}/>
            <span class="wide-only">{person.name}</span>
          </a>
          <button class="ghost" on.click={Server.sign_out("/")}>"Sign out"</button>
        } else {
          <a class="button" href="/sign-in">"Sign in or join"</a>
        }
      </div>
    </header>
    <main class="flow">children()</main>
    <dialog.ConfirmDialog/>
    <toasts.ToastList/>
  </div>

  // The last title wins, and the screen's may be private.
  if Server.session_ended { <title>"Sign in again"</title> }
}

// A column for a screen that's one form, or one thing to read.
pub view Narrow(children: view()) in Layout { <div class="stack reading">children()</div> }

pub view NavLink(to: Href, children: view()) {
  live path = "/{router.segments().join("/")}"

  <a href={to} aria-current={if @path == "{to}" { "page" }}>
    children()
  </a>
}

// An input and its label. If what's typed is refused, Stet puts the reason after the label, inside
// the div.
pub view Field(label: Str, hint: Str = "", ...input) {
  <div class="field">
    <label>{label} <input .../></label>
    if not hint.is_empty() { <small class="muted">{hint}</small> }
  </div>
}

pub view LongField(label: Str, hint: Str = "", ...textarea) {
  <div class="field">
    <label>{label} <textarea .../></label>
    if not hint.is_empty() { <small class="muted">{hint}</small> }
  </div>
}

// Call this before closing a dialog that has a form. It only asks if something would be lost.
pub fn may_discard(form_id: Str) -> Bool {
  if not form_state.is_dirty(form_id) { return true }
  await dialog.confirm(
    "Discard your changes?",
    accept: "Discard them",
    decline: "Keep editing",
    is_destructive: true,
  )
}
