// The frames that go around the screens.
import avatar { Avatar }
import icons { Icon }
import router
import widgets/dialog
import widgets/toasts
import widgets/tooltips
import ../../src/account
import ./sign_in { SignInAgain }

// Goes around every screen, including the sign-in form.
pub view Layout(children: view()) {
  <title>"Run Shares"</title>
  if Server.session_ended { <SignInAgain/> }

  // An invisible screen keeps its typing and its scroll position.
  <div class.signed-out={Server.session_ended}>children()</div>

  // The last title wins, and the screen's may be private.
  if Server.session_ended { <title>"Sign in again"</title> }
}

// Goes around the screens that a visitor may use.
pub view Plain(children: view()) in Layout { <main class="flow narrow">children()</main> }

// Goes around the screens that need an account.
pub view Shell(children: view()) in Layout {
  live name = await Server.account.my_name()
  live is_technician = await Server.account.is_technician()
  live section = router.segments().first() else "projects"

  task live { await Server.follow_changes() }

  <div class="shell">
    <header>
      <a class="brand" href="/"><Icon name={icons.dna}/>"Run Shares"</a>
      <nav>
        <a href="/" aria-current={if @section == "projects" { "page" }}>
          <Icon name={icons.bone}/>"Projects"
        </a>
        <a href="/next-run" aria-current={if @section == "next-run" { "page" }}>
          <Icon name={icons.list_ordered}/>"Next run"
        </a>
        <a href="/runs" aria-current={if @section == "runs" { "page" }}>
          <Icon name={icons.microscope}/>"Runs"
        </a>
        <a href="/bills" aria-current={if @section == "bills" { "page" }}>
          <Icon name={icons.receipt_euro}/>"Bills"
        </a>
        if @is_technician {
          <a href="/people" aria-current={if @section == "people" { "page" }}>
            <Icon name={icons.users}/>"People"
          </a>
        }
      </nav>
      <div class="row">
        <a class="account" href="/account" aria-label="Your account">
          <Avatar name={@name}/><span class="wide-only">{@name}</span>
        </a>
        <button class="ghost small" on.click={Server.sign_out("/")}>"Sign out"</button>
      </div>
    </header>
    <main class="flow">children()</main>
  </div>
  <dialog.ConfirmDialog/>
  <toasts.ToastList/>
  <tooltips.Tooltips/>
}

// An input and its label. If what's typed is refused, Stet puts the reason after the label, inside
// the div.
pub view Field(label: Str, ...input) {<div><label>{label} <input .../></label></div>}

// Asks a technician for a reason that's private to a project, as a hold's and a move's are.
pub view WhyField(...textarea) {
  <div>
    <label>
      "Why?"
      <textarea aria-label="Why?" required ...></textarea>
      <small>"Only its researcher and the technicians can read this."</small>
    </label>
  </div>
}
