// What the screens share.
import avatar { Avatar }
import drafts
import icons { Icon }
import router
import widgets/dialog
import widgets/toasts
import ../../src/account
import ./sign_in { SignInAgain }

// Goes around every screen.
pub view Layout(children: view()) {
  <title>"Keep One Path Up"</title>
  if Server.session_ended { <SignInAgain/> }

  // An invisible screen keeps its typing and its scroll position.
  <div class.signed-out={Server.session_ended}>children()</div>
  <dialog.ConfirmDialog/>
  <toasts.ToastList/>

  // The last title wins, and the screen's may be private.
  if Server.session_ended { <title>"Sign in again"</title> }
}

// Goes around the screens that need no account.
pub view Doorway(children: view()) in Layout {
  <main class="flow narrow doorway">children()</main>
}

// Goes around the screens of someone who is signed in.
pub view Shell(children: view()) in Layout {
  live me = await Server.account.me()

  task live { await Server.follow_changes() }

  <div class="shell">
    <header>
      <a class="brand" href="/"><Icon name={icons.waypoints}/>"Keep One Path Up"</a>
      <nav>
        <NavLink to="/"><Icon name={icons.square_kanban}/>"Board"</NavLink>
        <NavLink to="/jobs"><Icon name={icons.wrench}/>"Jobs"</NavLink>
        <NavLink to="/faults"><Icon name={icons.zap}/>"Faults"</NavLink>
        <NavLink to="/services"><Icon name={icons.route}/>"Services"</NavLink>
        <NavLink to="/links"><Icon name={icons.cable}/>"Links"</NavLink>
        <NavLink to="/log"><Icon name={icons.scroll_text}/>"Log"</NavLink>
        if @me.role is :lead {
          <NavLink to="/people"><Icon name={icons.users}/>"People"</NavLink>
        }
      </nav>
      <div class="row">
        <a class="row account" href="/account" aria-label="Your account">
          <Avatar name={@me.name}/>
          <span class="wide-only">{@me.name}</span>
        </a>
        <button
          class="ghost icon"
          aria-label="Sign out"
          title="Sign out"
          on.click={Server.sign_out("/")}
        >
          <Icon name={icons.log_out}/>
        </button>
      </div>
    </header>
    <main class="flow">children() <drafts.UnsavedDrafts/></main>
  </div>
}

// A tab is current on its own screen, and on those whose addresses are under that one's.
view NavLink(to: Href, children: view()) {
  live is_current = "/{router.segments().first() else ""}" == "{to}"

  <a href={to} aria-current={if @is_current { "page" }}>
    children()
  </a>
}

// An input and its label. If what's typed is refused, Stet puts the reason after the label, inside
// the div.
pub view Field(label: Str, ...input) {<div><label>{label} <input .../></label></div>}

// The foot of a form that keeps a draft, which would come back if Cancel didn't reset the form.
pub view DraftButtons(accept: Str, on.cancel) {
  <footer>
    <button
      type="button"
      on.click={
        form.reset()
        on.cancel()
      }
    >
      "Cancel"
    </button>
    <button class="primary">{accept}</button>
  </footer>
}
