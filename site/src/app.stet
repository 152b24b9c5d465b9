// The page. Each screen is a view with an address. To add one, write it in a file of its own and
// import that file here.
import calls { CallError }
import site
import ./layout { Layout }
import ./account_screen
import ./board_screen
import ./fault_form
import ./fault_screen
import ./faults_screen
import ./job_forms
import ./job_screen
import ./jobs_screen
import ./links_screen
import ./log_screen
import ./people_screen
import ./reset_screens
import ./service_forms
import ./services_screen
import ./sign_in { SignInForm }

// An operations room shares its computers, and a draft has part of the network in it.
const config = site.Config { erase_unsent_at_sign_out: true }

// This takes a screen's place if there's no such address, or if a query that the screen awaits is
// refused.
view ErrorPage(error: CallError) at else in Layout {
  // If a session has just ended, the layout is already offering a sign-in.
  if error.kind is :signed_out and not Server.session_ended {
    <div class="doorway"><SignInForm/></div>
  } else {
    <div class="doorway stack refusal">
      <h1>{error.message}</h1>
      <a href="/">"Go to the board"</a>
    </div>
  }
}
