// The page. Each screen is a view with an address, in one of the files that's imported here.
import calls { CallError }
import site
import ./account_screen
import ./decisions_screen
import ./family_screen
import ./home_screen
import ./layout { Layout }
import ./new_thread_screen
import ./plan_screen
import ./reset_screens
import ./sign_in { Welcome }
import ./thread_screen

// A family may share a computer, so a half-written statement mustn't outlast a sign-out.
const config = site.Config { erase_unsent_at_sign_out: true }

// This takes a screen's place if there's no such address, or if a query that the screen awaits is
// refused.
view ErrorPage(error: CallError) at else in Layout {
  // If a session has just ended, the layout is already offering a sign-in.
  if error.kind is :signed_out and not Server.session_ended {
    <Welcome/>
  } else {
    <main class="flow narrow">
      <h1>{error.message}</h1>
      <a href="/">"Go to the threads"</a>
    </main>
  }
}
