// The page. Each screen is a view with an address. To add one, write it in a file of its own and
// import that file here.
import calls { CallError }
import site
import ./layout { Layout }
import ./account_screen
import ./attempt_screen
import ./attempts_screen
import ./chores_screen
import ./family_screen
import ./home_screen
import ./join_screen
import ./lists_screen
import ./people_screen
import ./reset_screens
import ./sign_in { SignInForm }

// The page's settings, which an ordinary app leaves as they are.
const config = site.Config {}

// This takes a screen's place if there's no such address, or if a query that the screen awaits is
// refused.
view ErrorPage(error: CallError) at else in Layout {
  // If a session has just ended, the layout is already offering a sign-in.
  if error.kind is :signed_out and not Server.session_ended {
    <Welcome/>
  } else {
    <main class="flow narrow">
      <h1>{error.message}</h1>
      <a href="/">"Go to your canning days"</a>
    </main>
  }
}

view Welcome() {
  <main class="welcome">
    <div class="stack">
      <img class="scene" src="/courtyard.svg" alt=""/>
      <h1>"Everyone to the Courtyard"</h1>
      <p class="muted">
        "A mountain of tomatoes, two burners and only one mill. Each of you writes your own list of chores. Play the lists together, see who stood waiting, and try to finish sooner."
      </p>
    </div>
    <SignInForm/>
  </main>
}
