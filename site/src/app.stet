// The page. Each screen is a view with an address, in one of the files that are imported here.
import calls { CallError }
import site
import ./layout { Layout }
import ./account_screen
import ./cast_screen
import ./form_screen
import ./own_sheet_screen
import ./people_screen
import ./productions_screen
import ./reset_screens
import ./review_screen
import ./sign_in { SignInForm }

const config = site.Config {}

// This takes a screen's place if there's no such address, or if a query that the screen awaits is
// refused.
view ErrorPage(error: CallError) at else in Layout {
  <main class="flow narrow">
    // If a session has just ended, the layout is already offering a sign-in.
    if error.kind is :signed_out and not Server.session_ended {
      <SignInForm/>
    } else if error.kind is :forbidden {
      <h1>"This is for wardrobe staff"</h1>
      <p>"Your account can't see the sheets. Ask an admin to make you staff."</p>
      <p><button on.click={Server.sign_out("/wardrobe")}>"Sign out"</button></p>
    } else {
      <h1>{error.message}</h1>
      <p class="row">
        <a href="/">"Go to the front page"</a><a href="/wardrobe">"Go to the wardrobe"</a>
      </p>
    }
  </main>
}
