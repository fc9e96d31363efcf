// The page. Each screen is a view with an address, in one of the files that are imported here.
import calls { CallError }
import site
import widgets/dialog
import ../../share/measures { Entry }
import ../../src/actors
import ./layout { Layout }
import ./account_screen
import ./cast_screen
import ./form_screen
import ./own_sheet_screen
import ./people_screen
import ./productions_screen
import ./reset_screens
import ./review_screen
import ./sign_in { SignInForm }

const config = site.Config {}

// No screen sends an actor's unusual figure until they've been asked, and have gone ahead.
claim before Server.actors.send_sheet(_, entries, _) {
  are_usual(entries) or dialog.confirm returned true
}

claim before Server.actors.add_figures(_, entries, _) {
  are_usual(entries) or dialog.confirm returned true
}

spec fn are_usual(entries: [Entry]) -> Bool {
  every entry in entries { entry.measure.is_usual(entry.length) }
}

// This takes a screen's place if there's no such address, or if a query that the screen awaits is
// refused.
view ErrorPage(error: CallError) at else in Layout {
  <main class="flow narrow">
    // If a session has just ended, the layout is already offering a sign-in.
    if error.kind is :signed_out and not Server.session_ended {
      <SignInForm/>
    } else if error.kind is :forbidden {
      <h1>"This is for wardrobe staff"</h1>
      <p>"Your account can't see the sheets. Ask an admin to make you staff."</p>
      <p><button on.click={Server.sign_out("/wardrobe")}>"Sign out"</button></p>
    } else {
      <h1>{error.message}</h1>
      <p class="row">
        <a href="/">"Go to the front page"</a><a href="/wardrobe">"Go to the wardrobe"</a>
      </p>
    }
  </main>
}
