// What an actor's link opens. share/addresses.stet makes that address.
import router
import ../../src/actors
import ./actors_copy { ActorsCopy, UnsentAnswers }
import ./layout { Tabletop }

// The address of the link that this page has opened, if any.
var opened_at: Text? = none

// Any other address gets a fresh page, or else this link's toasts, errors and unsent typing would
// be shown over it.
task start_afresh {
  run while @opened_at is some(address) and address != router.url

  Nav.reload()
}

view OwnSheetScreen() at "/sheet" in Tabletop {
  var link = router.fragment()
  live found = Server.actors.own_sheet(@link)

  task note_address { @opened_at = router.url }

  <title>"Your measurement sheet"</title>
  if @found.failure is some(error) and error.kind is :not_found {
    <h1>{error.message}</h1>
    <UnsentAnswers link={@link}/>
  } else if @found is some(sheet) {
    <ActorsCopy link={@link} saved={sheet}/>
  } else {
    <p role="status">{@found.failure?.message else "Finding your sheet…"}</p>
  }
}
