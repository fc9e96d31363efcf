// What an actor's link opens. The link is /sheet#SECRET, since a browser doesn't send what follows
// the # with a request for a page, and so the secret stays out of access logs.
import router
import ../../src/actors
import ./actors_copy { ActorsCopy }
import ./layout { Tabletop }

view OwnSheetScreen() at "/sheet" in Tabletop {
  live link = router.fragment()
  live found = Server.actors.own_sheet(@link)

  <title>"Your measurement sheet"</title>
  if @found.failure is some(error) and error.kind is :not_found {
    <h1>{error.message}</h1>
  } else if @found is some(sheet) {
    <ActorsCopy key={@link} link={@link} sheet={sheet}/>
  } else {
    <p role="status">{@found.failure?.message else "Finding your sheet…"}</p>
  }
}
