// What an actor's link opens. The link is /sheet#SECRET, since a browser doesn't send what follows
// the # with a request for a page, and so the secret stays out of access logs.
import icons { Icon }
import router
import ../../share/measures { Section }
import ../../src/actors { OwnSheet }
import ./layout { Tabletop }
import ./ruled_sheet { Question, RuledSection }
import ./sharing
import ./units { Reading, UnitSwitch }

view OwnSheetScreen() at "/sheet" in Tabletop {
  live link = router.fragment()
  live found = Server.actors.own_sheet(@link)

  <title>"Your measurement sheet"</title>
  if @found.failure is some(error) and error.kind is :not_found {
    <h1>{error.message}</h1>
  } else if @found is some(sheet) {
    <ActorsCopy key={@link} link={@link} sheet={sheet}/>
  } else {
    <p role="status">{@found.failure?.message else "Finding your sheet…"}</p>
  }
}

view ActorsCopy(link: Str, sheet: OwnSheet) {
  <article class="sheet">
    <header>
      <hgroup>
        <p class="overline">{sheet.production}</p>
        <h1>{sheet.name}</h1>
        <p>{sheet.part}</p>
      </hgroup>
      <UnitSwitch/>
    </header>
    <div class="preamble row screen-only">
      <p>
        "Bookmark this page. Its address is your private link, and anyone who has it can open your sheet."
      </p>
      <button type="button" class="small" on.click={await sharing.copy_address("/sheet#{link}")}>
        <Icon name={icons.link}/>"Copy my link"
      </button>
    </div>
    for section in Section.all {
      <RuledSection section={section}>
        view line(measure) {
          <Question measure={measure}/>
          <Reading length={sheet.lines[Int(measure)].length}/>
        }
      </RuledSection>
    }
  </article>
}
