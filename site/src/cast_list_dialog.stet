// Where staff paste a production's cast.
import widgets/dialog
import ../../src/cast_list { Pasted }

pub view CastListDialog(production_id: Str, on.close) {
  var pasted: Pasted? = none

  <dialog.Dialog aria-label="The cast list" on.close={on.close()}>
    if @pasted is some(pasted) {
      <Report pasted={pasted} on.close={on.close()}/>
    } else {
      <form
        key={production_id}
        on.submit={@pasted = await Server.cast_list.paste(production_id, form)}
      >
        <h2>"Who's in the cast?"</h2>
        <p class="muted">
          "Give each actor a line, with their name, and then their part and email if you have them. Just a name and an email will do. Put commas between those, or paste from a spreadsheet. Each gets a blank sheet and a link. Nobody is emailed yet."
        </p>
        <div>
          <label>
            "Actors"
            <textarea
              name="text"
              placeholder="Ana Silva, Maria, ana@example.com"
              required
            ></textarea>
          </label>
        </div>
        <footer>
          <button type="button" on.click={on.close()}>"Cancel"</button>
          <button class="primary">"Add them"</button>
        </footer>
      </form>
    }
  </dialog.Dialog>
}

view Report(pasted: Pasted, on.close) {
  <div class="stack">
    <h2>"{pasted.added.with_noun("actor", "actors")} added"</h2>
    if not pasted.skipped.is_empty() {
      <p>"These were skipped, since their names are already there:"</p>
      <ul class="skipped">
        for skipped in pasted.skipped { <li>"{skipped.name} (line {skipped.line})"</li> }
      </ul>
    }
    <div class="row">
      <button class="primary end" autofocus on.click={on.close()}>"Done"</button>
    </div>
  </div>
}
