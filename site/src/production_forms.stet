// The dialogs that add a production and edit one.
import editing { Draft }
import widgets/dialog
import ../../src/productions { Details }
import ./layout { Field }

pub view NewProductionDialog(on.close) {
  var draft = Draft<Details>.blank().preset((edit new) => new.is_open.set(true))

  <dialog.Dialog aria-label="Add a production" on.close={on.close()}>
    <form
      edits={edit @draft}
      key={1}
      on.submit={
        _ = await Server.productions.add(form)
        await on.close()
      }
    >
      <h2>"Add a production"</h2>
      <ProductionFields production={edit @draft}/>
      <footer>
        <button type="button" on.click={on.close()}>"Cancel"</button>
        <button class="primary">"Add"</button>
      </footer>
    </form>
  </dialog.Dialog>
}

pub view ProductionEditor(id: Str, production: Details, on.close) {
  var draft = Draft.of(production)

  <dialog.Dialog aria-label="Edit the production" on.close={on.close()}>
    <form
      edits={edit @draft}
      key={id}
      on.submit={
        await Server.productions.update(id, form)
        await on.close()
      }
    >
      <h2>"Edit the production"</h2>
      <ProductionFields production={edit @draft}/>
      <footer>
        <button type="button" on.click={on.close()}>"Cancel"</button>
        <button class="primary">"Save"</button>
      </footer>
    </form>
  </dialog.Dialog>
}

view ProductionFields(edit production: Draft<Details>) {
  <Field label="Title" value={edit @production.title} required/>
  <Field label="Sheets due (optional)" type="date" value={edit @production.due}/>
  <label>
    <input type="checkbox" role="switch" checked={edit @production.is_open}/>
    "Take new sheets"
  </label>
}
