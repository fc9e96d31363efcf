// Where staff correct an actor's name, part or email.
import editing { Draft }
import widgets/dialog
import ../../src/contact { Particulars }
import ./layout { Field }

pub view ParticularsDialog(id: Str, saved: Particulars, will_mail: Bool, on.close) {
  var draft = Draft.of(saved)

  // Returns whether to go ahead.
  fn warn_of_new_link() -> Bool {
    typed = copy (@draft.value() else return true)
    if typed.email == saved.email { return true }
    way = if will_mail and typed.email is some(address) {
      "It's emailed to {address} with their retakes."
    } else {
      "No email will go out, so pass it on yourself."
    }

    await dialog.confirm(
      "Changing the email replaces the link",
      detail: "The old one will stop working, so {typed.name} will need the new one. {way}",
      accept: "Save and replace it",
    )
  }

  <dialog.Dialog aria-label="Edit the actor" on.close={on.close()}>
    <form
      edits={edit @draft}
      key={id}
      on.submit={
        if await warn_of_new_link() {
          await Server.contact.correct(id, form)
          await on.close()
        }
      }
    >
      <h2>"Edit the actor"</h2>
      <Field label="Name" value={edit @draft.name} required autocomplete="off"/>
      <Field label="Part (optional)" value={edit @draft.part} autocomplete="off"/>
      <Field label="Email (optional)" type="email" value={edit @draft.email} autocomplete="off"/>
      <footer>
        <button type="button" on.click={on.close()}>"Cancel"</button>
        <button class="primary">"Save"</button>
      </footer>
    </form>
  </dialog.Dialog>
}
