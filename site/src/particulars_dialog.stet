// Where staff correct an actor's name, part or email.
import editing { Draft }
import widgets/dialog
import ../../src/contact { Particulars }
import ./layout { Field }
import ./mail_promises { new_link_warning }

pub view ParticularsDialog(
  id: Str,
  saved: Particulars,
  can_mail: Bool,
  owes_retakes: Bool,
  on.close,
) {
  var draft = Draft.of(saved)

  // Returns whether to go ahead.
  fn warn_of_new_link() -> Bool {
    typed = copy (@draft.value() else return true)
    if typed.email == saved.email { return true }
    email = typed.email.map(address => "{address}")
    await dialog.confirm(
      "Changing the email replaces the link",
      detail: new_link_warning(typed.name, email, can_mail, owes_retakes),
      accept: "Save and replace it",
    )
  }

  <dialog.Dialog aria-label="Edit the actor" on.close={on.close()}>
    <form
      edits={edit @draft}
      key={id}
      on.submit={
        owed_retakes = owes_retakes
        if await warn_of_new_link() {
          await Server.contact.correct(id, form, owed_retakes)
          await on.close()
        }
      }
    >
      <h2>"Edit the actor"</h2>
      <Field label="Name" value={edit @draft.name} required autocomplete="off"/>
      <Field label="Part (optional)" value={edit @draft.part} autocomplete="off"/>
      <Field label="Email (optional)" type="email" value={edit @draft.email} autocomplete="off"/>
      <footer>
        <button type="button" on.click={on.close()}>"Cancel"</button>
        <button class="primary">"Save"</button>
      </footer>
    </form>
  </dialog.Dialog>
}
