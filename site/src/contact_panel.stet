// The actor's link, beside their sheet.
import calls
import icons { Icon }
import router
import widgets/dialog
import ../../src/contact { Contact }
import ./mail_promises { mailed_to, new_link_warning }
import ./sharing

pub view ContactPanel(
  id: Str,
  production_id: Str,
  actor: Contact,
  can_mail: Bool,
  owes_retakes: Bool,
  may_delete: Bool,
) {
  live decision = calls.deciding_on(actor)

  fn replace_link() {
    was_owing = owes_retakes
    detail = new_link_warning(actor.name, actor.email, can_mail, was_owing)
    if await dialog.confirm("Replace this link?", detail: detail, accept: "Replace it") {
      await Server.contact.replace_link(id, @decision.seen, was_owing: was_owing)
    }
  }

  fn remove_email(address: Str) {
    detail = "That address may have the link, so it's replaced. Give {actor.name} the new one."
    if await dialog.confirm(
      "Stop emailing {address}?",
      detail: detail,
      accept: "Remove the address",
      is_destructive: true,
    ) {
      await Server.contact.remove_email(id, @decision.seen)
    }
  }

  fn delete_sheet() {
    var detail = "This can't be undone."
    if not actor.struck_out.is_empty() {
      names = actor.struck_out.map(it => it.name).join(", ")
      detail.add(" Its struck-out garments will go too, with their records: {names}.")
    }

    if await dialog.confirm(
      "Delete {actor.name}'s sheet?",
      detail: detail,
      accept: "Delete it",
      is_destructive: true,
    ) {
      await Server.contact.delete_sheet(id, @decision.seen)
      router.replace("/wardrobe/productions/{production_id}")
    }
  }

  <section class="card stack screen-only">
    <h2>"The actor's link"</h2>
    <p class="muted">
      if mailed_to(actor.email, can_mail) is some(address) {
        "Retakes are emailed to {address}."
      } else if actor.email is some(address) {
        "This site can't send email, so send the link to {address} yourself."
      } else {
        "{actor.name} gave no email, so pass on the link yourself."
      }
    </p>
    <div class="row">
      <button class="small" on.click={await sharing.copy_address("/sheet#{actor.link}")}>
        <Icon name={icons.link}/>"Copy link"
      </button>
      <button class="small ghost" on.click={await replace_link()}>"Replace link"</button>
      if actor.email is some(address) {
        <button class="small ghost" on.click={await remove_email(address)}>"Wrong email"</button>
      }
    </div>
  </section>
  if may_delete {
    <button class="small ghost screen-only" on.click={await delete_sheet()}>
      "Delete this sheet"
    </button>
  }
}
