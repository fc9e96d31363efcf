// The actor's link, beside their sheet.
import calls { Seen }
import icons { Icon }
import widgets/dialog
import ../../share/addresses
import ../../src/as_seen { Outline }
import ../../src/contact { Contact }
import ./mail_promises { mailed_to, new_link_warning }
import ./sharing

pub view ContactPanel(
  id: Str,
  actor: Contact,
  seen: Seen<Outline>,
  can_mail: Bool,
  owes_retakes: Bool,
) {
  fn replace_link() {
    owed_retakes = owes_retakes
    detail = new_link_warning(actor.name, actor.email, can_mail, owed_retakes)
    if await dialog.confirm("Replace this link?", detail: detail, accept: "Replace it") {
      await Server.contact.replace_link(id, seen, owed_retakes)
    }
  }

  fn remove_email(address: Str) {
    detail = "That address may have the link, so it's replaced. Give {actor.name} the new one."
    if await dialog.confirm(
      "Stop emailing {address}?",
      detail: detail,
      accept: "Remove the address",
      is_destructive: true,
    ) {
      await Server.contact.remove_email(id, seen)
    }
  }

  <section class="card stack screen-only">
    <h2>"The actor's link"</h2>
    <p class="muted">
      if mailed_to(actor.email, can_mail) is some(address) {
        "Retakes are emailed to {address}."
      } else if actor.email is some(address) {
        "This site can't send email, so send the link to {address} yourself."
      } else {
        "{actor.name} gave no email, so pass on the link yourself."
      }
    </p>
    <div class="row">
      <button class="small" on.click={await sharing.copy_address(addresses.own_sheet(actor.link))}>
        <Icon name={icons.link}/>"Copy link"
      </button>
      <button class="small ghost" on.click={await replace_link()}>"Replace link"</button>
      if actor.email is some(address) {
        <button class="small ghost" on.click={await remove_email(address)}>"Wrong email"</button>
      }
    </div>
  </section>
}
