// Shows who'll be reminded, and who can't be, before any mail goes.
import calls
import icons { Icon }
import widgets/dialog
import widgets/toasts
import ../../share/addresses
import ../../src/contact
import ../../src/reminders { Reminder }
import ./mail_promises { mailed_to }
import ./sharing

pub view RemindersDialog(production_id: Str, on.close) {
  live previewed = Server.reminders.preview(production_id)
  live is_set_up = Server.contact.can_mail()

  <dialog.Dialog aria-label="Reminders" on.close={on.close()}>
    <div class="stack">
      <h2>"Who owes measurements"</h2>
      if @previewed is some(owing) and @is_set_up is some(can_mail) {
        <Preview
          production_id={production_id}
          owing={owing}
          can_mail={can_mail}
          on.close={on.close()}
        />
      } else {
        <p role="status">{@previewed.failure?.message else "Looking…"}</p>
      }
    </div>
  </dialog.Dialog>
}

view Preview(production_id: Str, owing: List<Reminder>, can_mail: Bool, on.close) {
  live decision = calls.deciding_on(owing)
  live mailed = owing.filter(it => mailed_to(it.email, can_mail) is not none)
  live by_hand = owing.filter(it => mailed_to(it.email, can_mail) is none)

  fn send() {
    count = @mailed.size.with_noun("reminder is", "reminders are")
    await Server.reminders.send(production_id, @decision.seen)
    toasts.show("{count} on the way.", kind: :success)
    await on.close()
  }

  if owing.is_empty() { <p class="empty">"Nobody owes anything."</p> }
  if not @mailed.is_empty() {
    <h3>"These will be emailed their own link"</h3>
    <ul class="list mailed">
      for reminder in @mailed {
        <li><Owed reminder={reminder}/><span class="muted">{reminder.email else ""}</span></li>
      }
    </ul>
  }
  if not @by_hand.is_empty() {
    <h3>
      if can_mail { "These have no email, " } else { "This site can't send email, " }
      "so pass on their links yourself"
    </h3>
    <ul class="list by-hand">
      for reminder in @by_hand {
        <li>
          <Owed reminder={reminder}/>
          <button
            class="small"
            aria-label="Copy {reminder.name}'s link"
            on.click={await sharing.copy_address(addresses.own_sheet(reminder.link))}
          >
            <Icon name={icons.link}/>"Copy link"
          </button>
        </li>
      }
    </ul>
  }
  <div class="row">
    <button class="end" on.click={on.close()}>"Close"</button>
    if not @mailed.is_empty() {
      <button class="primary" on.click={await send()}>
        "Email {@mailed.size.with_noun("actor", "actors")}"
      </button>
    }
  </div>
}

view Owed(reminder: Reminder) {
  <div>
    <b>{reminder.name}</b>
    if reminder.is_unsent { <small>"Not sent yet"</small> }
    if not reminder.retakes.is_empty() {
      <small>"To retake: {reminder.retakes.map(it => it.label).join(", ")}"</small>
    }
  </div>
}
