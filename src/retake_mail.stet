// Tells an actor by email which lines to take again. Only staff can cause one to be sent, so the
// public form can't be used to mail strangers.
import error
import smtp
import system
import server/backend { Tx }
import server/jobs { Queue }
import server/mail
import ../share/measures { Measure }
import ./access
import ./mail_settings
import ./sheet { Sheet }
import ./state { database }

// Each job is a sheet's link, which opens it as it would for the actor.
pub data RetakeMails {}

pub RetakeMails is jobs.Queue { name = "retake_mails" }

// A mail lists all of a sheet's retakes, so it takes the place of any that hasn't gone.
pub fn queue(edit tx: Tx, sheet_id: Str, link: Str) {
  RetakeMails {}.remove_for(edit tx, sheet_id)
  RetakeMails {}.add(edit tx, sheet_id, link)
}

// Whether the mail about a sheet's retakes has failed, for now or for good.
pub fn is_stuck(queued: jobs.Snapshot, sheet: Sheet) -> Bool {
  sheet.retakes.size > 0
    and queued.stuck(RetakeMails {}, most: system.no_limit).any(job => job.value == sheet.link)
}

pub fn is_set_up() -> Bool {
  _ = (mail_settings.mailer(), mail_settings.site_url()) catch _ { return false }
  true
}

pub fn send_queued() {
  RetakeMails {}.run_calls(database, :one_peer, job => send(job.value))
}

// If this fails, it's called again later. By then the sheet or its retakes may have gone.
fn send(link: Str) {
  (_, sheet) = access.find_by_link(database.state(), link) else return
  recipient = sheet.email else return
  if sheet.retakes.size == 0 or not is_set_up() { return }

  address = smtp.Address.parse_international("{recipient}")
    else fail jobs.give_up(error.other("bad address"))
  mailer = mail_settings.mailer()
  message = smtp.Mail {
    sender: smtp.Mailbox { name: "Wardrobe", address: mailer.sender },
    to: [smtp.Mailbox { name: "", address }],
    subject: "Please take some measurements again",
    text: letter(sheet, mail_settings.site_url()),
  }

  with mail.Transport = mailer.relay { jobs.require_sent(mail.try_send("", message)) }
}

fn letter(sheet: Sheet, site_url: Href) -> Text {
  var text = "The wardrobe would like you to take these again:\n\n"
  for measure in Measure.all {
    message = sheet.retakes.get(measure) else continue
    text.add(
      if message.is_blank() { "- {measure.label}\n" } else { "- {measure.label}: {message}\n" }
    )
  }

  link: Href = "{site_url}/sheet#{sheet.link}"
  "{text}\nAnswer by your private link:\n{link}\n"
}
