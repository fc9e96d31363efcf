// Every mail to an actor, which has their link and tells them what they owe. Only staff can cause
// one to be sent, so the public form can't be used to mail strangers.
import email { Email }
import error
import json { Json }
import smtp
import system
import server/backend { Tx }
import server/jobs { Queue }
import server/mail
import ../share/addresses
import ../share/measures { Measure }
import ./access
import ./delivery
import ./mail_settings
import ./sheet { Sheet }
import ./state { State, database }

// `retakes` is for lines that were sent back, and for a new link while some are owed.
pub type Occasion = retakes | reminder | merge

fn Occasion.calls_for_mail(self, sheet: Sheet) -> Bool {
  match self {
    :retakes => sheet.retakes.size > 0
    :reminder => sheet.owes_figures()
    :merge => true
  }
}

// The occasion of one mail that goes in place of two.
table covering(one: Occasion, other: Occasion) -> Occasion {
  :merge    | _         => :merge
  _         | :merge    => :merge
  :reminder | _         => :reminder
  _         | :reminder => :reminder
  :retakes  | :retakes  => :retakes
}

pub proof fn covering_drops_no_mail(one: Occasion, other: Occasion, sheet: Sheet) {
  claim covering(one, other).calls_for_mail(sheet)
    == (one.calls_for_mail(sheet) or other.calls_for_mail(sheet))
}

// The link opens the sheet as it would for the actor.
pub data Errand { link: Text, occasion: Occasion }

pub Errand is Json { is_saved = true }

pub data ActorMails {}

pub ActorMails is jobs.Queue {
  name = "retake_mails"  // Waiting mail is saved under this name, so it has to stay.
  Value = Errand

  // Earlier releases saved just the link.
  fn read(saved: jobs.SavedJson) -> Errand {
    if saved.text().starts_with("\{") { return saved.read<Errand>() }
    Errand { link: saved.text(), occasion: :retakes }
  }
}

// A mail lists all that a sheet owes, so it takes the place of any that hasn't gone. If mail isn't
// set up, staff are told to pass on the link, and one that's waiting is left to wait.
pub fn queue(edit tx: Tx, sheet_id: Str, link: Str, occasion: Occasion) {
  if not delivery.is_set_up() { return }
  var errand = Errand { link, occasion }
  if ActorMails {}.first_for(tx, sheet_id) is some(waiting) and waiting.value.link == link {
    errand.occasion = covering(waiting.value.occasion, occasion)
  }

  if delivery.may_replace_waiting_mail() { ActorMails {}.remove_for(edit tx, sheet_id) }
  ActorMails {}.add(edit tx, sheet_id, errand)
}

// Whether a mail that's still called for has failed, for now or for good.
pub fn is_stuck(queued: jobs.Snapshot, sheet: Sheet) -> Bool {
  queued.stuck(ActorMails {}, most: system.no_limit)
    .any(job => job.value.link == sheet.link and job.value.occasion.calls_for_mail(sheet))
}

pub fn send_queued() {
  ActorMails {}.run_calls(database, :one_peer, job => send(job.value, job.added_at))
}

// If this fails, as it does while a setting is wrong, it's called again later. By then the sheet or
// what it owed may have gone.
fn send(errand: Errand, queued_at: Moment) {
  // A job only ends once the relay has its mail, or once nobody is left who should get it.
  claim if succeeds {
    mail.try_send returned :done(_) or wanted_by(_, errand) returned none
  }

  db = database.state()
  (sheet, recipient) = wanted_by(db, errand) else return
  delivery.check_may_send(queued_at)
  address = smtp.Address.parse_international("{recipient}")
    else fail jobs.give_up(error.other("bad address"))
  mailer = mail_settings.mailer()
  message = smtp.Mail {
    sender: smtp.Mailbox { name: "Wardrobe", address: mailer.sender },
    to: [smtp.Mailbox { name: "", address }],
    subject: subject(sheet),
    text: letter(errand.occasion, sheet, db.production_of(sheet).title, mail_settings.site_url()),
  }

  with mail.Transport = mailer.relay { jobs.require_sent(mail.try_send("", message)) }
}

// The sheet that still calls for this mail, and its address.
fn wanted_by(db: State, errand: Errand) -> (Sheet, Email)? {
  claim (result is not none)
    == (access.find_by_link(db, errand.link) is some((_, own))
      and own.email is not none
      and errand.occasion.calls_for_mail(own))

  (_, sheet) = try access.find_by_link(db, errand.link)
  recipient = try sheet.email
  if errand.occasion.calls_for_mail(sheet) { (sheet, recipient) } else { none }
}

fn subject(sheet: Sheet) -> Str {
  if sheet.is_unsent() { return "Please send your measurements" }
  if sheet.retakes.size > 0 { "Please take some measurements again" } else { "Your measurements" }
}

// This is given one sheet and no store, so it can't tell of any other.
fn letter(occasion: Occasion, sheet: Sheet, title: Str, site_url: Href) -> Text {
  var text = ""
  if occasion is :merge {
    text.add(
      "The wardrobe has made one sheet of your two for {title}. Only this link opens it.\n\n"
    )
  }

  if sheet.is_unsent() {
    text.add("The wardrobe doesn't have your measurements for {title} yet.\n\n")
  }

  if sheet.retakes.size > 0 { text.add("{retake_list(sheet)}\n") }
  link = addresses.own_sheet(sheet.link, site: site_url)
  lead = if sheet.owes_figures() { "Answer by your private link" } else { "Your private link" }
  "{text}{lead}:\n{link}\n"
}

fn retake_list(sheet: Sheet) -> Text {
  var text = "The wardrobe would like you to take these again:\n\n"
  for measure in Measure.all {
    message = sheet.retakes.get(measure) else continue
    text.add(
      if message.is_blank() { "- {measure.label}\n" } else { "- {measure.label}: {message}\n" }
    )
  }

  text
}
