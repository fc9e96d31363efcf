// What this run of the server does with mail to actors.
import error
import settings { Given }
import ./mail_settings

// It's `off` while a setting is wrong or missing. With no settings at all, `stet run` prints mail.
// Main works this out once and gives it to the rest, since a change can't read settings.
pub type Delivery = off | relayed | printed(since: Moment)

pub fn Delivery.read() -> Delivery {
  _ = (mail_settings.mailer(), mail_settings.site_url()) catch _ { return :off }
  if mail_settings.has_no_settings() { :printed(Clock.now()) } else { :relayed }
}

fn current() -> Delivery { Given<Delivery>.get() }

pub fn is_set_up() -> Bool { current() is not :off }

// ## Mail that an earlier run left waiting
// Only a relay can get it to its actor, so a run that prints neither replaces it nor prints it. It
// goes on failing, and so keeps its warning.

pub fn may_replace_waiting_mail() -> Bool { current() is :relayed }

pub fn check_may_send(queued_at: Moment) {
  if current() is :printed(since) and queued_at < since {
    fail error.other("mail: an earlier run's mail is kept until SMTP is set")
  }
}
