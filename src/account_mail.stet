// The mail that has a link to choose a password, for an invitation or a reset.
import calls
import logging
import server/mail
import server/members
import server/password_reset
import ./mail_settings { Mailer }

// Keeps someone from waiting for a mail that can't come.
pub fn check_can_send() {
  _ = read_settings() catch _ { fail calls.forbidden("This site can't send email yet.") }
}

fn read_settings() -> (Mailer, Href) { (mail_settings.mailer(), mail_settings.site_url()) }

// Sends the links to choose a password until the server stops.
pub fn send_links<D: members.Database>(database: D) {
  (mailer, site_url) = read_settings() catch e {
    logging.warn("nobody can join, be invited or reset a password, since mail can't be sent: {e}")
    return
  }

  with mail.Transport = mailer.relay {
    password_reset.mail_codes(
      mailer.sender.as_str(),
      database,
      code => link_text(site_url, code, "an hour"),
      subject: "Reset your password",
      invitation_text: code => link_text(site_url, code, "a week of being invited"),
      invitation_subject: "You're invited",
    )
  }
}

// A browser doesn't send what follows the # to any server, so the code stays out of access logs.
fn link_text(site_url: Href, code: Str, limit: Str) -> Text {
  link: Href = "{site_url}/reset#{code}"
  "{link}\n\nTo choose a password, open that link within {limit}. {closing}"
}

const closing = "If you didn't expect this email, ignore it.\n"
