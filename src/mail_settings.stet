// Reads the settings for sending mail:
// - SMTP: the mail relay's HOST:PORT. It has to offer TLS, unless it needs no login and has a local
//   address, such as 10.0.0.5 or mail.internal. To print each mail instead, on your own machine,
//   set it to log. `stet run` does that by itself if none of these is set.
// - SMTP_LOGIN: user:password@HOST, if the relay needs a login.
// - MAIL_FROM: the sender's address.
// - SITE_URL: where links lead, if a mail has any, such as https://app.example.com. To use it in
//   place of HOSTS as well, pass it as `public_url` in `http.Config`.
//
// To have the server refuse to start without them, call `mailer` in main too.
import error
import settings
import smtp
import web
import server/mail

pub type Mailer { pub readonly relay: mail.Relay, pub readonly sender: smtp.Address }

// Fails if a setting is missing or wrong, with a message that names it.
pub fn mailer() -> Mailer {
  relay = relay_from_settings()
  sender = Env.get("MAIL_FROM") else if prints_mail() { "app@example.com" } else { "" }
  address = smtp.Address.parse(sender)
    else fail error.new(500, "mail: set MAIL_FROM to the sender's address, such as app@example.com")

  Mailer { relay, sender: address }
}

// Start a link with this, as in "{site_url}/items/{id}", which escapes the values.
pub fn site_url() -> Href {
  url = settings.url("SITE_URL") catch invalid { fail error.other("mail: {invalid}") }
  if url is some(public_url) { return "{public_url}" }
  if not prints_mail() {
    fail error.new(500, "mail: set SITE_URL to this app's address, for links in mail")
  }

  port = settings.port("PORT") catch invalid { fail error.other("mail: {invalid}") }
  base: Text = "http://127.0.0.1:{port else 8080}"
  web.join_url(base, "/")
}

fn prints_mail() -> Bool { has_no_settings() or Env.get("SMTP") == "log" }

pub fn has_no_settings() -> Bool {
  not (settings.has("SMTP")
    or settings.has("SMTP_LOGIN")
    or settings.has("MAIL_FROM")
    or settings.has("SITE_URL"))
}

fn relay_from_settings() -> mail.Relay {
  if has_no_settings() { return mail.log_relay("SMTP") }
  if settings.has("SMTP_LOGIN") { return mail.relay("SMTP").with_login_from_env("SMTP_LOGIN") }

  // relay_plain fails for a relay on any other machine.
  mail.relay_plain("SMTP") catch _ { mail.relay("SMTP") }
}
