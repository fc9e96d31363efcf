// What staff are told about whether an actor will be mailed.

// Where the actor's mail will go, or none if staff have to pass on the link themselves.
pub fn mailed_to(email: Text?, can_mail: Bool) -> Text? {
  if can_mail { email } else { none }
}

// A new link is only mailed along with retakes.
pub fn new_link_warning(name: Str, email: Text?, can_mail: Bool, owes_retakes: Bool) -> Text {
  way = if owes_retakes and mailed_to(email, can_mail) is some(address) {
    "It's emailed to {address} with their retakes."
  } else {
    "No email will go out, so pass it on yourself."
  }

  "The old one will stop working, so {name} will need the new one. {way}"
}
