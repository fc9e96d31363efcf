// How the wardrobe reaches an actor. as_seen.stet says which changes refuse each action here.
import calls { Edit, Seen }
import email { Email }
import server/backend { Request, Staff, Tx }
import ./access
import ./actor_mail
import ./as_seen { Outline }
import ./delivery
import ./links
import ./sheet { ActorName, Part, Sheet }
import ./state { State, database }

pub data Contact { name: Text, email: Text?, link: Text }

pub fn Contact.new(sheet: Sheet) -> Contact {
  Contact { name: sheet.name, email: sheet.email.map(address => "{address}"), link: sheet.link }
}

pub data Particulars { name: ActorName, part: Part, email: Email? }

fn Particulars.new(sheet: Sheet) -> Particulars {
  Particulars { name: sheet.name, part: sheet.part, email: sheet.email }
}

export query particulars(staff: Staff, db: State, id: Text) -> Particulars {
  Particulars(access.sheet(db, staff, id))
}

// A link doesn't outlast its address. An actor who owes retakes is mailed the new one.
export mutation correct(
  staff: Staff,
  edit db: State,
  edit tx: Tx,
  id: Text,
  change: Edit<Particulars>,
  owed_retakes: Bool,
) -> Particulars {
  // Nothing else on the sheet changes, apart from its link, which is new just when its email is.
  claim if succeeds {
    (old db).saved_sheet(id) is some(was)
      and db.saved_sheet(id) is some(now)
      and identical(now, Sheet {
        ..was,
        name: result.name,
        part: result.part,
        email: result.email,
        link: now.link,
      })
      and (now.email != was.email or now.link == was.link)
  }

  claim if succeeds and result.email != (old db).saved_sheet(id)?.email {
    db.saved_sheet(id) is some(now) and links.new() returned now.link
  }

  earlier = access.sheet(db, staff, id)
  corrected = change.over(Particulars(earlier))
  Particulars { name, part, email } = corrected
  var sheet = Sheet { ..earlier, name, part, email }
  if email != earlier.email {
    as_seen.check_owing(earlier, owed_retakes)
    sheet.link = links.new()
    actor_mail.queue(edit tx, id, sheet.link, :retakes)
  }

  db.save_sheet(id, sheet)
  corrected
}

export query can_mail(_: Staff) -> Bool { delivery.is_set_up() }

export query is_mail_stuck(request: Request, staff: Staff, id: Text) -> Bool {
  queued = database.jobs()
  database.read(request, db => actor_mail.is_stuck(queued, access.sheet(db, staff, id)))
}

// For a link that has reached the wrong hands. An actor who owes retakes is mailed the new one.
export mutation replace_link(
  staff: Staff,
  edit db: State,
  edit tx: Tx,
  id: Text,
  seen: Seen<Outline>,
  owed_retakes: Bool,
) {
  var sheet = access.sheet(db, staff, id)
  seen.check_unchanged(Outline(db, staff, id, sheet))
  as_seen.check_owing(sheet, owed_retakes)
  sheet.link = links.new()
  db.save_sheet(id, sheet)
  actor_mail.queue(edit tx, id, sheet.link, :retakes)
}

// For an address that isn't the actor's. It may have been mailed the link, so that's replaced too.
export mutation remove_email(staff: Staff, edit db: State, id: Text, seen: Seen<Outline>) {
  var sheet = access.sheet(db, staff, id)
  seen.check_unchanged(Outline(db, staff, id, sheet))
  sheet.email = none
  sheet.link = links.new()
  db.save_sheet(id, sheet)
}
