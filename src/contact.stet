// How the wardrobe reaches an actor, and how it ends that.
import calls { Edit, Seen }
import email { Email }
import server/backend { Request, Staff, Tx }
import ./access
import ./actor_mail
import ./delivery
import ./links
import ./sheet { ActorName, Part, Sheet }
import ./state { State, database }

// `strikings` counts its strikings out and puttings back. Nothing else can change without those.
pub data StruckGarment { name: Text, strikings: Int }

// The last four are here so that nobody deletes a figure, a note or a garment unseen.
pub data Contact {
  name: Text,
  email: Text?,
  link: Text,
  figure_count: Int,
  removed_count: Int,  // or a removal and a new figure would cancel out
  note_ids: List<Text>,
  struck_out: List<StruckGarment>,
}

pub fn Contact.new(db: State, staff: Staff, id: Str, sheet: Sheet) -> Contact {
  Contact {
    name: sheet.name,
    email: sheet.email.map(address => "{address}"),
    link: sheet.link,
    figure_count: sheet.figures.count(it => not it.is_removed),
    removed_count: sheet.figures.count(it => it.is_removed),
    note_ids: db.notes.all().under(id).keys().map(key => key.1),
    struck_out: access.garments_of(db, staff, id)
      .filter(((_, it)) => it.is_struck_out())
      .map(((_, it)) => StruckGarment { name: it.name, strikings: it.strikings.size }),
  }
}

export query details(staff: Staff, db: State, id: Text) -> Contact {
  Contact(db, staff, id, access.sheet(db, staff, id))
}

pub data Particulars { name: ActorName, part: Part, email: Email? }

fn Particulars.new(sheet: Sheet) -> Particulars {
  Particulars { name: sheet.name, part: sheet.part, email: sheet.email }
}

export query particulars(staff: Staff, db: State, id: Text) -> Particulars {
  Particulars(access.sheet(db, staff, id))
}

// A link doesn't outlast its address. An actor who owes retakes is mailed the new one.
export mutation correct(
  staff: Staff,
  edit db: State,
  edit tx: Tx,
  id: Text,
  change: Edit<Particulars>,
  was_owing: Bool? = none,
) -> Particulars {
  // Nothing else on the sheet changes, apart from its link, which is new just when its email is.
  claim if succeeds {
    (old db).saved_sheet(id) is some(was)
      and db.saved_sheet(id) is some(now)
      and identical(now, Sheet {
        ..was,
        name: result.name,
        part: result.part,
        email: result.email,
        link: now.link,
      })
      and (now.email != was.email or now.link == was.link)
  }

  claim if succeeds and result.email != (old db).saved_sheet(id)?.email {
    db.saved_sheet(id) is some(now) and links.new() returned now.link
  }

  earlier = access.sheet(db, staff, id)
  corrected = change.over(Particulars(earlier))
  Particulars { name, part, email } = corrected
  var sheet = Sheet { ..earlier, name, part, email }
  if email != earlier.email {
    check_owes_as_seen(earlier, was_owing)
    sheet.link = links.new()
    actor_mail.queue(edit tx, id, sheet.link, :retakes)
  }

  db.save_sheet(id, sheet)
  corrected
}

// Staff are told whether a new link will be mailed, going by whether retakes were owed as they were
// asked. That's none if the caller asked them nothing.
fn check_owes_as_seen(sheet: Sheet, was_owing: Bool?) {
  if was_owing is some(seen) and seen != (sheet.retakes.size > 0) {
    fail calls.invalid("This sheet has just changed. Look it over, and try again.")
  }
}

export query can_mail(_: Staff) -> Bool { delivery.is_set_up() }

export query is_mail_stuck(request: Request, staff: Staff, id: Text) -> Bool {
  queued = database.jobs()
  database.read(request, db => actor_mail.is_stuck(queued, access.sheet(db, staff, id)))
}

// For a link that has reached the wrong hands. An actor who owes retakes is mailed the new one.
export mutation replace_link(
  staff: Staff,
  edit db: State,
  edit tx: Tx,
  id: Text,
  seen: Seen<Contact>,
  was_owing: Bool? = none,
) {
  var sheet = access.sheet(db, staff, id)
  seen.check_unchanged(Contact(db, staff, id, sheet))
  check_owes_as_seen(sheet, was_owing)
  sheet.link = links.new()
  db.save_sheet(id, sheet)
  actor_mail.queue(edit tx, id, sheet.link, :retakes)
}

// For an address that isn't the actor's. It may have been mailed the link, so that's replaced too.
export mutation remove_email(staff: Staff, edit db: State, id: Text, seen: Seen<Contact>) {
  var sheet = access.sheet(db, staff, id)
  seen.check_unchanged(Contact(db, staff, id, sheet))
  sheet.email = none
  sheet.link = links.new()
  db.save_sheet(id, sheet)
}

export query may_delete(staff: Staff, db: State, id: Text) -> Bool {
  access.refusal_to_delete(db, staff, id) is none
}

// For junk, or a sheet that was sent twice.
export mutation delete_sheet(staff: Staff, edit db: State, id: Text, seen: Seen<Contact>) {
  seen.check_unchanged(Contact(db, staff, id, access.sheet(db, staff, id)))
  if access.refusal_to_delete(db, staff, id) is some(refusal) { fail refusal }
  _ = db.garments.remove_range(:under(id))
  for key in db.notes.all().under(id).keys() { db.notes.remove(key) }
  db.sheets.remove(id)
}
