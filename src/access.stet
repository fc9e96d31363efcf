// Who may see what. Queries and mutations get their rows from these functions.
import calls
import server/backend { Staff }
import server/private_rows
import ./garment { Garment }
import ./links
import ./roles { Role }
import ./sheet { Sheet }
import ./state { Note, Production, State }

// ## For staff
// Only the server can make a Staff, and only for someone who's signed in.

// Without its link, this is the only way to look inside a sheet, or at its garments and notes. The
// server has already tested the rank, but a proof can't see that.
fn reader_for(staff: Staff, sheet_id: Str) -> private_rows.Reader {
  claim succeeds == (staff.role >= Role.staff.rank())
  claim if succeeds { staff.role > Role.member.rank() and result.owner == sheet_id }

  roles.check_at_least(staff.role, :staff)
  private_rows.read_as(sheet_id)
}

pub fn production(db: State, _staff: Staff, id: Str) -> Production {
  db.productions.get(id) else fail calls.not_found("That production can't be found.")
}

// Every production and its id, newest first.
pub fn productions(db: State, _staff: Staff) -> List<(Text, Production)> {
  db.productions.all().reversed().to_list()
}

pub fn sheet(db: State, staff: Staff, id: Str) -> Sheet {
  stored = db.sheets.get(id)
    else fail calls.not_found("That sheet can't be found. It may have been deleted or merged.")
  stored.read(reader_for(staff, id)) else panic("a sheet is its own owner")
}

// A production's sheets and their ids, oldest first.
pub fn sheets_in(db: State, staff: Staff, production_id: Str) -> List<(Text, Sheet)> {
  claim if succeeds {
    every (id, found) in result { identical(db.saved_sheet(id), some(found)) }
  }

  var sheets = List<(Text, Sheet)>()
  for id in db.sheets.all_with_key(it => it.production, production_id).keys() {
    sheets.push((id, sheet(db, staff, id)))
  }

  sheets
}

pub fn garment(db: State, staff: Staff, sheet_id: Str, id: Str) -> Garment {
  stored = db.garments.get((sheet_id, id)) else fail calls.not_found("That garment can't be found.")
  stored.read(reader_for(staff, sheet_id)) else panic("a garment's owner is its sheet")
}

// A sheet's garments and their ids, oldest first, including those that are struck out.
pub fn garments_of(db: State, staff: Staff, sheet_id: Str) -> List<(Text, Garment)> {
  claim if succeeds {
    (every (id, cut) in result { db.saved_garment(sheet_id, id) == cut }) and every id: Text {
      if db.saved_garment(sheet_id, id) is not none {
        any found in result { found.0 == id }
      }
    }
  }

  db.garments.all().under(sheet_id).keys().map(((_, id)) => (id, garment(db, staff, sheet_id, id)))
}

// Why this member of staff can't delete a sheet, or none if they can.
pub fn refusal_to_delete(db: State, staff: Staff, sheet_id: Str) -> calls.CallError? {
  garments = garments_of(db, staff, sheet_id)
  if garments.any(((_, it)) => not it.is_struck_out()) {
    return calls.invalid("Garments were cut from this sheet, so it has to be kept.")
  }

  if garments.is_empty() or staff.role >= Role.admin.rank() { return none }
  calls.forbidden("Only an admin can delete a sheet that has struck-out garments.")
}

// A sheet's notes and their ids, oldest first.
pub fn notes_on(db: State, staff: Staff, sheet_id: Str) -> List<(Text, Note)> {
  claim if succeeds {
    (every (id, note) in result { db.saved_note(sheet_id, id) == note }) and every id: Text {
      if db.saved_note(sheet_id, id) is not none {
        any found in result { found.0 == id }
      }
    }
  }

  reader = reader_for(staff, sheet_id)
  db.notes.all()
    .under(sheet_id)
    .to_list()
    .filter_map(((key, stored)) => some((key.1, copy try stored.read(reader))))
}

// ## Without an account

// The production that a form's address is for. Its id can't be guessed, and only staff are told it.
pub fn open_production(db: State, id: Str) -> Production? {
  found = try db.productions.get(id)
  if found.is_open { found } else { none }
}

// The one sheet that a link opens, and its id.
pub fn find_by_link(db: State, link: Str) -> (Text, Sheet)? {
  claim if result is some((opened_id, opened)) {
    opened.link == link and identical(db.saved_sheet(opened_id), some(opened))
  }

  claim every own_id: Text {
    if db.saved_sheet(own_id)?.link == link {
      result is some((opened_id, _)) and opened_id == own_id
    }
  }

  (id, stored) = try db.sheets.find(it => it.link, links.fingerprint(link))
  found = try stored.read(private_rows.read_as(id))
  if found.link == link { (id, found) } else { none }
}

pub fn sheet_by_link(db: State, link: Str) -> (Text, Sheet) {
  find_by_link(db, link) else fail unknown_link()
}

pub fn unknown_link() -> calls.CallError {
  calls.not_found("This link doesn't open a sheet. Ask the wardrobe for a new one.")
}
