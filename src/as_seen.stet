// What staff saw of a sheet as they decided on the whole of it. An action is refused if that's out
// of date:
//
//   Action                            Refused by a change to
//   Replace link                      the Outline, or whether retakes are owed
//   Wrong email, Delete this sheet    the Outline
//   Edit name, part or email          those three, or for a new email, whether retakes are owed
//   Merge them                        either sheet's Version
import calls
import server/backend { Staff }
import ../share/measures { Measure }
import ./access
import ./contact { Contact }
import ./sheet { Sheet }
import ./state { State }

// `strikings` counts its strikings out and puttings back. Nothing else can change without those.
pub data StruckGarment { name: Text, strikings: Int }

// All that deleting the sheet would erase.
pub data Contents {
  figure_count: Int,
  removed_count: Int,  // or a removal and a new figure would cancel out
  note_ids: List<Text>,
  struck_out: List<StruckGarment>,
}

fn Contents.new(db: State, staff: Staff, id: Str, sheet: Sheet) -> Contents {
  Contents {
    figure_count: sheet.figures.count(it => not it.is_removed),
    removed_count: sheet.figures.count(it => it.is_removed),
    note_ids: db.notes.all().under(id).keys().map(key => key.1),
    struck_out: access.garments_of(db, staff, id)
      .filter(((_, it)) => it.is_struck_out())
      .map(((_, it)) => StruckGarment { name: it.name, strikings: it.strikings.size }),
  }
}

// Whose sheet it is, and what's on it. It has nothing of what's accepted or sent back.
pub data Outline { contact: Contact, contents: Contents }

pub fn Outline.new(db: State, staff: Staff, id: Str, sheet: Sheet) -> Outline {
  Outline { contact: Contact(sheet), contents: Contents(db, staff, id, sheet) }
}

export query outline(staff: Staff, db: State, id: Text) -> Outline {
  Outline(db, staff, id, access.sheet(db, staff, id))
}

// Staff are told whether a new link will be mailed, going by whether retakes were owed as they were
// asked. That's kept out of the Outline, since it has no bearing on the other actions.
pub fn check_owing(sheet: Sheet, owed_retakes: Bool) {
  if owed_retakes != (sheet.retakes.size > 0) {
    fail calls.invalid("This sheet has just changed. Look it over, and try again.")
  }
}

// All that can change about a sheet, its notes and its garments. A garment's record only grows, so
// `record_sizes` has just the number of entries in each. Remarks only ever come with a figure, or
// with a merge's note.
pub data Version {
  contact: Contact,
  contents: Contents,
  part: Text,
  accepted: List<Int>,
  retakes: List<Text?>,
  record_sizes: List<Int>,
}

pub fn Version.new(db: State, staff: Staff, id: Str, sheet: Sheet) -> Version {
  Version {
    contact: Contact(sheet),
    contents: Contents(db, staff, id, sheet),
    part: sheet.part,
    accepted: sheet.accepted.keys().sorted(),
    retakes: Measure.all.map(measure => sheet.retakes.get(measure)),
    record_sizes: access.garments_of(db, staff, id)
      .map(((_, it)) => it.settlements.size + it.strikings.size),
  }
}
