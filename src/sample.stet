// A sample production, with a sheet at each stage of the work.
import calls
import time
import server/backend { Staff, Tx }
import ../share/lengths { Length }
import ../share/measures { Entry, Measure }
import ./access
import ./cutting
import ./entries { write_down }
import ./links
import ./roles
import ./sample_cast { Player, feste, malvolio, olivia, orsino, toby, viola }
import ./sheet { Sheet }
import ./state { Note, Production, State }

const title = "Twelfth Night (sample)"

export query may_load(staff: Staff, db: State) -> Bool {
  roles.with_rank(staff.role) is :admin and not is_loaded(db, staff)
}

// Returns the production's id.
export mutation load(staff: Staff, edit db: State, edit tx: Tx) -> Text {
  roles.check_at_least(staff.role, :admin)
  if is_loaded(db, staff) {
    fail calls.invalid("The sample production has already been loaded.")
  }

  id = tx.new_id()
  db.productions.insert(id, Production {
    title,
    due: time.date(tx.now).plus_days(10),
    is_open: true,
  })

  (olivia_id, viola_id) = add_cast(edit db, edit tx, id)
  add_garments(staff, edit db, edit tx, olivia_id, viola_id)
  text = "Has to pass for Sebastian. There's an inch to let out in the doublet's side seams."
  db.add_note(viola_id, tx.new_id(), Note { text, author_id: staff.id, at: tx.now })
  id
}

// Returns the ids of Olivia's sheet and Viola's.
fn add_cast(edit db: State, edit tx: Tx, production_id: Str) -> (Text, Text) {
  // It only adds sheets, which is all that the store's rules need to know.
  claim identical(db, State { ..old db, sheets: db.sheets })
  claim every id: Text {
    identical(db.sheets.row(id), (old db).sheets.row(id))
      or ((old db).sheets.row(id) is none and db.saved_sheet(id) is not none)
  }

  (olivia_id, viola_id) = (tx.new_id(), tx.new_id())
  db.add_sheet(olivia_id, checked(sent_in(olivia, production_id, tx.now - 120h), []))
  db.add_sheet(viola_id, violas_sheet(production_id, tx.now))
  others = [
    checked(sent_in(malvolio, production_id, tx.now - 75h), [:neck, :rise, :inside_leg]),
    checked(sent_in(feste, production_id, tx.now - 50h), []),
    sent_in(toby, production_id, tx.now - 26h),
    sent_in(orsino, production_id, tx.now - 3h),
  ]
  for sheet in others { db.add_sheet(tx.new_id(), sheet) }
  (olivia_id, viola_id)
}

fn add_garments(staff: Staff, edit db: State, edit tx: Tx, olivia_id: Text, viola_id: Text) {
  claim if succeeds { db.only_adds_true_cuts(old db) }
  claim identical(db, State { ..old db, garments: db.garments })

  for cut in sample_cast.cuts {
    sheet_id = if cut.part == viola.part { viola_id } else { olivia_id }
    cutting.record(staff, edit db, edit tx, sheet_id, first_figures(cut.measures), cut.garment)
  }
}

fn is_loaded(db: State, staff: Staff) -> Bool {
  access.productions(db, staff).any(((_, production)) => production.title == title)
}

// Nobody in the sample has an email address, so trying it out mails nobody.
fn sent_in(player: Player, production_id: Str, at: Moment) -> Sheet {
  Player { name, part, remarks, .. } = player
  var sheet = Sheet { production_id, name, part, email: none, remarks, link: links.new() }
  write_down(edit sheet, player.entries(), none, at)
  sheet
}

// Sends some lines back, and accepts the rest.
fn checked(take sheet: Sheet, to_retake: [Measure]) -> Sheet {
  for number in 0..sheet.figures.size {
    measure = sheet.figures[number].measure
    if to_retake.has(measure) {
      sheet.retakes[measure] = "Please use the inch side of the tape, and ask someone to help."
    } else {
      sheet.accepted.add(number)
    }
  }

  sheet
}

// Her waist has been corrected, which flags two of her three garments.
fn violas_sheet(production_id: Str, now: Moment) -> Sheet {
  var sheet = checked(sent_in(viola, production_id, now - 144h), [])
  waist = Entry { measure: :waist, length: Length { thousandths: 29_000, unit: :inches } }
  write_down(edit sheet, [waist], none, now)
  sheet
}

// On a sheet that came in with no blanks, the first figures are numbered in the order of the lines.
fn first_figures(measures: [Measure]) -> List<Int> { measures.map(measure => Int(measure)) }
