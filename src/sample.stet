// A sample production, with a sheet at each stage of the work.
import calls
import time
import server/backend { Staff, Tx }
import ../share/lengths { Length }
import ../share/measures { Entry, Measure }
import ./access
import ./cutting
import ./entries { write_down }
import ./links
import ./roles
import ./sample_cast { Player, feste, malvolio, olivia, orsino, toby, viola }
import ./sheet { Sheet }
import ./state { Note, Production, State }

const title = "Twelfth Night (sample)"

export query may_load(staff: Staff, db: State) -> Bool {
  roles.with_rank(staff.role) is :admin and not is_loaded(db, staff)
}

// Returns the production's id.
export mutation load(staff: Staff, edit db: State, edit tx: Tx) -> Text {
  roles.check_at_least(staff.role, :admin)
  if is_loaded(db, staff) {
    fail calls.invalid("The sample production has already been loaded.")
  }

  id = tx.new_id()
  db.productions.insert(id, Production {
    title,
    due: time.date(tx.now).plus_days(10),
    is_open: true,
  })

  db.add_sheet(tx.new_id(), sent_in(orsino, id, tx.now - 3h))
  db.add_sheet(tx.new_id(), sent_in(toby, id, tx.now - 26h))
  db.add_sheet(tx.new_id(), checked(sent_in(feste, id, tx.now - 50h), []))
  db.add_sheet(
    tx.new_id(),
    checked(sent_in(malvolio, id, tx.now - 75h), [:neck, :rise, :inside_leg]),
  )
  add_olivia(staff, edit db, edit tx, id)
  add_viola(staff, edit db, edit tx, id)
  id
}

fn is_loaded(db: State, staff: Staff) -> Bool {
  access.productions(db, staff).any(((_, production)) => production.title == title)
}

// Nobody in the sample has an email address, so trying it out mails nobody.
fn sent_in(player: Player, production_id: Str, at: Moment) -> Sheet {
  Player { name, part, remarks, .. } = player
  var sheet = Sheet { production_id, name, part, email: none, remarks, link: links.new() }
  write_down(edit sheet, player.entries(), none, at)
  sheet
}

// Sends some lines back, and accepts the rest.
fn checked(take sheet: Sheet, to_retake: [Measure]) -> Sheet {
  for number in 0..sheet.figures.size {
    measure = sheet.figures[number].measure
    if to_retake.has(measure) {
      sheet.retakes[measure] = "Please use the inch side of the tape, and ask someone to help."
    } else {
      sheet.accepted.add(number)
    }
  }

  sheet
}

fn add_olivia(staff: Staff, edit db: State, edit tx: Tx, production_id: Str) {
  id = tx.new_id()
  db.add_sheet(id, checked(sent_in(olivia, production_id, tx.now - 120h), []))
  gown = first_figures([:chest, :waist, :nape_to_waist, :waist_to_floor])
  cutting.record(staff, edit db, edit tx, id, gown, "Mourning gown")
}

// Her waist has been corrected, which flags two of her three garments.
fn add_viola(staff: Staff, edit db: State, edit tx: Tx, production_id: Str) {
  id = tx.new_id()
  var sheet = checked(sent_in(viola, production_id, tx.now - 144h), [])
  waist = Entry { measure: :waist, length: Length { thousandths: 29_000, unit: :inches } }
  write_down(edit sheet, [waist], none, tx.now)
  db.add_sheet(id, sheet)

  doublet = first_figures([:chest, :waist, :whole_arm])
  cutting.record(staff, edit db, edit tx, id, doublet, "Doublet")
  cutting.record(staff, edit db, edit tx, id, first_figures([:waist, :hips, :rise]), "Breeches")
  cutting.record(staff, edit db, edit tx, id, first_figures([:head]), "Page's cap")
  text = "Has to pass for Sebastian. There's an inch to let out in the doublet's side seams."
  db.add_note(id, tx.new_id(), Note { text, author_id: staff.id, at: tx.now })
}

// On a sheet that came in with no blanks, the first figures are numbered in the order of the lines.
fn first_figures(measures: [Measure]) -> List<Int> { measures.map(measure => Int(measure)) }
