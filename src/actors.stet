// All that can be done without an account: sending in a sheet, and opening and correcting it by its
// link.
import calls { CallError }
import email { Email }
import time
import server/backend { Tx }
import ../share/lengths { Length }
import ../share/measures { Entry, Measure }
import ./access
import ./entries { as_figures, is_fit_to_send, owes_the_rest, write_down }
import ./links
import ./sheet { ActorName, Part, Remark, Sheet, Status }
import ./state { Production, State }

// The form is public, so these limit what a stranger can make the server store.
pub const max_sheets_per_production = 300
const max_figures_per_line = 10

pub data OpenProduction { id: Text, title: Text, due: time.Date? }
pub data Actor { name: ActorName, part: Part, email: Email?, remarks: Remark }

// `message` is what the wardrobe said when it sent the line back.
pub data OwnLine { key measure: Measure, length: Length?, status: Status, message: Text }

pub data OwnSheet {
  production: Text,
  due: time.Date?,
  name: Text,
  part: Text,
  is_unsent: Bool,
  asks_for_remarks: Bool,
  lines: List<OwnLine>,
}

// Returns none for a closed production and an unknown one alike.
export query open_production(db: State, production_id: Text) -> OpenProduction? by anyone {
  claim succeeds
    and if db.productions.row(production_id) is some(saved) and saved.is_open {
      result == OpenProduction { id: production_id, title: saved.title, due: saved.due }
    } else {
      result is none
    }

  open = try access.open_production(db, production_id)
  OpenProduction { id: production_id, title: open.title, due: open.due }
}

// Returns the new sheet's link.
export mutation send_sheet(
  edit db: State,
  edit tx: Tx,
  production_id: Text,
  entries: List<Entry>,
  actor: Actor,
) -> Text by anyone {
  claim if succeeds {
    any id: Text {
      (old db).sheets.row(id) is none
        and db.sheets.differs_only_at(old db.sheets, id)
        and db.saved_sheet(id) is some(saved)
        and saved.link == result
        and saved.production_id == production_id
        and saved.figures == as_figures(entries, none, tx.now)
        and saved.accepted.size == 0
        and saved.retakes.size == 0
    }
  }

  claim succeeds
    == ((old db).productions.row(production_id)?.is_open == true
      and (old db).sheets.count_by(it => it.production, production_id) < 300
      and is_fit_to_send(entries))

  // The reply is a fresh link, and so can't be made from anyone's sheet.
  claim if succeeds { links.new() returned result }

  check_takes_sheets(db, production_id)
  Actor { name, part, email, remarks } = actor
  var sheet = Sheet { production_id, name, part, email, remarks, link: links.new() }
  write_down(edit sheet, entries, none, tx.now)
  db.add_sheet(tx.new_id(), sheet)
  sheet.link
}

fn check_takes_sheets(db: State, production_id: Str) {
  if db.productions.get(production_id)?.is_open != true {
    fail calls.invalid("This production is no longer taking sheets. Please contact the wardrobe.")
  }

  if db.sheets.count_by(it => it.production, production_id) >= max_sheets_per_production {
    fail calls.invalid("This production has no room for more sheets. Please contact the wardrobe.")
  }
}

export query own_sheet(db: State, link: Text) -> OwnSheet by anyone {
  claim succeeds == (access.find_by_link(db, link) is not none)
  claim if succeeds {
    access.find_by_link(db, link) is some((_, own))
      and result.lines.map(line => line.measure) == Measure.all
      and every line in result.lines { line.length == own.length(line.measure) }
  }

  (_, sheet) = access.sheet_by_link(db, link)
  OwnSheet(sheet, db.production_of(sheet))
}

fn OwnSheet.new(sheet: Sheet, production: Production) -> OwnSheet {
  OwnSheet {
    production: production.title,
    due: production.due,
    name: sheet.name,
    part: sheet.part,
    is_unsent: sheet.is_unsent(),
    asks_for_remarks: sheet.is_unsent() and sheet.remarks.is_blank(),
    lines: Measure.all.map(measure => OwnLine {
      measure,
      length: sheet.length(measure),
      status: sheet.status(measure),
      message: sheet.retakes.get(measure) else "",
    }),
  }
}

// Answers retakes, fills in blanks and makes corrections. Any sheet that has no remarks takes them,
// since staff may have entered its first figure while the actor was typing.
export mutation add_figures(
  edit db: State,
  edit tx: Tx,
  link: Text,
  entries: List<Entry>,
  remarks: Remark = "",
) by anyone {
  claim if succeeds {
    access.find_by_link(old db, link) is some((own_id, earlier))
      and db.saved_sheet(own_id) is some(later)
      and later.figures == earlier.figures + as_figures(entries, none, tx.now)
      and later.remarks == (if remarks.is_blank() { earlier.remarks } else { remarks })
      and identical(later, Sheet {
        ..earlier,
        figures: later.figures,
        retakes: later.retakes,
        remarks: later.remarks,
      })
      and owes_the_rest(earlier, entries, later)
  }

  // Any line can be corrected until it has ten figures, and a retake can always be answered.
  claim succeeds
    == (access.find_by_link(old db, link) is some((_, own))
      and is_fit_to_send(entries)
      and (remarks.is_blank() or own.remarks.is_blank())
      and every entry in entries {
        own.retakes.has(entry.measure) or own.figures.count(it => it.is_on(entry.measure)) < 10
      })

  // Whether or not it's refused, a link changes no sheet but its own, and nothing else.
  claim every other: Text {
    identical(db.sheets.row(other), (old db).sheets.row(other))
      or (old db).saved_sheet(other)?.link == link
  }

  claim identical(db, State { ..old db, sheets: db.sheets }) and identical(tx, old tx)
  claim if fails { identical(db, old db) }

  // What's saved, and any refusal, comes from that sheet alone.
  claim if access.find_by_link(old db, link) is some((own_id, own)) {
    if succeeds {
      identical(db.saved_sheet(own_id), some(with_answers(own, entries, remarks, tx.now)))
    } else {
      fails CallError(refusal)
        and with_answers(own, entries, remarks, tx.now) fails same
        and identical(refusal, same)
    }
  } else {
    fails CallError(refusal) and identical(refusal, access.unknown_link())
  }

  (id, found) = access.sheet_by_link(db, link)
  db.save_sheet(id, with_answers(found, entries, remarks, tx.now))
}

fn with_answers(take sheet: Sheet, entries: [Entry], remarks: Remark, now: Moment) -> Sheet {
  for entry in entries { check_has_room(sheet, entry.measure) }
  write_down(edit sheet, entries, none, now)
  if remarks.is_blank() { return sheet }
  if not sheet.remarks.is_blank() {
    fail calls.invalid(
      "Your sheet already has remarks, so nothing was saved. Tell the wardrobe these yourself, and empty that box to send your figures."
    )
  }

  Sheet { ..sheet, remarks }
}

// A retake can always be answered, since only staff can ask for one.
fn check_has_room(sheet: Sheet, measure: Measure) {
  is_full = sheet.figures.count(figure => figure.is_on(measure)) >= max_figures_per_line
  if is_full and sheet.status(measure) is not :sent_back {
    fail calls.invalid(
      "{measure.label} has been corrected too often. Ask the wardrobe to send it back to you."
    )
  }
}
