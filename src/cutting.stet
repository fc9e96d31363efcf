// Recording what each garment was cut from, and dealing with its flags.
import calls { Seen }
import server/backend { Now, Staff, Tx }
import ../share/lengths { Length }
import ../share/measures { Entry, Measure }
import ./access
import ./account
import ./decisions
import ./garment { Flag, Garment, GarmentName, Remedy, Settlement, UsedFigure }
import ./review { Standing }
import ./sheet { Sheet }
import ./state { State }

pub data ShownSettlement {
  measure: Measure,
  length: Length,
  remedy: Remedy,
  settled_by: Text,
  at: Moment,
}

pub data ShownGarment {
  key id: Text,
  sheet_id: Text,
  actor: Text,
  name: Text,
  cut_from: List<Entry>,
  cut_by: Text,
  cut_at: Moment,
  flags: List<Flag>,
  settlements: List<ShownSettlement>,
}

export query for_sheet(staff: Staff, db: State, id: Text) -> List<ShownGarment> {
  shown_garments(db, staff, id, access.sheet(db, staff, id))
}

export query for_production(staff: Staff, db: State, id: Text) -> List<ShownGarment> {
  access.sheets_in(db, staff, id)
    .flat_map(((sheet_id, sheet)) => shown_garments(db, staff, sheet_id, sheet))
}

fn shown_garments(db: State, staff: Staff, sheet_id: Str, sheet: Sheet) -> List<ShownGarment> {
  access.garments_of(db, staff, sheet_id).map(((id, garment)) => ShownGarment {
    id,
    sheet_id,
    actor: sheet.name,
    name: garment.name,
    cut_from: garment.cut_from.map(used => Entry { measure: used.measure, length: used.length }),
    cut_by: account.name_of(db, garment.cut_by),
    cut_at: garment.cut_at,
    flags: garment.flags(sheet),
    settlements: garment.settlements.map(settlement => shown_settlement(db, settlement)),
  })
}

fn shown_settlement(db: State, settlement: Settlement) -> ShownSettlement {
  Settlement { measure, length, remedy, settled_by, at } = settlement
  ShownSettlement { measure, length, remedy, settled_by: account.name_of(db, settled_by), at }
}

export mutation record(
  staff: Staff,
  edit db: State,
  edit tx: Tx,
  sheet_id: Text,
  seen: Seen<List<Standing>>,
  name: GarmentName,
) {
  lines = decisions.unchanged(access.sheet(db, staff, sheet_id), seen)
  cut_garment(staff, edit db, edit tx, sheet_id, name, lines.map(line => line.measure))
}

pub fn cut_garment(
  staff: Staff,
  edit db: State,
  edit tx: Tx,
  sheet_id: Str,
  name: GarmentName,
  measures: [Measure],
) {
  sheet = access.sheet(db, staff, sheet_id)
  cut_from = measures.map(measure => figure_to_cut_from(sheet, measure))
  db.add_garment(sheet_id, tx.new_id(), Garment {
    name,
    cut_from,
    cut_by: staff.id,
    cut_at: tx.now,
  })
}

fn figure_to_cut_from(sheet: Sheet, measure: Measure) -> UsedFigure {
  if sheet.status(measure) is :accepted and sheet.newest(measure) is some(number) {
    return UsedFigure { number, measure, length: sheet.figures[number].length }
  }

  fail calls.invalid("{measure.label} has to be accepted before anything is cut from it.")
}

// This settles only the flags that were seen, so it can't hide a correction that has come in since.
export mutation settle(
  staff: Staff,
  edit db: State,
  now: Now,
  sheet_id: Text,
  id: Text,
  seen: Seen<List<Flag>>,
  remedy: Remedy,
) {
  var garment = access.garment(db, staff, sheet_id, id)
  flags = garment.flags(access.sheet(db, staff, sheet_id))
  seen.check_unchanged(
    flags,
    message: "This garment's flags have just changed. Look them over, and try again.",
  )
  if flags.is_empty() { fail calls.invalid("This garment isn't flagged.") }
  for flag in flags {
    garment.settlements.push(Settlement {
      measure: flag.measure,
      length: flag.now,
      remedy,
      settled_by: staff.id,
      at: now,
    })
  }

  db.save_garment(sheet_id, id, garment)
}

// For a garment that was recorded by mistake. The figures stay on the sheet.
export mutation remove(
  staff: Staff,
  edit db: State,
  sheet_id: Text,
  id: Text,
  seen: Seen<List<Flag>>,
) {
  garment = access.garment(db, staff, sheet_id, id)
  seen.check_unchanged(garment.flags(access.sheet(db, staff, sheet_id)))
  db.garments.remove((sheet_id, id))
}
