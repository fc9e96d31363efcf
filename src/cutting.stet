// Recording what each garment was cut from, and dealing with its flags.
import calls { Seen }
import server/backend { Now, Staff, Tx }
import ../share/lengths { Length }
import ../share/measures { Entry, Measure }
import ./access
import ./account
import ./doubts
import ./garment {
  Flag, Garment, GarmentName, Remedy, Settlement, Striking, Stroke, UsedFigure,
  settling_clears_flags,
}
import ./roles { Role }
import ./sheet { Figure, Sheet }
import ./state { State }

pub data ShownSettlement {
  measure: Measure,
  length: Length,
  remedy: Remedy,
  settled_by: Text,
  at: Moment,
}

pub data ShownStriking { stroke: Stroke, made_by: Text, at: Moment }

pub data ShownGarment {
  key id: Text,
  sheet_id: Text,
  actor: Text,
  name: Text,
  cut_from: List<Entry>,
  cut_by: Text,
  cut_at: Moment,
  flags: List<Flag>,
  out_for_retake: List<Measure>,
  settlements: List<ShownSettlement>,
  strikings: List<ShownStriking>,
  is_struck_out: Bool,
}

export query for_sheet(staff: Staff, db: State, id: Text) -> List<ShownGarment> {
  shown_garments(db, staff, id, access.sheet(db, staff, id)).sorted_by(it => it.is_struck_out)
}

export query for_production(staff: Staff, db: State, id: Text) -> List<ShownGarment> {
  access.sheets_in(db, staff, id)
    .flat_map(((sheet_id, sheet)) => shown_garments(db, staff, sheet_id, sheet))
    .filter(it => not it.is_struck_out)
}

fn shown_garments(db: State, staff: Staff, sheet_id: Str, sheet: Sheet) -> List<ShownGarment> {
  access.garments_of(db, staff, sheet_id)
    .map(((id, garment)) => shown_garment(db, sheet_id, sheet, id, garment))
}

fn shown_garment(
  db: State,
  sheet_id: Str,
  sheet: Sheet,
  id: Str,
  garment: Garment,
) -> ShownGarment {
  ShownGarment {
    id,
    sheet_id,
    actor: sheet.name,
    name: garment.name,
    cut_from: garment.cut_from.map(used => Entry { measure: used.measure, length: used.length }),
    cut_by: account.name_of(db, garment.cut_by),
    cut_at: garment.cut_at,
    flags: garment.flags(sheet),
    out_for_retake: garment.out_for_retake(sheet),
    settlements: garment.settlements.map(settlement => shown_settlement(db, settlement)),
    strikings: garment.strikings.map(striking => shown_striking(db, striking)),
    is_struck_out: garment.is_struck_out(),
  }
}

fn shown_settlement(db: State, settlement: Settlement) -> ShownSettlement {
  Settlement { measure, length, remedy, settled_by, at } = settlement
  ShownSettlement { measure, length, remedy, settled_by: account.name_of(db, settled_by), at }
}

fn shown_striking(db: State, striking: Striking) -> ShownStriking {
  Striking { stroke, made_by, at } = striking
  ShownStriking { stroke, made_by: account.name_of(db, made_by), at }
}

// `numbers` says which figures were used. A cut may be recorded after one of them has been
// corrected, and the garment is then flagged from the start.
export mutation record(
  staff: Staff,
  edit db: State,
  edit tx: Tx,
  sheet_id: Text,
  numbers: List<Int>,
  name: GarmentName,
) {
  // It keeps every figure that was ticked, since one that's left out would never flag it.
  claim before State.add_garment(_, owner, _, added) {
    owner == sheet_id and added.cut_from.map(used => used.number) == numbers
  }

  claim if succeeds {
    any id: Text {
      (old db).garments.row((sheet_id, id)) is none
        and db.garments.differs_only_at(old db.garments, (sheet_id, id))
        and db.saved_garment(sheet_id, id) is some(saved)
        and saved.cut_from.map(used => used.number) == numbers
    }
  }

  cut_from = figures_to_cut_from(access.sheet(db, staff, sheet_id), numbers)
  db.add_garment(sheet_id, tx.new_id(), Garment {
    name,
    cut_from,
    cut_by: staff.id,
    cut_at: tx.now,
  })
}

fn figures_to_cut_from(sheet: Sheet, numbers: [Int]) -> List<UsedFigure> {
  claim if succeeds { state.may_cut_from(sheet, result) }
  claim if succeeds { result.map(used => used.number) == numbers }

  if numbers.is_empty() { fail calls.invalid("Tick at least one figure.") }
  var cut_from = List<UsedFigure>()
  for number in numbers {
    Figure { measure, length, is_removed: false, .. } =
      sheet.figures.get(number) else fail calls.invalid("That figure isn't on this sheet.")
    if not sheet.accepted.has(number) {
      fail calls.invalid("{measure.label} has to be accepted before anything is cut from it.")
    }

    if cut_from.any(used => used.measure == measure) {
      fail calls.invalid("Tick only one figure for {measure.label.lower_ascii()}.")
    }

    cut_from.push(UsedFigure { number, measure, length })
  }

  cut_from
}

// A flag whose line isn't accepted.
pub data DoubtfulFlag { flag: Flag, is_circled: Bool, is_sent_back: Bool }

// The page asks as a remedy is pressed, since a line can fall into doubt while its flag stays the
// same.
export query doubtful_flags(
  staff: Staff,
  db: State,
  sheet_id: Text,
  id: Text,
) -> List<DoubtfulFlag> {
  sheet = access.sheet(db, staff, sheet_id)
  in_doubt(sheet, access.garment(db, staff, sheet_id, id).flags(sheet))
}

fn in_doubt(sheet: Sheet, flags: [Flag]) -> List<DoubtfulFlag> {
  // Cloth never follows a figure that isn't accepted without a question.
  claim every flag in flags {
    sheet.status(flag.measure) is :accepted or any asked in result { asked.flag == flag }
  }

  claim every asked in result {
    flags.has(asked.flag)
      and sheet.status(asked.flag.measure) is not :accepted
      and asked.is_circled == doubts.is_circled(sheet, asked.flag.measure)
      and asked.is_sent_back == sheet.retakes.has(asked.flag.measure)
  }

  flags.filter(flag => sheet.status(flag.measure) is not :accepted).map(flag => DoubtfulFlag {
    flag,
    is_circled: doubts.is_circled(sheet, flag.measure),
    is_sent_back: sheet.status(flag.measure) is :sent_back,
  })
}

// This settles only the flags that were seen, so it can't hide a correction that has come in since.
export mutation settle(
  staff: Staff,
  edit db: State,
  now: Now,
  sheet_id: Text,
  id: Text,
  seen: Seen<List<Flag>>,
  remedy: Remedy,
) {
  // It records the remedy that was pressed, once for each flag that was seen, and for that length.
  claim if succeeds {
    (old db).saved_garment(sheet_id, id) is some(earlier)
      and db.saved_garment(sheet_id, id) is some(later)
      and later.cut_from == earlier.cut_from
      and later.strikings == earlier.strikings
      and later.settlements == earlier.settlements + as_settled(seen.value, remedy, staff.id, now)
  }

  // The garment is then no longer flagged.
  claim if succeeds {
    db.saved_garment(sheet_id, id) is some(settled)
      and db.saved_sheet(sheet_id) is some(source)
      and settled.flags(source).is_empty()
  }

  // For staff, it goes through exactly when there are flags, and they're the ones that were seen.
  claim succeeds
    == ((old db).saved_garment(sheet_id, id) is some(flagged)
      and (old db).saved_sheet(sheet_id) is some(source)
      and seen.value == flagged.flags(source)
      and not seen.value.is_empty()
      and staff.role >= Role.staff.rank())

  claim if succeeds { db.garments.differs_only_at(old db.garments, (sheet_id, id)) }

  var garment = access.garment(db, staff, sheet_id, id)
  spec unsettled = garment
  sheet = access.sheet(db, staff, sheet_id)
  flags = garment.flags(sheet)
  seen.check_unchanged(
    flags,
    message: "This garment's flags have just changed. Look them over, and try again.",
  )
  if flags.is_empty() { fail calls.invalid("This garment isn't flagged.") }
  for flag in flags {
    garment.settlements.push(Settlement {
      measure: flag.measure,
      length: flag.now,
      remedy,
      settled_by: staff.id,
      at: now,
    })
  }

  proof settling_clears_flags(unsettled, as_settled(flags, remedy, staff.id, now), garment, sheet)
  db.save_garment(sheet_id, id, garment)
}

spec fn as_settled(flags: [Flag], remedy: Remedy, settled_by: Text, at: Moment) -> [Settlement] {
  flags.map(flag => Settlement { measure: flag.measure, length: flag.now, remedy, settled_by, at })
}

// Strikes out a garment that was recorded by mistake, or puts it back. What was seen has its whole
// record, so a late request can't undo a newer one.
export mutation strike(
  staff: Staff,
  edit db: State,
  now: Now,
  sheet_id: Text,
  id: Text,
  seen: Seen<ShownGarment>,
  stroke: Stroke,
) {
  // It adds one line to the record, and changes nothing else about any garment.
  claim if succeeds {
    (old db).saved_garment(sheet_id, id) is some(earlier)
      and db.saved_garment(sheet_id, id) is some(later)
      and later.strikings == earlier.strikings + [Striking { stroke, made_by: staff.id, at: now }]
      and later.is_struck_out() == (stroke is :struck_out)
      and identical(later, Garment { ..earlier, strikings: later.strikings })
      and db.garments.differs_only_at(old db.garments, (sheet_id, id))
  }

  var garment = access.garment(db, staff, sheet_id, id)
  seen.check_unchanged(shown_garment(db, sheet_id, access.sheet(db, staff, sheet_id), id, garment))
  if garment.is_struck_out() == (stroke is :struck_out) {
    fail calls.invalid("That has already been done.")
  }

  garment.strikings.push(Striking { stroke, made_by: staff.id, at: now })
  db.save_garment(sheet_id, id, garment)
}
