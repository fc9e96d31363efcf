// Merging a sheet into another, once staff have seen what that will do.
import calls { Seen }
import server/backend { Staff, Tx }
import ../share/lengths { Length }
import ../share/measures { Measure }
import ./access
import ./actor_mail
import ./as_seen { Version }
import ./garment { Flag, Garment }
import ./merger { combine }
import ./sheet { Sheet }
import ./state { Note, State }

pub data LineChange { key measure: Measure, was: Length?, now: Length }
pub data GarmentFlag { garment: Text, flag: Flag }

pub data Preview {
  kept: Version,
  other: Version,
  changes: List<LineChange>,
  raised: List<GarmentFlag>,
  cleared: List<GarmentFlag>,
}

export query preview(staff: Staff, db: State, kept_id: Text, other_id: Text) -> Preview {
  (kept, other) = mergeable(db, staff, kept_id, other_id)
  merged = combine(kept, other)
  garments = access.garments_of(db, staff, kept_id).map(((_, garment)) => garment)
  Preview {
    kept: Version(db, staff, kept_id, kept),
    other: Version(db, staff, other_id, other),
    changes: Measure.all.filter_map(measure => line_change(kept, merged, measure)),
    raised: garments.flat_map(garment => named(garment, raised(garment, kept, merged))),
    cleared: garments.flat_map(garment => named(garment, cleared(garment, kept, merged))),
  }
}

// Returns the kept sheet and the other.
fn mergeable(db: State, staff: Staff, kept_id: Str, other_id: Str) -> (Sheet, Sheet) {
  (kept, other) = (access.sheet(db, staff, kept_id), access.sheet(db, staff, other_id))
  if kept_id == other_id { fail calls.invalid("A sheet can't be merged into itself.") }
  if kept.production_id != other.production_id {
    fail calls.invalid("Only sheets of the same production can be merged.")
  }

  if db.garments.count_under(other_id) > 0 {
    fail calls.invalid(
      "Garments were cut from {other.name}'s sheet, so it can only be the one that's kept."
    )
  }

  (kept, other)
}

fn line_change(before: Sheet, after: Sheet, measure: Measure) -> LineChange? {
  claim (result is not none)
    == (after.length(measure) is some(later)
      and (if before.length(measure) is some(earlier) {
        earlier.nanometers() != later.nanometers()
      }))

  (was, now) = (before.length(measure), try after.length(measure))
  if was?.nanometers() == now.nanometers() { return none }
  LineChange { measure, was, now }
}

// This includes a flag that was already up, if it will give another length.
fn raised(garment: Garment, before: Sheet, after: Sheet) -> List<Flag> {
  // No garment gains a flag that the preview didn't give.
  claim every flag in garment.flags(after) {
    result.has(flag) or any earlier in garment.flags(before) { earlier.measure == flag.measure }
  }

  garment.flags(after).filter(flag => line_change(before, after, flag.measure) is not none)
}

fn cleared(garment: Garment, before: Sheet, after: Sheet) -> List<Flag> {
  left = garment.flags(after)
  garment.flags(before).filter(flag => left.all(it => it.measure != flag.measure))
}

fn named(garment: Garment, flags: [Flag]) -> List<GarmentFlag> {
  flags.map(flag => GarmentFlag { garment: garment.name, flag })
}

// The other sheet's link goes with it, since anyone could have sent that sheet.
export mutation merge(
  staff: Staff,
  edit db: State,
  edit tx: Tx,
  kept_id: Text,
  other_id: Text,
  seen: Seen<Preview>,
) {
  claim if succeeds {
    (old db).saved_sheet(kept_id) is some(ours)
      and (old db).saved_sheet(other_id) is some(theirs)
      and ours.production_id == theirs.production_id
      and identical(db.saved_sheet(kept_id), some(combine(ours, theirs)))
      and db.sheets.row(other_id) is none
  }

  // No sheet takes on the other link. The store refuses two sheets with one link, so it's dead.
  claim every id: Text {
    if succeeds and db.saved_sheet(id) is some(left) { (old db).saved_sheet(id)?.link == left.link }
  }

  // No other sheet changes, and nor does any garment. None is left without its sheet.
  claim every id: Text {
    id == kept_id or id == other_id or identical(db.sheets.row(id), (old db).sheets.row(id))
  }

  claim identical(db.garments, old db.garments)
  claim if succeeds { db.garments.count_under(other_id) == 0 }

  // Every note is still there, and the other sheet's are on the kept one.
  claim if succeeds { has_moved_notes(old db, db, other_id, kept_id) }

  claim if succeeds { seen.value == preview(staff, old db, kept_id, other_id) }

  seen.check_unchanged(
    preview(staff, db, kept_id, other_id),
    message: "One of these sheets has just changed. Look this over, and try again.",
  )
  (kept, other) = mergeable(db, staff, kept_id, other_id)
  db.sheets.remove(other_id)
  db.save_sheet(kept_id, combine(kept, other))
  move_notes(edit db, staff, other_id, kept_id)
  db.add_note(kept_id, tx.new_id(), Note {
    text: record_of(other),
    author_id: staff.id,
    at: tx.now,
  })

  actor_mail.queue(edit tx, kept_id, kept.link, :merge)
}

// A note keeps its id, and so its place among the others.
fn move_notes(edit db: State, staff: Staff, from: Text, to: Text) {
  proved require from != to
  claim identical(db, State { ..old db, notes: db.notes })
  claim if succeeds { has_moved_notes(old db, db, from, to) }

  spec before = db
  moving = access.notes_on(db, staff, from)
  for done, (id, note) in moving {
    invariant every i in 0..done { db.saved_note(to, moving[i].0) == moving[i].1 }
    invariant every key: (Text, Text) {
      key.0 == from
        or before.notes.row(key) is none
        or identical(db.notes.row(key), before.notes.row(key))
    }

    db.notes.remove((from, id))
    db.add_note(to, id, note)
  }
}

spec fn has_moved_notes(before: State, after: State, from: Text, to: Text) -> Bool {
  every key: (Text, Text) {
    if before.saved_note(key.0, key.1) is some(written) {
      after.saved_note(if key.0 == from { to } else { key.0 }, key.1) == written
    }
  }
}

// The longest name, address and remarks still fit in a note.
fn record_of(other: Sheet) -> Text {
  address = other.email.map(it => "{it}") else "no email"
  remarks = if other.remarks.is_blank() { "" } else { " Its remarks were “{other.remarks}”" }
  "Merged in the sheet of {other.name} ({address}).{remarks}"
}
