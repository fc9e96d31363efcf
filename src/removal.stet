// Removing a figure that was entered by mistake, once staff have seen what that will leave.
import calls { Seen }
import server/backend { Staff }
import ../share/lengths { Length }
import ../share/measures { Measure }
import ./access
import ./roles { Role }
import ./state { State }
import ./sheet { Figure, Sheet }

// `next` is what the line will read. `ever_given` counts its figures, even removed ones, so a line
// that has had another since never looks unchanged.
pub data Removal {
  number: Int,
  measure: Measure,
  length: Length,
  next: Length?,
  is_next_accepted: Bool,
  retake: Text?,
  ever_given: Int,
}

const changed = "This line has just changed. Look it over, and try again."

// Refuses any figure that can't be removed.
export query preview(staff: Staff, db: State, id: Text, number: Int) -> Removal {
  claim if succeeds {
    db.saved_sheet(id) is some(saved)
      and result.number == number
      and result.measure == saved.figures[number].measure
      and result.length == saved.figures[number].length
      and if saved.next_after(number) is some(next) {
        result.next == saved.figures[next].length
          and result.is_next_accepted == saved.accepted.has(next)
      } else {
        result.next is none and not result.is_next_accepted
      }
  }

  // For staff, it's refused just if the figure doesn't stand, is accepted or was cut from.
  claim succeeds
    == (staff.role >= Role.staff.rank()
      and db.saved_sheet(id) is some(saved)
      and saved.figures.get(number) is some(asked)
      and saved.newest(asked.measure) == number
      and not saved.accepted.has(number)
      and not is_cut_from(db, id, number))

  sheet = access.sheet(db, staff, id)
  figure = sheet.figures.get(number) else fail calls.invalid("That figure isn't on this sheet.")
  if sheet.newest(figure.measure) != number { fail calls.invalid(changed) }
  if sheet.accepted.has(number) { fail calls.invalid("An accepted figure can't be removed.") }
  check_is_uncut(db, staff, id, number)

  next = sheet.next_after(number)
  Removal {
    number,
    measure: figure.measure,
    length: figure.length,
    next: next.map(it => sheet.figures[it].length),
    is_next_accepted: next is some(standing) and sheet.accepted.has(standing),
    retake: sheet.retakes.get(figure.measure),
    ever_given: sheet.figures.count(it => it.measure == figure.measure),
  }
}

spec fn is_cut_from(db: State, sheet_id: Text, number: Int) -> Bool {
  any id: Text {
    db.saved_garment(sheet_id, id) is some(cut)
      and any used in cut.cut_from { used.number == number }
  }
}

// An acceptance can be undone after a cut, and a garment that's struck out can be put back.
fn check_is_uncut(db: State, staff: Staff, id: Str, number: Int) {
  claim if staff.role >= Role.staff.rank() { fails == is_cut_from(db, id, number) }

  names = access.garments_of(db, staff, id)
    .filter(((_, garment)) => garment.cut_from.any(used => used.number == number))
    .map(((_, garment)) => garment.name)
  if not names.is_empty() {
    fail calls.invalid(
      "This figure was used for {names.join(", ")}, so it has to be kept. Enter the right one instead."
    )
  }
}

export mutation remove(staff: Staff, edit db: State, id: Text, seen: Seen<Removal>) {
  spec shown = seen.value

  // It removes the figure that was shown, and the line then reads as they were told.
  claim if succeeds {
    (old db).saved_sheet(id) is some(earlier)
      and db.saved_sheet(id) is some(later)
      and earlier.newest(shown.measure) == shown.number
      and earlier.length(shown.measure) == shown.length
      and later.figures[shown.number]
        == Figure { ..earlier.figures[shown.number], is_removed: true }
      and later.length(shown.measure) == shown.next
      and shown.is_next_accepted
        == (later.newest(shown.measure) is some(next) and later.accepted.has(next))
  }

  // It alters no other figure or line, and no acceptance or retake.
  claim if succeeds {
    (old db).saved_sheet(id) is some(earlier)
      and db.saved_sheet(id) is some(later)
      and later.differs_only_in_figures(earlier)
      and later.figures.size == earlier.figures.size
      and (every i in 0..later.figures.size {
        i == shown.number or later.figures[i] == earlier.figures[i]
      })
      and every line: Measure {
        line == shown.measure or later.newest(line) == earlier.newest(line)
      }
  }

  // No garment is left without a figure that it was cut from.
  claim if succeeds { not is_cut_from(db, id, shown.number) }

  claim identical(db, State { ..old db, sheets: db.sheets })
    and db.sheets.differs_only_at(old db.sheets, id)
  claim succeeds
    == (preview(staff, old db, id, shown.number) succeeds
      and shown == preview(staff, old db, id, shown.number))

  seen.check_unchanged(preview(staff, db, id, seen.value.number), message: changed)
  var sheet = access.sheet(db, staff, id)
  spec untouched = sheet
  sheet.remove_figure(seen.value.number)
  prove every line: Measure {
    line == shown.measure or sheet.newest(line) == untouched.newest(line)
  }

  db.save_sheet(id, sheet)
}
