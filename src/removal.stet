// Removing a figure that was entered by mistake, once staff have seen what that will leave.
import calls { Seen }
import server/backend { Staff }
import ../share/lengths { Length }
import ../share/measures { Measure }
import ./access
import ./state { State }

// `next` is what the line will read. `ever_given` counts its figures, even removed ones, so a line
// that has had another since never looks unchanged.
pub data Removal {
  number: Int,
  measure: Measure,
  length: Length,
  next: Length?,
  is_next_accepted: Bool,
  retake: Text?,
  ever_given: Int,
}

const changed = "This line has just changed. Look it over, and try again."

// Refuses any figure that can't be removed.
export query preview(staff: Staff, db: State, id: Text, number: Int) -> Removal {
  sheet = access.sheet(db, staff, id)
  figure = sheet.figures.get(number) else fail calls.invalid("That figure isn't on this sheet.")
  if sheet.newest(figure.measure) != number { fail calls.invalid(changed) }
  if sheet.accepted.has(number) { fail calls.invalid("An accepted figure can't be removed.") }
  check_is_uncut(db, staff, id, number)

  next = sheet.next_after(number)
  Removal {
    number,
    measure: figure.measure,
    length: figure.length,
    next: next.map(it => sheet.figures[it].length),
    is_next_accepted: next is some(standing) and sheet.accepted.has(standing),
    retake: sheet.retakes.get(figure.measure),
    ever_given: sheet.figures.count(it => it.measure == figure.measure),
  }
}

// An acceptance can be undone after a cut, and a garment that's struck out can be put back.
fn check_is_uncut(db: State, staff: Staff, id: Str, number: Int) {
  names = access.garments_of(db, staff, id)
    .filter(((_, garment)) => garment.cut_from.any(used => used.number == number))
    .map(((_, garment)) => garment.name)
  if not names.is_empty() {
    fail calls.invalid(
      "This figure was used for {names.join(", ")}, so it has to be kept. Enter the right one instead."
    )
  }
}

export mutation remove(staff: Staff, edit db: State, id: Text, seen: Seen<Removal>) {
  seen.check_unchanged(preview(staff, db, id, seen.value.number), message: changed)
  var sheet = access.sheet(db, staff, id)
  sheet.remove_figure(seen.value.number)
  db.save_sheet(id, sheet)
}
