// Accepting figures and sending them back. Each decision is about the lines as they were shown, and
// is refused if any has changed since.
import calls { Seen }
import server/backend { Staff, Tx }
import server/jobs { Queue }
import ./access
import ./retake_mail { RetakeMails }
import ./review { Standing }
import ./sheet { Remark, Sheet }
import ./state { State }

export mutation accept(staff: Staff, edit db: State, id: Text, seen: Seen<List<Standing>>) {
  var sheet = access.sheet(db, staff, id)
  for line in unchanged(sheet, seen) {
    number = line.figure else fail calls.invalid("A blank line can't be accepted.")
    sheet.accepted.add(number)
    _ = sheet.retakes.swap_remove(line.measure)
  }

  db.save_sheet(id, sheet)
}

export mutation send_back(
  staff: Staff,
  edit db: State,
  edit tx: Tx,
  id: Text,
  seen: Seen<List<Standing>>,
  message: Remark,
) {
  var sheet = access.sheet(db, staff, id)
  for line in unchanged(sheet, seen) { sheet.retakes[line.measure] = message }
  db.save_sheet(id, sheet)
  RetakeMails {}.add(edit tx, id, sheet.link)
}

// Takes back the last decision about each line.
export mutation undo(staff: Staff, edit db: State, id: Text, seen: Seen<List<Standing>>) {
  var sheet = access.sheet(db, staff, id)
  for line in unchanged(sheet, seen) {
    if line.status is :sent_back {
      _ = sheet.retakes.swap_remove(line.measure)
    } else if line.figure is some(number) {
      _ = sheet.accepted.swap_remove(number)
    }
  }

  db.save_sheet(id, sheet)
}

// Returns the lines that were decided on, if they still stand as they did.
fn unchanged(sheet: Sheet, seen: Seen<List<Standing>>) -> List<Standing> {
  if seen.value.is_empty() { fail calls.invalid("Choose at least one measurement.") }
  if Set.of(seen.value.map(line => line.measure)).size < seen.value.size {
    fail calls.invalid("Choose each measurement only once.")
  }

  current = seen.value.map(line => Standing(sheet, line.measure))
  seen.check_unchanged(
    current,
    message: "This sheet has just changed. Look it over, and try again.",
  )
  current
}
