// Accepting figures and sending them back. Each decision is about the lines as they were shown, and
// is refused if any has changed since.
import calls { Seen }
import server/backend { Staff, Tx }
import ../share/measures { Measure }
import ./access
import ./actor_mail
import ./review { Standing }
import ./sheet { Remark, Sheet }
import ./state { State }

export mutation accept(staff: Staff, edit db: State, id: Text, seen: Seen<List<Standing>>) {
  // It accepts just the figures that were seen, and so never one that has come in since.
  claim if succeeds {
    (old db).saved_sheet(id) is some(earlier)
      and db.saved_sheet(id) is some(later)
      and (every shown in seen.value { shown.figure == earlier.newest(shown.measure) })
      and every at: Int {
        later.accepted.has(at)
          == (earlier.accepted.has(at) or any shown in seen.value { shown.figure == at })
      }
  }

  var sheet = access.sheet(db, staff, id)
  spec already = sheet.accepted
  for done, line in unchanged(sheet, seen) {
    invariant every at: Int {
      sheet.accepted.has(at) == (already.has(at) or any i in 0..done { seen.value[i].figure == at })
    }

    number = line.figure else fail calls.invalid("A blank line can't be accepted.")
    sheet.accepted.add(number)
    _ = sheet.retakes.swap_remove(line.measure)
  }

  db.save_sheet(id, sheet)
}

export mutation send_back(
  staff: Staff,
  edit db: State,
  edit tx: Tx,
  id: Text,
  seen: Seen<List<Standing>>,
  message: Remark,
) {
  // It sends back just the lines that were ticked, with that message, and leaves the others alone.
  claim if succeeds {
    (old db).saved_sheet(id) is some(earlier)
      and db.saved_sheet(id) is some(later)
      and identical(later, Sheet { ..earlier, retakes: later.retakes })
      and every measure: Measure {
        if any shown in seen.value { shown.measure == measure } {
          later.retakes.get(measure) == message
        } else {
          later.retakes.get(measure) == earlier.retakes.get(measure)
        }
      }
  }

  var sheet = access.sheet(db, staff, id)
  spec already = sheet.retakes
  for done, line in unchanged(sheet, seen) {
    invariant every measure: Measure {
      if any i in 0..done { seen.value[i].measure == measure } {
        sheet.retakes.get(measure) == message
      } else {
        sheet.retakes.get(measure) == already.get(measure)
      }
    }

    sheet.retakes[line.measure] = message
  }

  db.save_sheet(id, sheet)
  actor_mail.queue(edit tx, id, sheet.link, :retakes)
}

// Takes back the last decision about each line.
export mutation undo(staff: Staff, edit db: State, id: Text, seen: Seen<List<Standing>>) {
  var sheet = access.sheet(db, staff, id)
  spec already = sheet.accepted
  for line in unchanged(sheet, seen) {
    invariant every at in sheet.accepted { already.has(at) }

    if line.status is :sent_back {
      _ = sheet.retakes.swap_remove(line.measure)
    } else if line.figure is some(number) {
      _ = sheet.accepted.swap_remove(number)
    }
  }

  db.save_sheet(id, sheet)
}

// Returns the lines that were decided on, if they still stand as they did.
fn unchanged(sheet: Sheet, seen: Seen<List<Standing>>) -> List<Standing> {
  claim if succeeds {
    result == seen.value
      and every shown in seen.value { shown.figure == sheet.newest(shown.measure) }
  }

  if seen.value.is_empty() { fail calls.invalid("Choose at least one measurement.") }
  if Set.of(seen.value.map(line => line.measure)).size < seen.value.size {
    fail calls.invalid("Choose each measurement only once.")
  }

  current = seen.value.map(line => Standing(sheet, line.measure))
  seen.check_unchanged(
    current,
    message: "This sheet has just changed. Look it over, and try again.",
  )
  current
}
