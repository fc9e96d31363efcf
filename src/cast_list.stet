// Listing a production's cast, so that each actor has a sheet before they've sent anything.
import calls
import email { Email }
import unicode
import server/backend { Staff, Tx }
import ./access
import ./actors { max_sheets_per_production }
import ./links
import ./sheet { ActorName, Part, Sheet, name_key }
import ./state { State }

// One line of a paste. Lines are numbered from 1, and blank ones count.
type Listed { line: Int, name: ActorName, part: Part, email: Email? }
  claim not @name.has('@') and not @part.has('@')

pub data Skipped { key line: Int, name: Text }
pub data Pasted { added: Int, skipped: List<Skipped> }

export mutation paste(
  staff: Staff,
  edit db: State,
  edit tx: Tx,
  production_id: Text,
  text: Text,
) -> Pasted {
  // It changes no sheet that's there, and adds only blank ones, to this production.
  claim only_lists_actors(old db, db, production_id)

  // However the columns were laid out, no address is saved as a name or a part, or inside one.
  claim misplaces_no_address(old db, db)

  _ = access.production(db, staff, production_id)
  sheets = access.sheets_in(db, staff, production_id)
  (newcomers, skipped) = sift(read_list(text), sheets.map(((_, sheet)) => sheet.name))
  check_has_room(sheets.size, newcomers.size)
  for actor in newcomers {
    invariant misplaces_no_address(old db, db)

    Listed { name, part, email, .. } = actor
    blank = Sheet { production_id, name, part, email, remarks: "", link: links.new() }
    db.add_sheet(tx.new_id(), blank)
  }

  Pasted { added: newcomers.size, skipped }
}

spec fn only_lists_actors(before: State, after: State, production_id: Text) -> Bool {
  every id: Text {
    identical(after.sheets.row(id), before.sheets.row(id))
      or (before.sheets.row(id) is none
        and after.saved_sheet(id) is some(added)
        and added.production_id == production_id
        and added.figures.is_empty())
  }
}

spec fn misplaces_no_address(before: State, after: State) -> Bool {
  every id: Text {
    if before.sheets.row(id) is none and after.saved_sheet(id) is some(added) {
      not added.name.has('@') and not added.part.has('@')
    }
  }
}

fn check_has_room(present: Size, added: Size) {
  total = present + added
  if total > max_sheets_per_production {
    fail refusal(
      "That would make {total.with_commas()} sheets, and a production can have {max_sheets_per_production}."
    )
  }
}

// Parts those who are new from those whose names are taken, on a sheet or by an earlier line.
fn sift(listed: [Listed], taken: [ActorName]) -> (List<Listed>, List<Skipped>) {
  var keys = Set.of(taken.map(name => name_key(name)))
  var newcomers = List<Listed>(), skipped = List<Skipped>()
  for actor in listed {
    if keys.add(name_key(actor.name)) {
      newcomers.push(actor)
    } else {
      skipped.push(Skipped { line: actor.line, name: actor.name })
    }
  }

  (newcomers, skipped)
}

fn read_list(text: Str) -> List<Listed> {
  var listed = List<Listed>()
  for index, typed in text.lines() {
    if not unicode.trim(typed).is_empty() { listed.push(read_line(index + 1, typed)) }
  }

  if listed.is_empty() { fail refusal("Enter at least one name.") }
  listed
}

// The line isn't trimmed before it's split, or a row with no name would be named after its part.
fn read_line(line: Int, typed: Str) -> Listed {
  fields = typed.split(if typed.has('\t') { '\t' } else { ',' }).list().map(it => unicode.trim(it))
  if fields.size > 3 {
    fail refusal("Line {line} has more than a name, a part and an email.")
  }

  second = fields.get(1) else ""
  skips_part = fields.size == 2 and Email.read(second) is not none
  (typed_part, address) = if skips_part { ("", second) } else { (second, fields.get(2) else "") }
  if fields[0].has('@') or typed_part.has('@') {
    fail refusal("Line {line} has an @ in a name or a part. Check its email, which goes last.")
  }

  name =
    ActorName.of(fields[0]) else fail refusal("Line {line} needs a name, of up to 80 characters.")
  part = Part.of(typed_part) else fail refusal("Line {line} has a part of over 80 characters.")
  email = Email.read(address)
  if email is none and not address.is_empty() {
    fail refusal("Line {line} has something other than an email address after the part.")
  }

  Listed { line, name, part, email }
}

fn refusal(reason: Str) -> calls.CallError {
  calls.invalid("{reason} Nobody was added.", field: "text")
}
