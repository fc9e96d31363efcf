// Deleting a sheet that's junk, or was sent twice.
import calls { Seen }
import server/backend { Staff }
import ./access
import ./as_seen { Outline }
import ./state { State }

export query may_delete(staff: Staff, db: State, id: Text) -> Bool {
  access.refusal_to_delete(db, staff, id) is none
}

export mutation delete_sheet(staff: Staff, edit db: State, id: Text, seen: Seen<Outline>) {
  seen.check_unchanged(as_seen.outline(staff, db, id))
  if access.refusal_to_delete(db, staff, id) is some(refusal) { fail refusal }
  _ = db.garments.remove_range(:under(id))
  for key in db.notes.all().under(id).keys() { db.notes.remove(key) }
  db.sheets.remove(id)
}
