// What staff write to each other about an actor.
import server/backend { Staff, Tx }
import ./access
import ./account
import ./state { Note, NoteText, State }

pub data ShownNote { key id: Text, text: Text, author: Text, at: Moment }

export query list(staff: Staff, db: State, sheet_id: Text) -> List<ShownNote> {
  access.notes_on(db, staff, sheet_id).map(((id, note)) => ShownNote {
    id,
    text: note.text,
    author: account.name_of(db, note.author_id),
    at: note.at,
  })
}

export mutation add(staff: Staff, edit db: State, edit tx: Tx, sheet_id: Text, text: NoteText) {
  _ = access.sheet(db, staff, sheet_id)
  db.add_note(sheet_id, tx.new_id(), Note { text, author_id: staff.id, at: tx.now })
}

// A note is never edited, so its id is enough to say what was seen.
export mutation remove(_: Staff, edit db: State, sheet_id: Text, id: Text) {
  db.notes.remove((sheet_id, id))
}
