// What the server saves. Rows are held in memory, and each change is synced to a log on disk before
// the reply is sent. rules.stet has the rules that each change has to pass.
import time
import server/members
import server/private_rows { Private }
import server/saved_state { Tx }
import server/store
import ./garment { Garment, UsedFigure }
import ./links
import ./roles { Role }
import ./sheet { Figure, Sheet }

part rules

// A form shows the message that follows each `where`.
pub type UserName = Text
  where not it.is_blank() and it.char_count() <= 100, "Enter a name of up to 100 characters."

pub type Title = Text
  where not it.is_blank() and it.char_count() <= 80, "Enter a title of up to 80 characters."

// `due` is when the designer would like the sheets. New ones are taken for as long as it's open.
pub data Production { title: Title, due: time.Date?, is_open: Bool }

pub type NoteText = Text
  where not it.is_blank() and it.char_count() <= 1_000, "Write a note of up to 1,000 characters."

pub data Note { text: NoteText, author_id: Text, at: Moment }

pub data SheetIndexes { production: store.Index<Text>, link: store.Index<Text> }

pub SheetIndexes is store.Indexes<Text, Private<Sheet>> {
  fn add_keys(edit self, _id: Text, stored: Private<Sheet>) {
    @production.add(stored.read_for_index(@production).production_id)
    @link.add_unique(links.fingerprint(stored.read_for_index(@link).link))
  }
}

pub type State {
  // By user id. Show these to others, and not email addresses.
  pub names: store.Table<Text, UserName> = store.Table(),
  pub productions: store.Table<Text, Production> = store.Table(),  // by id

  // By id. Each sheet is its own owner, so the right to read one opens no other.
  pub sheets: store.Table<Text, Private<Sheet>, store.InMemory, SheetIndexes> = store.Table(),

  // These are by sheet and id, and are owned by that sheet.
  pub garments: store.Table<(Text, Text), Private<Garment>> = store.Table(),
  pub notes: store.Table<(Text, Text), Private<Note>> = store.Table(),
}

pub State is store.Tables

pub fn State.add_sheet(edit self, id: Str, sheet: Sheet) { @sheets.insert(id, Private(id, sheet)) }
pub fn State.save_sheet(edit self, id: Str, sheet: Sheet) { @sheets.put(id, Private(id, sheet)) }

pub fn State.add_garment(edit self, sheet_id: Str, id: Str, garment: Garment) {
  @garments.insert((sheet_id, id), Private(sheet_id, garment))
}

pub fn State.save_garment(edit self, sheet_id: Str, id: Str, garment: Garment) {
  @garments.put((sheet_id, id), Private(sheet_id, garment))
}

pub fn State.add_note(edit self, sheet_id: Str, id: Str, note: Note) {
  @notes.insert((sheet_id, id), Private(sheet_id, note))
}

pub fn State.production_of(self, sheet: Sheet) -> Production {
  @productions.get(sheet.production_id) else panic("a production that has sheets isn't removed")
}

// For claims, which may look inside any row since they never run.
pub spec fn State.saved_sheet(self, id: Text) -> Sheet? {
  @sheets.row(id)?.read(private_rows.read_as(id))
}

pub spec fn State.saved_garment(self, sheet_id: Text, id: Text) -> Garment? {
  @garments.row((sheet_id, id))?.read(private_rows.read_as(sheet_id))
}

pub spec fn State.saved_note(self, sheet_id: Text, id: Text) -> Note? {
  @notes.row((sheet_id, id))?.read(private_rows.read_as(sheet_id))
}

pub const database = saved_state.Database<State>.new()

// Users sign in with an email address that they've shown is theirs. Their session is in a cookie.
pub const store_options: saved_state.Options = saved_state.Options {
  members: members.Options {
    token_transport: :cookie,
    names: :confirmed_emails,
    // So that an admin who leaves can be removed by another. Any admin can then demote or disable
    // the rest, so say that in your README.
    top_role: Role.admin.rank(),
  },
}
