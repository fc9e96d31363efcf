// What the server saves, and the rules that it follows. Rows are held in memory, and each change is
// synced to a log on disk before the reply is sent.
import time
import server/members
import server/private_rows { Private }
import server/saved_state
import server/store
import ./garment { Garment, UsedFigure }
import ./links
import ./roles { Role }
import ./sheet { Figure, Sheet }

// A form shows the message that follows each `where`.
pub type UserName = Text
  where not it.is_blank() and it.char_count() <= 100, "Enter a name of up to 100 characters."

pub type Title = Text
  where not it.is_blank() and it.char_count() <= 80, "Enter a title of up to 80 characters."

// `due` is when the designer would like the sheets. New ones are taken for as long as it's open.
pub data Production { title: Title, due: time.Date?, is_open: Bool }

pub type NoteText = Text
  where not it.is_blank() and it.char_count() <= 1_000, "Write a note of up to 1,000 characters."

pub data Note { text: NoteText, author_id: Text, at: Moment }

pub data SheetIndexes { production: store.Index<Text>, link: store.Index<Text> }

pub SheetIndexes is store.Indexes<Text, Private<Sheet>> {
  fn add_keys(edit self, _id: Text, stored: Private<Sheet>) {
    @production.add(stored.read_for_index(@production).production_id)
    @link.add_unique(links.fingerprint(stored.read_for_index(@link).link))
  }
}

pub type State {
  // By user id. Show these to others, and not email addresses.
  pub names: store.Table<Text, UserName> = store.Table(),
  pub productions: store.Table<Text, Production> = store.Table(),  // by id

  // By id. Each sheet is its own owner, so the right to read one opens no other.
  pub sheets: store.Table<Text, Private<Sheet>, store.InMemory, SheetIndexes> = store.Table(),

  // These are by sheet and id, and are owned by that sheet.
  pub garments: store.Table<(Text, Text), Private<Garment>> = store.Table(),
  pub notes: store.Table<(Text, Text), Private<Note>> = store.Table(),
}

pub State is store.Tables

pub fn State.add_sheet(edit self, id: Str, sheet: Sheet) { @sheets.insert(id, Private(id, sheet)) }
pub fn State.save_sheet(edit self, id: Str, sheet: Sheet) { @sheets.put(id, Private(id, sheet)) }

pub fn State.add_garment(edit self, sheet_id: Str, id: Str, garment: Garment) {
  @garments.insert((sheet_id, id), Private(sheet_id, garment))
}

pub fn State.save_garment(edit self, sheet_id: Str, id: Str, garment: Garment) {
  @garments.put((sheet_id, id), Private(sheet_id, garment))
}

pub fn State.add_note(edit self, sheet_id: Str, id: Str, note: Note) {
  @notes.insert((sheet_id, id), Private(sheet_id, note))
}

pub fn State.production_of(self, sheet: Sheet) -> Production {
  @productions.get(sheet.production_id) else panic("a production that has sheets isn't removed")
}

// For claims, which may look inside any row since they never run.
pub spec fn State.saved_sheet(self, id: Text) -> Sheet? {
  @sheets.row(id)?.read(private_rows.read_as(id))
}

pub spec fn State.saved_garment(self, sheet_id: Text, id: Text) -> Garment? {
  @garments.row((sheet_id, id))?.read(private_rows.read_as(sheet_id))
}

pub spec fn State.saved_note(self, sheet_id: Text, id: Text) -> Note? {
  @notes.row((sheet_id, id))?.read(private_rows.read_as(sheet_id))
}

pub const database = saved_state.Database<State>.new()

// Users sign in with an email address that they've shown is theirs. Their session is in a cookie.
pub const store_options: saved_state.Options = saved_state.Options {
  members: members.Options {
    token_transport: :cookie,
    names: :confirmed_emails,
    // So that an admin who leaves can be removed by another. Any admin can then demote or disable
    // the rest, so say that in your README.
    top_role: Role.admin.rank(),
  },
}

pub State is saved_state.Stored {
  keeps_members = true
  keeps_jobs = true
  staff_role = Role.staff.rank()  // The lowest rank for an export that takes `Staff`.

  // This runs after every change, whichever mutation or job made it. If a rule is broken, nothing
  // is saved. state.tests breaks each one on purpose.
  fn rules(before: State, after: State, edit tx: saved_state.Tx) {
    State { names, productions, sheets, garments, notes } = after
    is_staff = tx.role >= Role.staff.rank()

    only_own_name = names.all_changes(before.names, (member_id, _, _) => member_id == tx.user_id)
    tx.guard_rule("only staff can set someone else's name", only_own_name or is_staff)

    staff_run_productions = productions.all_changes(before.productions, (_, _, _) => is_staff)
    kept_productions = tx.keeps_rule("only staff change a production", staff_run_productions)
    proved require kept_productions

    figures_are_kept = sheets.all_changes(before.sheets, (id, old_row, new_row) => {
      reader = private_rows.read_as(id)
      earlier = old_row?.read(reader) else return true
      row = new_row else return true
      later = row.read(reader) else return false
      later.figures.starts_with(earlier.figures) or (is_staff and only_removes(earlier, later))
    })

    kept_figures =
      tx.keeps_rule("a figure is never overwritten, and only staff remove one", figures_are_kept)
    proved require kept_figures

    cut_figures_stay = sheets.all_changes(before.sheets, (id, old_row, new_row) => {
      reader = private_rows.read_as(id)
      earlier = old_row?.read(reader) else return true
      later = new_row?.read(reader) else return true
      later.figures.starts_with(earlier.figures) or garments.all().under(id).keys().all(key => {
        stored = garments.get((id, key.1)) else return true
        cut = stored.read(reader) else return true
        cut.cut_from.all(used => later.figures.get(used.number) == earlier.figures.get(used.number))
      })
    })

    kept_cut_figures = tx.keeps_rule("a figure that was cut from isn't removed", cut_figures_stay)
    proved require kept_cut_figures

    remarks_are_kept = sheets.all_changes(before.sheets, (id, old_row, new_row) => {
      reader = private_rows.read_as(id)
      earlier = old_row?.read(reader) else return true
      later = new_row?.read(reader) else return true
      earlier.remarks.is_blank() or later.remarks == earlier.remarks
    })

    kept_remarks = tx.keeps_rule("a sheet's remarks are never overwritten", remarks_are_kept)
    proved require kept_remarks

    staff_decide = sheets.all_changes(before.sheets, (id, old_row, new_row) => {
      reader = private_rows.read_as(id)
      is_staff
        or (new_row?.read(reader) is some(later) and decides_nothing(old_row?.read(reader), later))
    })

    kept_decisions = tx.keeps_rule("only staff accept, send back or delete", staff_decide)
    proved require kept_decisions

    new_figures_wait = sheets.all_changes(before.sheets, (id, old_row, new_row) => {
      reader = private_rows.read_as(id)
      earlier = old_row?.read(reader) else return true
      later = new_row?.read(reader) else return true
      later.accepted.all(number => earlier.accepted.has(number) or number < earlier.figures.size)
    })

    kept_unseen = tx.keeps_rule("a correction isn't accepted before it's saved", new_figures_wait)
    proved require kept_unseen

    links_stay = sheets.all_changes(before.sheets, (id, old_row, new_row) => {
      reader = private_rows.read_as(id)
      earlier = old_row?.read(reader) else return true
      later = new_row?.read(reader) else return true
      is_staff or (later.link == earlier.link and later.email == earlier.email)
    })

    kept_links = tx.keeps_rule("only staff change a link, or where it's mailed", links_stay)
    proved require kept_links

    staff_list_the_cast = sheets.all_changes(before.sheets, (id, old_row, new_row) => {
      reader = private_rows.read_as(id)
      later = new_row?.read(reader) else return true
      earlier = old_row?.read(reader) else return is_staff or not later.is_unsent()
      is_staff or (later.name == earlier.name and later.part == earlier.part)
    })

    kept_cast =
      tx.keeps_rule("only staff list an actor, or change a name or a part", staff_list_the_cast)
    proved require kept_cast

    links_follow_emails = sheets.all_changes(before.sheets, (id, old_row, new_row) => {
      reader = private_rows.read_as(id)
      earlier = old_row?.read(reader) else return true
      later = new_row?.read(reader) else return true
      later.email == earlier.email or later.link != earlier.link
    })

    tx.guard_rule("a link doesn't outlast the address that it was mailed to", links_follow_emails)

    staff_cut = garments.all_changes(before.garments, (_, _, _) => is_staff)
    kept_cutters = tx.keeps_rule("only staff change a garment", staff_cut)
    proved require kept_cutters

    cuts_are_true = garments.all_changes(before.garments, (key, old_row, new_row) => {
      reader = private_rows.read_as(key.0)
      row = new_row else return true
      later = row.read(reader) else return false
      if old_row?.read(reader) is some(earlier) { return later.cut_from == earlier.cut_from }
      stored = sheets.get(key.0) else return false
      stored.read(reader) is some(source) and may_cut_from(source, later.cut_from)
    })

    kept_cuts =
      tx.keeps_rule("a garment is cut from accepted figures, and keeps them", cuts_are_true)
    proved require kept_cuts

    records_only_grow = garments.all_changes(before.garments, (key, old_row, new_row) => {
      reader = private_rows.read_as(key.0)
      row = new_row else return true
      later = row.read(reader) else return false
      earlier = old_row?.read(reader)
        else return later.settlements.is_empty() and later.strikings.is_empty()
      later.settlements.starts_with(earlier.settlements)
        and later.strikings.starts_with(earlier.strikings)
    })

    kept_records =
      tx.keeps_rule("a garment's record starts empty, and is only added to", records_only_grow)
    proved require kept_records

    garments_stay = garments.all_changes(before.garments, (key, old_row, new_row) => {
      if new_row is not none { return true }
      earlier = old_row?.read(private_rows.read_as(key.0)) else return true
      earlier.is_struck_out() and tx.role >= Role.admin.rank() and not sheets.has(key.0)
    })

    kept_garments = tx.keeps_rule(
      "only an admin erases a garment, once it's struck out, with its sheet",
      garments_stay,
    )
    proved require kept_garments

    cut_sheets_stay = sheets.all_changes(before.sheets, (id, _, new_row) => {
      new_row is not none or garments.count_under(id) == 0
    })

    kept_cut_sheets = tx.keeps_rule("a sheet that has garments isn't deleted", cut_sheets_stay)
    proved require kept_cut_sheets

    staff_write_notes = notes.all_changes(before.notes, (_, _, _) => is_staff)
    kept_notes = tx.keeps_rule("only staff change a note", staff_write_notes)
    proved require kept_notes
  }
}

// No acceptance or retake changes, and nor does any figure, apart from marking as removed one that
// was its line's newest and wasn't accepted.
fn only_removes(earlier: Sheet, later: Sheet) -> Bool {
  if later.figures.size != earlier.figures.size { return false }
  for number, figure in earlier.figures {
    is_removal = later.figures[number] == Figure { ..figure, is_removed: true }
      and earlier.newest(figure.measure) == number
      and not earlier.accepted.has(number)
    if later.figures[number] != figure and not is_removal { return false }
  }

  later.accepted == earlier.accepted and later.retakes == earlier.retakes
}

// `old_sheet` is none for a sheet that has just been sent in.
fn decides_nothing(old_sheet: read Sheet?, later: Sheet) -> Bool {
  earlier = old_sheet else return later.accepted.size == 0 and later.retakes.size == 0
  later.accepted == earlier.accepted
    and later.retakes.all((measure, _) => earlier.retakes.has(measure))
}

pub fn may_cut_from(source: Sheet, cut_from: [UsedFigure]) -> Bool {
  cut_from.all(used => {
    source.accepted.has(used.number)
      and source.figures.get(used.number) is some(figure)
      and figure.is_on(used.measure)
      and figure.length == used.length
  })
}

// A change that records several garments claims this, to prove the rules on garments.
pub spec fn State.only_adds_true_cuts(self, before: State) -> Bool {
  every key: (Text, Text) {
    identical(@garments.row(key), before.garments.row(key))
      or (before.garments.row(key) is none
        and @garments.row(key)?.read(private_rows.read_as(key.0)) is some(added)
        and @sheets.row(key.0)?.read(private_rows.read_as(key.0)) is some(source)
        and may_cut_from(source, added.cut_from)
        and added.settlements.is_empty()
        and added.strikings.is_empty())
  }
}
