// The rules that every change has to pass, whichever mutation or job made it. If one is broken,
// nothing is saved. state.tests breaks each on purpose.
//
// `keeps_rule` checks a rule as a change is saved, and `proved require` has it proved of every
// change that the server can make. Rules look inside private rows by way of `opened`, and the claim
// in main.stet refuses any way to that but from `State.rules`.
part of state

pub State is saved_state.Stored {
  keeps_members = true
  keeps_jobs = true
  staff_role = Role.staff.rank()  // The lowest rank for an export that takes `Staff`.

  fn rules(before: State, after: State, edit tx: Tx) {
    // A new table won't compile until it's listed here.
    State { names, productions: _, sheets: _, garments: _, notes: _ } = after

    // One rule has to stay here. Only a function that has a `proved require` of its own passes on
    // those of the functions that it calls, to be proved of each change.
    kept = tx.keeps_rule(
      "only staff can set someone else's name",
      is_by(tx, :staff) or names.all_changes(before.names, (id, _, _) => id == tx.user_id),
    )
    proved require kept

    staff_run_productions(before, after, edit tx)
    figures_are_kept(before, after, edit tx)
    cut_figures_stay(before, after, edit tx)
    remarks_are_kept(before, after, edit tx)
    staff_decide(before, after, edit tx)
    new_figures_wait(before, after, edit tx)
    staff_change_links(before, after, edit tx)
    staff_list_the_cast(before, after, edit tx)
    links_follow_emails(before, after, edit tx)
    staff_cut(before, after, edit tx)
    cuts_are_true(before, after, edit tx)
    records_only_grow(before, after, edit tx)
    garments_stay(before, after, edit tx)
    cut_sheets_stay(before, after, edit tx)
    staff_write_notes(before, after, edit tx)
  }
}

fn is_by(tx: Tx, least: Role) -> Bool { tx.role >= least.rank() }

// ## Productions and notes

fn staff_run_productions(before: State, after: State, edit tx: Tx) {
  kept = tx.keeps_rule(
    "only staff change a production",
    after.productions.all_changes(before.productions, (_, _, _) => is_by(tx, :staff)),
  )
  proved require kept
}

fn staff_write_notes(before: State, after: State, edit tx: Tx) {
  kept = tx.keeps_rule(
    "only staff change a note",
    after.notes.all_changes(before.notes, (_, _, _) => is_by(tx, :staff)),
  )
  proved require kept
}

// ## Sheets

fn figures_are_kept(before: State, after: State, edit tx: Tx) {
  kept = tx.keeps_rule(
    "a figure is never overwritten, and only staff remove one",
    all_sheet_edits(before, after, (_, earlier, later) => {
      later.figures.starts_with(earlier.figures)
        or (is_by(tx, :staff) and only_removes(earlier, later))
    }),
  )
  proved require kept
}

// No acceptance or retake changes, and nor does any figure, apart from marking as removed one that
// was its line's newest and wasn't accepted.
fn only_removes(earlier: Sheet, later: Sheet) -> Bool {
  if later.figures.size != earlier.figures.size { return false }
  for number, figure in earlier.figures {
    is_removal = later.figures[number] == Figure { ..figure, is_removed: true }
      and earlier.newest(figure.measure) == number
      and not earlier.accepted.has(number)
    if later.figures[number] != figure and not is_removal { return false }
  }

  later.accepted == earlier.accepted and later.retakes == earlier.retakes
}

fn cut_figures_stay(before: State, after: State, edit tx: Tx) {
  kept = tx.keeps_rule(
    "a figure that was cut from isn't removed",
    all_sheet_edits(before, after, (id, earlier, later) => {
      later.figures.starts_with(earlier.figures)
        or after.garments.all().under(id).keys().all(key => {
          stored = after.garments.get((id, key.1))
          cut = opened(stored, id) else return true
          cut.cut_from.all(
            used => later.figures.get(used.number) == earlier.figures.get(used.number)
          )
        })
    }),
  )
  proved require kept
}

fn remarks_are_kept(before: State, after: State, edit tx: Tx) {
  kept = tx.keeps_rule(
    "a sheet's remarks are never overwritten",
    all_sheet_edits(before, after, (_, earlier, later) => {
      earlier.remarks.is_blank() or later.remarks == earlier.remarks
    }),
  )
  proved require kept
}

fn staff_decide(before: State, after: State, edit tx: Tx) {
  kept = tx.keeps_rule(
    "only staff accept, send back or delete",
    is_by(tx, :staff) or all_sheet_changes(before, after, (_, change) => match change {
      :added(sheet) => sheet.accepted.size == 0 and sheet.retakes.size == 0
      :edited(earlier, later) => later.accepted == earlier.accepted
        and later.retakes.all((measure, _) => earlier.retakes.has(measure))
      :erased(_) => false
    }),
  )
  proved require kept
}

fn new_figures_wait(before: State, after: State, edit tx: Tx) {
  kept = tx.keeps_rule(
    "a correction isn't accepted before it's saved",
    all_sheet_edits(before, after, (_, earlier, later) => {
      later.accepted.all(number => earlier.accepted.has(number) or number < earlier.figures.size)
    }),
  )
  proved require kept
}

fn staff_change_links(before: State, after: State, edit tx: Tx) {
  kept = tx.keeps_rule(
    "only staff change a link, or where it's mailed",
    is_by(tx, :staff) or all_sheet_edits(before, after, (_, earlier, later) => {
      later.link == earlier.link and later.email == earlier.email
    }),
  )
  proved require kept
}

fn staff_list_the_cast(before: State, after: State, edit tx: Tx) {
  kept = tx.keeps_rule(
    "only staff list an actor, or change a name or a part",
    is_by(tx, :staff) or all_sheet_changes(before, after, (_, change) => match change {
      :added(sheet) => not sheet.is_unsent()
      :edited(earlier, later) => later.name == earlier.name and later.part == earlier.part
      :erased(_) => true
    }),
  )
  proved require kept
}

// This is only checked at run time. A new link is random, so no proof can show that it differs from
// the old one.
fn links_follow_emails(before: State, after: State, edit tx: Tx) {
  tx.guard_rule(
    "a link doesn't outlast the address that it was mailed to",
    all_sheet_edits(before, after, (_, earlier, later) => {
      later.email == earlier.email or later.link != earlier.link
    }),
  )
}

fn cut_sheets_stay(before: State, after: State, edit tx: Tx) {
  kept = tx.keeps_rule(
    "a sheet that has garments isn't deleted",
    after.sheets.all_changes(before.sheets, (id, _, new_row) => {
      new_row is not none or after.garments.count_under(id) == 0
    }),
  )
  proved require kept
}

// ## Garments

fn staff_cut(before: State, after: State, edit tx: Tx) {
  kept = tx.keeps_rule(
    "only staff change a garment",
    after.garments.all_changes(before.garments, (_, _, _) => is_by(tx, :staff)),
  )
  proved require kept
}

fn cuts_are_true(before: State, after: State, edit tx: Tx) {
  kept = tx.keeps_rule(
    "a garment is cut from accepted figures, and keeps them",
    all_garment_changes(before, after, (sheet_id, change) => match change {
      :added(garment) => {
        stored = after.sheets.get(sheet_id)
        opened(stored, sheet_id) is some(source) and may_cut_from(source, garment.cut_from)
      }
      :edited(earlier, later) => later.cut_from == earlier.cut_from
      :erased(_) => true
    }),
  )
  proved require kept
}

pub fn may_cut_from(source: Sheet, cut_from: [UsedFigure]) -> Bool {
  cut_from.all(used => {
    source.accepted.has(used.number)
      and source.figures.get(used.number) is some(figure)
      and figure.is_on(used.measure)
      and figure.length == used.length
  })
}

fn records_only_grow(before: State, after: State, edit tx: Tx) {
  kept = tx.keeps_rule(
    "a garment's record starts empty, and is only added to",
    all_garment_changes(before, after, (_, change) => match change {
      :added(garment) => garment.settlements.is_empty() and garment.strikings.is_empty()
      :edited(earlier, later) => later.settlements.starts_with(earlier.settlements)
        and later.strikings.starts_with(earlier.strikings)
      :erased(_) => true
    }),
  )
  proved require kept
}

fn garments_stay(before: State, after: State, edit tx: Tx) {
  kept = tx.keeps_rule(
    "only an admin erases a garment, once it's struck out, with its sheet",
    all_garment_changes(before, after, (sheet_id, change) => match change {
      :added(_) | :edited(_, _) => true
      :erased(garment) =>
        garment.is_struck_out() and is_by(tx, :admin) and not after.sheets.has(sheet_id)
    }),
  )
  proved require kept
}

// A change that records several garments claims this, to prove the rules on garments.
pub spec fn State.only_adds_true_cuts(self, before: State) -> Bool {
  every key: (Text, Text) {
    identical(@garments.row(key), before.garments.row(key))
      or (before.garments.row(key) is none
        and @garments.row(key)?.read(private_rows.read_as(key.0)) is some(added)
        and @sheets.row(key.0)?.read(private_rows.read_as(key.0)) is some(source)
        and may_cut_from(source, added.cut_from)
        and added.settlements.is_empty()
        and added.strikings.is_empty())
  }
}

// ## Opening the rows that changed
// Each `rule` here is given the id of the row's sheet.

type Change<T> = added(read T) | edited(read T, read T) | erased(read T)

fn all_sheet_edits(before: State, after: State, rule: fn(Text, Sheet, Sheet) -> Bool) -> Bool {
  all_sheet_changes(before, after, (id, change) => match change {
    :edited(earlier, later) => rule(id, earlier, later)
    :added(_) | :erased(_) => true
  })
}

fn all_sheet_changes(before: State, after: State, rule: fn(Text, Change<Sheet>) -> Bool) -> Bool {
  after.sheets.all_changes(before.sheets, (id, old_row, new_row) => {
    passes(id, old_row, new_row, rule)
  })
}

fn all_garment_changes(
  before: State,
  after: State,
  rule: fn(Text, Change<Garment>) -> Bool,
) -> Bool {
  after.garments.all_changes(before.garments, (key, old_row, new_row) => {
    passes(key.0, old_row, new_row, rule)
  })
}

fn passes<T>(
  sheet_id: Text,
  old_row: Private<T>?,
  new_row: Private<T>?,
  rule: fn(Text, Change<T>) -> Bool,
) -> Bool {
  match (opened(old_row, sheet_id), opened(new_row, sheet_id)) {
    (none, some(later)) => rule(sheet_id, :added(later))
    (some(earlier), some(later)) => rule(sheet_id, :edited(earlier, later))
    // A row that's saved under some other owner is refused, since no rule could look inside it.
    (_, none) if new_row is not none => false
    (some(earlier), none) => rule(sheet_id, :erased(earlier))
    (none, none) => true
  }
}

fn opened<T>(row: Private<T>?, sheet_id: Str) -> read T? {
  from row

  row?.read(private_rows.read_as(sheet_id))
}
