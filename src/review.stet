// The wardrobe's copy of a sheet.
import server/backend { Now, Staff }
import ../share/lengths { Length }
import ../share/measures { Entry, Measure }
import ./access
import ./account
import ./doubts { Doubt }
import ./entries { as_figures, is_fit_to_send, write_down }
import ./garment { Garment }
import ./roles { Role }
import ./sheet { Sheet, Status }
import ./state { State }

// All that a decision about a line depends on. `figure` is the number of its newest.
pub data Standing { measure: Measure, figure: Int?, status: Status, is_circled: Bool }

// `used_for` names the garments that were cut from it, and aren't struck out.
pub data ShownFigure {
  key number: Int,
  length: Length,
  taken_by: Text,
  at: Moment,
  is_accepted: Bool,
  used_for: List<Text>,
}

// `figures` has every one that the line has had, newest first.
pub data Line { standing: Standing, message: Text, figures: List<ShownFigure> }

pub data WardrobeCopy {
  production_id: Text,
  production: Text,
  name: Text,
  part: Text,
  remarks: Text,
  lines: List<Line>,
  doubts: List<Doubt>,
}

export query open(staff: Staff, db: State, id: Text) -> WardrobeCopy {
  sheet = access.sheet(db, staff, id)
  garments = access.garments_of(db, staff, id)
    .map(((_, garment)) => garment)
    .filter(it => not it.is_struck_out())
  WardrobeCopy {
    production_id: sheet.production_id,
    production: db.production_of(sheet).title,
    name: sheet.name,
    part: sheet.part,
    remarks: sheet.remarks,
    lines: Measure.all.map(measure => Line {
      standing: Standing(sheet, measure),
      message: sheet.retakes.get(measure) else "",
      figures: history(db, sheet, garments, measure),
    }),
    doubts: doubts.explain(sheet),
  }
}

// Figures that staff took themselves are checked like any others, since anyone's tape can slip.
export mutation add_figures(
  staff: Staff,
  edit db: State,
  now: Now,
  id: Text,
  entries: List<Entry>,
) {
  claim if succeeds {
    (old db).saved_sheet(id) is some(earlier)
      and db.saved_sheet(id) is some(later)
      and later.figures == earlier.figures + as_figures(entries, staff.id, now)
      and identical(later.accepted, earlier.accepted)
  }

  claim succeeds
    == (staff.role >= Role.staff.rank()
      and (old db).saved_sheet(id) is not none
      and is_fit_to_send(entries))

  var sheet = access.sheet(db, staff, id)
  write_down(edit sheet, entries, staff.id, now)
  db.save_sheet(id, sheet)
}

pub fn Standing.new(sheet: Sheet, measure: Measure) -> Standing {
  Standing {
    measure,
    figure: sheet.newest(measure),
    status: sheet.status(measure),
    is_circled: doubts.is_circled(sheet, measure),
  }
}

fn history(db: State, sheet: Sheet, garments: [Garment], measure: Measure) -> List<ShownFigure> {
  var shown = List<ShownFigure>()
  for number in sheet.history(measure) {
    figure = sheet.figures[number]
    taken_by: Text = if figure.taken_by is some(id) { account.name_of(db, id) } else { sheet.name }
    used_for =
      garments.filter(it => it.cut_from.any(used => used.number == number)).map(it => it.name)
    shown.push(ShownFigure {
      number,
      length: figure.length,
      taken_by,
      at: figure.at,
      is_accepted: sheet.accepted.has(number),
      used_for,
    })
  }

  shown
}
