// How far along each of a production's sheets is.
import fields
import server/backend { Staff }
import ../share/measures { Measure }
import ./access
import ./doubts
import ./productions { Details }
import ./sheet { Sheet, Status, name_key }
import ./state { State }

// Whose move it is. The wardrobe's own work comes first.
pub type Stage = to_check | not_sent | with_actor | has_blanks | ready

pub data CastRow {
  key id: Text,
  name: Text,
  part: Text,
  stage: Stage,
  circled: Int,
  sent_back: Int,
  accepted: Int,
  flagged: Int,
  last_figure_at: Moment?,
  has_namesake: Bool,
}

pub CastRow is fields.Fields

pub data Cast { production: Details, rows: List<CastRow> }

export query list(staff: Staff, db: State, production_id: Text) -> Cast {
  Cast {
    production: Details(access.production(db, staff, production_id)),
    rows: rows(db, staff, production_id),
  }
}

pub fn rows(db: State, staff: Staff, production_id: Str) -> List<CastRow> {
  sheets = access.sheets_in(db, staff, production_id)
  var name_counts = Map<Text, Int>()
  for (_, sheet) in sheets { name_counts.get_or_insert(name_key(sheet.name), 0) += 1 }

  sheets.map(((id, sheet)) => CastRow {
    id,
    name: sheet.name,
    part: sheet.part,
    stage: stage(sheet),
    circled: Measure.all.count(measure => doubts.is_circled(sheet, measure)),
    sent_back: count(sheet, :sent_back),
    accepted: count(sheet, :accepted),
    flagged: access.garments_of(db, staff, id).count(((_, it)) => not it.flags(sheet).is_empty()),
    last_figure_at: sheet.figures.filter(it => not it.is_removed).max_by(it => it.at)?.at,
    has_namesake: name_counts.get(name_key(sheet.name)) != 1,
  })
}

fn count(sheet: Sheet, status: Status) -> Int {
  Measure.all.count(it => sheet.status(it) == status)
}

fn stage(sheet: Sheet) -> Stage {
  if sheet.is_unsent() { return :not_sent }
  if count(sheet, :unchecked) > 0 { return :to_check }
  if count(sheet, :sent_back) > 0 { return :with_actor }
  if count(sheet, :blank) > 0 { :has_blanks } else { :ready }
}
