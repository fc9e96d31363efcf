import ../share/lengths { inches }

// A sheet with these figures, in inches.
pub fn sheet_with(figures: [(Measure, Str)]) -> Sheet {
  var sheet = Sheet {
    production_id: "hamlet",
    name: "Ann",
    part: "",
    email: none,
    remarks: "",
    link: "secret",
  }

  for (measure, typed) in figures { correct(edit sheet, measure, typed) }
  sheet
}

pub fn correct(edit sheet: Sheet, measure: Measure, typed: Str) {
  sheet.add_figure(Figure { measure, length: inches(typed), taken_by: none, at: Moment.epoch() })
}

test "a correction stands in place of an accepted figure, and has to be checked afresh" {
  var sheet = sheet_with([(:waist, "30"), (:hips, "40")])
  sheet.accepted.add(0)
  expect sheet.status(:waist) is :accepted and sheet.status(:neck) is :blank
  correct(edit sheet, :waist, "31")
  expect sheet.length(:waist) == inches("31") and sheet.status(:waist) is :unchecked
  expect sheet.figures[0].length == inches("30")
}
