import ../share/lengths { inches }

// A sheet with these figures, in inches.
pub fn sheet_with(figures: [(Measure, Str)]) -> Sheet {
  var sheet = Sheet {
    production_id: "hamlet",
    name: "Ann",
    part: "",
    email: none,
    remarks: "",
    link: "secret",
  }

  for (measure, typed) in figures { correct(edit sheet, measure, typed) }
  sheet
}

pub fn correct(edit sheet: Sheet, measure: Measure, typed: Str) {
  sheet.add_figure(Figure { measure, length: inches(typed), taken_by: none, at: Moment.epoch() })
}

test "a correction stands in place of an accepted figure, and has to be checked afresh" {
  var sheet = sheet_with([(:waist, "30"), (:hips, "40")])
  sheet.accepted.add(0)
  expect sheet.status(:waist) is :accepted and sheet.status(:neck) is :blank
  correct(edit sheet, :waist, "31")
  expect sheet.length(:waist) == inches("31") and sheet.status(:waist) is :unchecked
  expect sheet.figures[0].length == inches("30")
}

pub fn remove_newest(edit sheet: Sheet, measure: Measure) {
  sheet.remove_figure(sheet.newest(measure) else panic("the line isn't blank"))
}

test "each removal leaves the figure before it, as it was, until the line is blank" {
  var sheet = sheet_with([(:waist, "30"), (:waist, "31"), (:hips, "40"), (:waist, "32")])
  sheet.accepted.add(0)
  remove_newest(edit sheet, :waist)
  expect sheet.length(:waist) == inches("31") and sheet.status(:waist) is :unchecked
  remove_newest(edit sheet, :waist)
  expect sheet.length(:waist) == inches("30") and sheet.status(:waist) is :accepted
  correct(edit sheet, :waist, "33")
  expect sheet.history(:waist) == [4, 0] and sheet.length(:hips) == inches("40")
  remove_newest(edit sheet, :hips)
  expect sheet.status(:hips) is :blank and not sheet.is_unsent()
}

test "a sheet that's left with no figure is unsent, and what was sent back still is" {
  var sheet = sheet_with([(:waist, "30")])
  sheet.retakes[:waist] = "Again"
  remove_newest(edit sheet, :waist)
  expect sheet.is_unsent() and sheet.length(:waist) is none and sheet.status(:waist) is :sent_back
}
