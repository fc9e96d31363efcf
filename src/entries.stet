// Writes a form's answers onto a sheet.
import calls
import ../share/measures { Entry }
import ./sheet { Figure, Sheet }

pub fn write_down(edit sheet: Sheet, entries: [Entry], taken_by: Text?, at: Moment) {
  claim sheet.figures.starts_with(old sheet.figures)
  claim identical(sheet.accepted, old sheet.accepted)
  claim every measure, _ in sheet.retakes { (old sheet.retakes).has(measure) }

  if entries.is_empty() { fail calls.invalid("Enter at least one measurement.") }
  if Set.of(entries.map(entry => entry.measure)).size < entries.size {
    fail calls.invalid("Enter each measurement only once.")
  }

  for entry in entries {
    sheet.add_figure(Figure { measure: entry.measure, length: entry.length, taken_by, at })
  }
}
