// Writes a form's answers onto a sheet.
import calls
import ../share/measures { Entry, Measure }
import ./sheet { Figure, Sheet }

pub fn write_down(edit sheet: Sheet, entries: [Entry], taken_by: Text?, at: Moment) {
  claim sheet.figures.starts_with(old sheet.figures)
  claim succeeds == is_fit_to_send(entries)
  claim if succeeds {
    sheet.figures == old sheet.figures + as_figures(entries, taken_by, at)
  }

  claim identical(sheet, Sheet { ..old sheet, figures: sheet.figures, retakes: sheet.retakes })
  claim every measure, _ in sheet.retakes { (old sheet.retakes).has(measure) }
  claim if succeeds { owes_the_rest(old sheet, entries, sheet) }

  if entries.is_empty() { fail calls.invalid("Enter at least one measurement.") }
  if Set.of(entries.map(entry => entry.measure)).size < entries.size {
    fail calls.invalid("Enter each measurement only once.")
  }

  for entry in entries {
    sheet.add_figure(Figure { measure: entry.measure, length: entry.length, taken_by, at })
  }
}

// There's at least one entry, and no measurement comes twice.
pub spec fn is_fit_to_send(entries: [Entry]) -> Bool {
  entries.size > 0 and every i in 0..entries.size {
    every j in 0..i { entries[i].measure != entries[j].measure }
  }
}

// Each entry under its own measurement, with the very number and unit that were sent.
pub spec fn as_figures(entries: [Entry], taken_by: Text?, at: Moment) -> [Figure] {
  entries.map(entry => Figure { measure: entry.measure, length: entry.length, taken_by, at })
}

// The retakes that are left are just those that these entries didn't answer.
pub spec fn owes_the_rest(earlier: Sheet, entries: [Entry], later: Sheet) -> Bool {
  every line: Measure {
    later.retakes.has(line)
      == (earlier.retakes.has(line) and every entry in entries { entry.measure != line })
  }
}
