// Finds the numbers on a sheet that shouldn't be trusted yet.
import ../share/measures { Measure }
import ./sheet { Sheet }

const quarter_inch = 6_350_000  // in nanometers

// Two lines that should add up to a third. A longer or softer run is allowed a wider gap.
pub table Overlap | first: Measure     | second: Measure | whole: Measure  | tolerance: Int {
  chest           | :chest_front       | :chest_back     | :chest          | 4 * quarter_inch
  arm             | :shoulder_to_elbow | :elbow_to_wrist | :whole_arm      | 3 * quarter_inch
  back            | :nape_to_waist     | :waist_to_floor | :nape_to_floor  | 5 * quarter_inch
  leg             | :waist_to_knee     | :knee_to_floor  | :waist_to_floor | 4 * quarter_inch
  inseam          | :rise              | :inside_leg     | :waist_to_floor | 6 * quarter_inch
}

// Its distances are in nanometers.
pub data Disagreement {
  first: Measure,
  second: Measure,
  whole: Measure,
  sum: Size,
  gap: Size,
  tolerance: Size,
}

pub type Doubt = unusual(Measure) | disagreement(Disagreement)

fn disagreement(sheet: Sheet, overlap: Overlap) -> Disagreement? {
  claim (result is not none)
    == (sheet.length(overlap.first) is some(a)
      and sheet.length(overlap.second) is some(b)
      and sheet.length(overlap.whole) is some(c)
      and (a.nanometers() + b.nanometers() > c.nanometers() + overlap.tolerance
        or a.nanometers() + b.nanometers() < c.nanometers() - overlap.tolerance))

  (first, second, whole) = (overlap.first, overlap.second, overlap.whole)
  sum = (try sheet.length(first)).nanometers() + (try sheet.length(second)).nanometers()
  gap = (sum - (try sheet.length(whole)).nanometers()).abs()
  if gap <= overlap.tolerance { return none }
  Disagreement { first, second, whole, sum, gap, tolerance: overlap.tolerance }
}

fn Overlap.includes(self, measure: Measure) -> Bool {
  measure == @first or measure == @second or measure == @whole
}

fn is_unusual(sheet: Sheet, measure: Measure) -> Bool {
  sheet.length(measure) is some(length) and not measure.is_usual(length)
}

// Accepting a figure overrules any doubt about it.
pub fn is_circled(sheet: Sheet, measure: Measure) -> Bool {
  // A slipped tape never goes unmarked, and nothing is marked without a reason.
  claim result
    == (sheet.status(measure) is not :accepted
      and (is_unusual(sheet, measure) or any overlap: Overlap {
        [overlap.first, overlap.second, overlap.whole].has(measure)
          and disagreement(sheet, overlap) is not none
      }))

  if sheet.status(measure) is :accepted { return false }
  is_unusual(sheet, measure)
    or Overlap.all.any(
      overlap => overlap.includes(measure) and disagreement(sheet, overlap) is not none
    )
}

// The reasons for a sheet's circles.
pub fn explain(sheet: Sheet) -> List<Doubt> {
  var doubts = List<Doubt>()
  circled = Measure.all.filter(measure => is_circled(sheet, measure))
  for measure in circled {
    if is_unusual(sheet, measure) { doubts.push(:unusual(measure)) }
  }

  for overlap in Overlap.all {
    found = disagreement(sheet, overlap) else continue
    if circled.any(measure => overlap.includes(measure)) { doubts.push(:disagreement(found)) }
  }

  doubts
}
