// What two sheets become when they're merged. The other sheet's figures go after the kept one's,
// which keep their numbers, and so their acceptances and the garments that were cut from them.
import ../share/measures { Measure }
import ./sheet { Figure, Remark, Sheet }

pub fn combine(kept: Sheet, other: Sheet) -> Sheet {
  overtaken = Measure.all.filter(measure => overtakes(other, kept, measure))
  incoming = other.figures.map(figure => Figure {
    ..figure,
    came_outdated: figure.came_outdated or not overtaken.has(figure.measure),
  })

  var retakes = Map<Measure, Remark>()
  for measure in Measure.all {
    if retake_left(kept, other, measure) is some(message) { retakes[measure] = message }
  }

  Sheet { ..kept, figures: kept.figures + incoming, retakes }
}

// Whether the other sheet's figure was given later. A tie goes to the kept sheet.
fn overtakes(other: Sheet, kept: Sheet, measure: Measure) -> Bool {
  theirs = other.newest(measure) else return false
  ours = kept.newest(measure) else return true
  other.figures[theirs].at > kept.figures[ours].at
}

fn retake_left(kept: Sheet, other: Sheet, measure: Measure) -> Remark? {
  if overtakes(other, kept, measure) { return other.retakes.get(measure) }
  if kept.retakes.has(measure) or kept.newest(measure) is not none {
    return kept.retakes.get(measure)
  }

  other.retakes.get(measure)
}
