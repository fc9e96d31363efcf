// What two sheets become when they're merged. The other sheet's figures go after the kept one's,
// which keep their numbers, and so their acceptances and the garments that were cut from them.
import ../share/measures { Measure }
import ./sheet { Figure, Remark, Sheet }

pub fn combine(kept: Sheet, other: Sheet) -> Sheet {
  spec first_new = kept.figures.size

  // The name, part, email, link and acceptances are the kept sheet's.
  claim identical(result, Sheet {
    ..kept,
    remarks: result.remarks,
    figures: result.figures,
    retakes: result.retakes,
    fallbacks: result.fallbacks,
  })

  // So are the remarks, unless it has none.
  claim result.remarks == (if kept.remarks.is_blank() { other.remarks } else { kept.remarks })

  // It has every figure from both, as it was entered, and no other. A removed one stays removed.
  claim result.figures.starts_with(kept.figures)
  claim result.figures.size == first_new + other.figures.size
  claim every i in 0..other.figures.size {
    is_same_entry(result.figures[first_new + i], other.figures[i])
  }

  // The later of the two sheets' figures stands, or the kept sheet's in a tie.
  claim every measure: Measure {
    if other.newest(measure) is some(theirs)
        and (if kept.newest(measure) is some(ours) {
          kept.figures[ours].at < other.figures[theirs].at
        }) {
      result.newest(measure) is some(standing) and standing == first_new + theirs
    } else {
      result.newest(measure) == kept.newest(measure)
    }
  }

  // A retake stays, unless the other sheet's figure stands. The kept sheet's message comes first.
  claim every measure: Measure {
    if kept.retakes.has(measure) and not (result.newest(measure) is some(n) and n >= first_new) {
      result.retakes.get(measure) == kept.retakes.get(measure)
    } else if result.newest(measure) is some(n) and n < first_new {
      not result.retakes.has(measure)
    } else {
      result.retakes.get(measure) == other.retakes.get(measure)
    }
  }

  overtaken = Measure.all.filter(measure => overtakes(other, kept, measure))
  incoming = other.figures.map(figure => Figure {
    ..figure,
    came_outdated: figure.came_outdated or not overtaken.has(figure.measure),
  })

  var retakes = Map<Measure, Remark>()
  for done, measure in Measure.all {
    invariant every line: Measure {
      retakes.get(line) == if Int(line) < done { retake_left(kept, other, line) } else { none }
    }

    if retake_left(kept, other, measure) is some(message) { retakes[measure] = message }
  }

  var fallbacks = Map<Measure, Size>()
  for done, measure in Measure.all {
    invariant every line: Measure {
      fallbacks.get(line) == if Int(line) < done { left_standing(kept, other, line) } else { none }
    }

    if left_standing(kept, other, measure) is some(number) { fallbacks[measure] = number }
  }

  remarks = if kept.remarks.is_blank() { other.remarks } else { kept.remarks }
  spec added = incoming
  merged = Sheet { ..kept, remarks, figures: kept.figures + incoming, retakes, fallbacks }
  prove every line: Measure { merged.newest(line) == left_standing(kept, other, line) } by {
    prove overtaken.has(line) == overtakes(other, kept, line)
    the_later_stands(kept, other, added, merged, line)
  }

  merged
}

// If the last figure to arrive on a line has been removed, the fallback gives the same answer.
proof fn the_later_stands(
  kept: Sheet,
  other: Sheet,
  incoming: [Figure],
  merged: Sheet,
  measure: Measure,
) {
  spec first_new = kept.figures.size
  spec is_overtaken = overtakes(other, kept, measure)

  require merged.fallbacks.get(measure) == left_standing(kept, other, measure)
  require merged.figures == kept.figures + incoming and incoming.size == other.figures.size
  require every i in 0..incoming.size {
    is_same_entry(incoming[i], other.figures[i])
      and (if incoming[i].measure == measure {
        incoming[i].came_outdated == (other.figures[i].came_outdated or not is_overtaken)
      })
  }

  claim merged.newest(measure) == left_standing(kept, other, measure)

  if is_overtaken and other.last_to_arrive(measure) is some(last) {
    prove merged.figures[first_new + last].measure == measure
    prove merged.last_to_arrive(measure) is some(number) and number == first_new + last
  } else {
    prove merged.last_to_arrive(measure) == kept.last_to_arrive(measure)
  }
}

spec fn is_same_entry(a: Figure, b: Figure) -> Bool {
  a.measure == b.measure
    and a.length == b.length
    and a.taken_by == b.taken_by
    and a.at == b.at
    and a.is_removed == b.is_removed
}

// Whether the other sheet's figure was given later. A tie goes to the kept sheet.
fn overtakes(other: Sheet, kept: Sheet, measure: Measure) -> Bool {
  theirs = other.newest(measure) else return false
  ours = kept.newest(measure) else return true
  other.figures[theirs].at > kept.figures[ours].at
}

fn left_standing(kept: Sheet, other: Sheet, measure: Measure) -> Size? {
  if not overtakes(other, kept, measure) { return kept.newest(measure) }
  kept.figures.size + (try other.newest(measure))
}

fn retake_left(kept: Sheet, other: Sheet, measure: Measure) -> Remark? {
  if overtakes(other, kept, measure) { return other.retakes.get(measure) }
  if kept.retakes.has(measure) or kept.newest(measure) is not none {
    return kept.retakes.get(measure)
  }

  other.retakes.get(measure)
}

// The first harm is cloth that's cut to an out-of-date figure. What's required is true of any sheet
// unless the clock was set back, and is true again afterward, so this covers any series of merges.
pub proof fn no_older_figure_stands(kept: Sheet, other: Sheet, measure: Measure) {
  require latest_stands(kept, measure) and latest_stands(other, measure)

  claim latest_stands(combine(kept, other), measure)
}

spec fn latest_stands(sheet: Sheet, measure: Measure) -> Bool {
  every figure in sheet.figures {
    if figure.is_on(measure) {
      sheet.newest(measure) is some(standing) and figure.at <= sheet.figures[standing].at
    }
  }
}

// The second is a figure that reads as accepted when nobody accepted it on this sheet.
pub proof fn merging_accepts_nothing(kept: Sheet, other: Sheet, measure: Measure) {
  require every number in kept.accepted { number < kept.figures.size }

  spec merged = combine(kept, other)
  claim if merged.status(measure) is :accepted {
    kept.status(measure) is :accepted and merged.newest(measure) == kept.newest(measure)
  }
}
