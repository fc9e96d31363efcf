// What two sheets become when they're merged. The other sheet's figures go after the kept one's,
// which keep their numbers, and so their acceptances and the garments that were cut from them.
import ../share/measures { Measure }
import ./sheet { Figure, Remark, Sheet }

pub fn combine(kept: Sheet, other: Sheet) -> Sheet {
  spec first_new = kept.figures.size

  // The name, part, email, link and acceptances are the kept sheet's.
  claim result.differs_only_in_figures(Sheet {
    ..kept,
    remarks: result.remarks,
    retakes: result.retakes,
  })

  // So are the remarks, unless it has none.
  claim result.remarks == (if kept.remarks.is_blank() { other.remarks } else { kept.remarks })

  // It has every figure from both, as it was entered, and no other. A removed one stays removed.
  claim result.figures.starts_with(kept.figures)
  claim result.figures.size == first_new + other.figures.size
  claim every i in 0..other.figures.size {
    is_same_entry(result.figures[first_new + i], other.figures[i])
  }

  // The later of the two sheets' figures stands, or the kept sheet's in a tie.
  claim every measure: Measure {
    if other.newest(measure) is some(theirs)
        and (if kept.newest(measure) is some(ours) {
          kept.figures[ours].at < other.figures[theirs].at
        }) {
      result.newest(measure) is some(standing) and standing == first_new + theirs
    } else {
      result.newest(measure) == kept.newest(measure)
    }
  }

  // A retake stays, unless the other sheet's figure stands. The kept sheet's message comes first.
  claim every measure: Measure {
    if kept.retakes.has(measure) and not (result.newest(measure) is some(n) and n >= first_new) {
      result.retakes.get(measure) == kept.retakes.get(measure)
    } else if result.newest(measure) is some(n) and n < first_new {
      not result.retakes.has(measure)
    } else {
      result.retakes.get(measure) == other.retakes.get(measure)
    }
  }

  var retakes = Map<Measure, Remark>()
  for done, measure in Measure.all {
    invariant every line: Measure {
      retakes.get(line) == if Int(line) < done { retake_left(kept, other, line) } else { none }
    }

    if retake_left(kept, other, measure) is some(message) { retakes[measure] = message }
  }

  remarks = if kept.remarks.is_blank() { other.remarks } else { kept.remarks }
  Sheet { ..kept.with_figures_of(other), remarks, retakes }
}

spec fn is_same_entry(a: Figure, b: Figure) -> Bool {
  a.measure == b.measure
    and a.length == b.length
    and a.taken_by == b.taken_by
    and a.at == b.at
    and a.is_removed == b.is_removed
}

fn retake_left(kept: Sheet, other: Sheet, measure: Measure) -> Remark? {
  if other.overtakes(kept, measure) { return other.retakes.get(measure) }
  if kept.retakes.has(measure) or kept.newest(measure) is not none {
    return kept.retakes.get(measure)
  }

  other.retakes.get(measure)
}

// The first harm is cloth that's cut to an out-of-date figure. What's required is true of any sheet
// unless the clock was set back, and is true again afterward, so this covers any series of merges.
pub proof fn no_older_figure_stands(kept: Sheet, other: Sheet, measure: Measure) {
  require latest_stands(kept, measure) and latest_stands(other, measure)

  claim latest_stands(combine(kept, other), measure)
}

spec fn latest_stands(sheet: Sheet, measure: Measure) -> Bool {
  every figure in sheet.figures {
    if figure.is_on(measure) {
      sheet.newest(measure) is some(standing) and figure.at <= sheet.figures[standing].at
    }
  }
}

// The second is a figure that reads as accepted when nobody accepted it on this sheet.
pub proof fn merging_accepts_nothing(kept: Sheet, other: Sheet, measure: Measure) {
  require every number in kept.accepted { number < kept.figures.size }

  spec merged = combine(kept, other)
  claim if merged.status(measure) is :accepted {
    kept.status(measure) is :accepted and merged.newest(measure) == kept.newest(measure)
  }
}
