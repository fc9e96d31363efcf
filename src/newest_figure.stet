// Which of a line's figures stands. Only this file reads or writes `Figure.came_outdated` and
// `Sheet.fallbacks`.
//
// A sheet's figures are in the order that they arrived, and the last to arrive on a line stands,
// even if the clock was set back. Two things can upset that, and each leaves its own record:
// - A merge adds the other sheet's figures at the end, though the kept sheet's may be later. Those
//   that mustn't take over are marked `came_outdated`, and don't count as arriving.
// - The last to arrive may have been removed. The line's entry in `fallbacks` then stands. Each
//   removal and each merge notes there the figure that it leaves standing, since a merge can bring
//   in a removed figure too. The entry is ignored whenever the last to arrive isn't removed.
//
// Saved sheets need both records. Those that were merged before figures could be removed have only
// the marks, which also break ties in a line's history. And the marks can't say that a removal left
// one of the marked figures standing.
part of sheet

// The number of the figure that now stands for a measurement.
pub fn Sheet.newest(self, measure: Measure) -> Size? {
  claim if result is some(number) {
    number < @figures.size
      and @figures[number].measure == measure
      and not @figures[number].is_removed
  }

  claim if @last_to_arrive(measure) is some(last) {
    @figures[last].is_removed or result == last
  } else {
    result is none
  }

  last = try @last_to_arrive(measure)
  if not @figures[last].is_removed { return last }
  fallback = try @fallbacks.get(measure)
  if @figures.get(fallback)?.is_on(measure) == true { fallback } else { none }
}

// This may have been removed, and is never one that a merge brought in behind a later one.
fn Sheet.last_to_arrive(self, measure: Measure) -> Size? {
  claim if result is some(number) {
    number < @figures.size
      and @figures[number].measure == measure
      and not @figures[number].came_outdated
  }

  claim every later in 0..@figures.size {
    if @figures[later].measure == measure and not @figures[later].came_outdated {
      result is some(number) and later <= number
    }
  }

  @figures.find_last_where(figure => figure.measure == measure and not figure.came_outdated)
}

// The numbers of all of a line's figures: the one that stands, and then the rest, latest first.
pub fn Sheet.history(self, measure: Measure) -> List<Size> {
  standing = @newest(measure)
  @numbers_on(measure).sorted_by(it => (standing == it, @recency(it))).reversed()
}

fn Sheet.numbers_on(self, measure: Measure) -> List<Size> {
  claim every number: Size {
    result.has(number) == (number < @figures.size and @figures[number].is_on(measure))
  }

  var numbers = List<Size>()
  for number, figure in @figures {
    if figure.is_on(measure) { numbers.push(number) }
  }

  numbers
}

// After a merge, figures haven't arrived in the order that they were given, so that only breaks a
// tie.
fn Sheet.recency(self, number: Size) -> (Moment, Bool, Size) {
  (@figures[number].at, not @figures[number].came_outdated, number)
}

// For claims about a change that leaves the rest of a sheet alone.
pub spec fn Sheet.differs_only_in_figures(self, earlier: Sheet) -> Bool {
  identical(self, Sheet { ..earlier, figures: @figures, fallbacks: @fallbacks })
}

// Whether it's as someone has just given it, and so will stand once it's added.
pub spec fn Figure.is_fresh(self) -> Bool { not @came_outdated and not @is_removed }

// ## A removal

// Takes a line's newest figure off it. The latest of the others then stands.
pub fn Sheet.remove_figure(edit self, number: Size) {
  require number < @figures.size and @newest(@figures[number].measure) == number

  // That figure is marked, and no other figure, acceptance or retake changes.
  claim @figures.size == old @figures.size and every i in 0..@figures.size {
    @figures[i]
      == if i == number {
        Figure { ..(old @figures)[i], is_removed: true }
      } else {
        (old @figures)[i]
      }
  }

  claim @differs_only_in_figures(old self)
  claim every line: Measure {
    @newest(line)
      == if line == @figures[number].measure {
        (old self).next_after(number)
      } else {
        (old self).newest(line)
      }
  }

  if @next_after(number) is some(next) { @fallbacks[@figures[number].measure] = next }
  @figures[number].is_removed = true
}

// The number of the figure that would stand if this one were removed.
pub fn Sheet.next_after(self, number: Size) -> Size? {
  require number < @figures.size

  spec line = @figures[number].measure
  claim if result is some(next) {
    next != number and next < @figures.size and @figures[next].is_on(line)
  }

  claim every other in 0..@figures.size {
    if other != number and @figures[other].is_on(line) {
      result is some(next) and @figures[other].at <= @figures[next].at
    }
  }

  @numbers_on(@figures[number].measure).filter(it => it != number).max_by(it => @recency(it))
}

// ## A merge

// This sheet with the other's figures after its own, which keep their numbers.
pub fn Sheet.with_figures_of(self, other: Sheet) -> Sheet {
  claim result.differs_only_in_figures(self)
  claim result.figures.starts_with(@figures)
  claim result.figures.size == @figures.size + other.figures.size
  claim every i in 0..other.figures.size {
    result.figures[@figures.size + i] == Figure {
      ..other.figures[i],
      came_outdated: result.figures[@figures.size + i].came_outdated,
    }
  }

  claim every line: Measure { result.newest(line) == left_standing(self, other, line) }

  overtaken = Measure.all.filter(measure => other.overtakes(self, measure))
  prove every line: Measure { overtaken.has(line) == other.overtakes(self, line) }
  incoming = other.figures.map(figure => Figure {
    ..figure,
    came_outdated: figure.came_outdated or not overtaken.has(figure.measure),
  })

  var fallbacks = Map<Measure, Size>()
  for done, measure in Measure.all {
    invariant every line: Measure {
      fallbacks.get(line) == if Int(line) < done { left_standing(self, other, line) } else { none }
    }

    if left_standing(self, other, measure) is some(number) { fallbacks[measure] = number }
  }

  spec added = incoming
  merged = Sheet { ..self, figures: @figures + incoming, fallbacks }
  prove every line: Measure { merged.newest(line) == left_standing(self, other, line) } by {
    the_later_stands(self, other, added, merged, line)
  }

  merged
}

// Whether this sheet's figure was given later than the kept sheet's, which wins a tie.
pub fn Sheet.overtakes(self, kept: Sheet, measure: Measure) -> Bool {
  theirs = @newest(measure) else return false
  ours = kept.newest(measure) else return true
  @figures[theirs].at > kept.figures[ours].at
}

fn left_standing(kept: Sheet, other: Sheet, measure: Measure) -> Size? {
  if not other.overtakes(kept, measure) { return kept.newest(measure) }
  kept.figures.size + (try other.newest(measure))
}

// If the last figure to arrive on a line has been removed, the fallback gives the same answer.
proof fn the_later_stands(
  kept: Sheet,
  other: Sheet,
  incoming: [Figure],
  merged: Sheet,
  measure: Measure,
) {
  spec first_new = kept.figures.size
  spec is_overtaken = other.overtakes(kept, measure)

  require merged.fallbacks.get(measure) == left_standing(kept, other, measure)
  require merged.figures == kept.figures + incoming and incoming.size == other.figures.size
  require every i in 0..incoming.size {
    incoming[i] == Figure { ..other.figures[i], came_outdated: incoming[i].came_outdated }
      and (if incoming[i].measure == measure {
        incoming[i].came_outdated == (other.figures[i].came_outdated or not is_overtaken)
      })
  }

  claim merged.newest(measure) == left_standing(kept, other, measure)

  if is_overtaken and other.last_to_arrive(measure) is some(last) {
    prove merged.figures[first_new + last].measure == measure
    prove merged.last_to_arrive(measure) is some(number) and number == first_new + last
  } else {
    prove merged.last_to_arrive(measure) == kept.last_to_arrive(measure)
  }
}
