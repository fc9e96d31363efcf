// One actor's sheet, as it's saved.
import email { Email }
import unicode
import ../share/lengths { Length }
import ../share/measures { Measure }

pub type ActorName = Text
  where not it.is_blank() and it.char_count() <= 80, "Enter your name, in up to 80 characters."

// Two names are taken for one actor's if their keys are equal. A key is never saved.
pub fn name_key(name: Str) -> Text {
  // `words` splits at every kind of space but this one, which has no width.
  spaced = name.replace("\u{200b}", " ")
  unicode.name_key(unicode.words(spaced).join(" ")).replace("‘", "'").replace("’", "'")
}

pub type Part = Text where it.char_count() <= 80, "Keep this to 80 characters."
pub type Remark = Text where it.char_count() <= 500, "Keep this to 500 characters."

pub data Figure {
  measure: Measure,
  length: Length,
  taken_by: Text?,  // The id of the member of staff who measured, or none if the actor did.
  at: Moment,
  // A merge brought it to a line that had a later figure, so only a removal can make it stand.
  came_outdated: Bool = false,
  // Staff took it off its line. It keeps its place, so that no other figure's number changes.
  is_removed: Bool = false,
}

pub fn Figure.is_on(self, line: Measure) -> Bool { @measure == line and not @is_removed }

pub data Sheet {
  production_id: Text,
  name: ActorName,
  part: Part,
  email: Email?,
  remarks: Remark,
  link: Text,  // The secret part of the actor's address.
  // Every figure that was ever given, as it arrived. A figure's number is its position here.
  figures: List<Figure> = [],
  accepted: Set<Int> = Set(),             // by number, so a correction never inherits an acceptance
  retakes: Map<Measure, Remark> = Map(),  // what the actor was told about each
  // The number of the figure that stands on a line, if the last to arrive there has been removed.
  fallbacks: Map<Measure, Size> = Map(),
}

pub type Status = blank | unchecked | accepted | sent_back

// A sheet from the cast list starts with no figure, and any sheet can have them all removed.
pub fn Sheet.is_unsent(self) -> Bool { @figures.all(figure => figure.is_removed) }

pub fn Sheet.owes_figures(self) -> Bool { @is_unsent() or @retakes.size > 0 }

// The number of the figure that now stands for a measurement.
pub fn Sheet.newest(self, measure: Measure) -> Size? {
  claim if result is some(number) {
    number < @figures.size
      and @figures[number].measure == measure
      and not @figures[number].is_removed
  }

  claim if @last_to_arrive(measure) is some(last) {
    @figures[last].is_removed or result == last
  } else {
    result is none
  }

  last = try @last_to_arrive(measure)
  if not @figures[last].is_removed { return last }
  fallback = try @fallbacks.get(measure)
  if @figures.get(fallback)?.is_on(measure) == true { fallback } else { none }
}

// This may have been removed, and is never one that a merge brought in behind a later one.
pub fn Sheet.last_to_arrive(self, measure: Measure) -> Size? {
  claim if result is some(number) {
    number < @figures.size
      and @figures[number].measure == measure
      and not @figures[number].came_outdated
  }

  claim every later in 0..@figures.size {
    if @figures[later].measure == measure and not @figures[later].came_outdated {
      result is some(number) and later <= number
    }
  }

  @figures.find_last_where(figure => figure.measure == measure and not figure.came_outdated)
}

// The number of the figure that would stand if this one were removed. After a merge, figures
// haven't arrived in the order that they were given, so that only breaks a tie.
pub fn Sheet.next_after(self, number: Size) -> Size? {
  require number < @figures.size

  spec line = @figures[number].measure
  claim if result is some(next) {
    next != number and next < @figures.size and @figures[next].is_on(line)
  }

  claim every other in 0..@figures.size {
    if other != number and @figures[other].is_on(line) {
      result is some(next) and @figures[other].at <= @figures[next].at
    }
  }

  @numbers_on(@figures[number].measure).filter(it => it != number).max_by(it => @recency(it))
}

// The numbers of all of a line's figures: the one that stands, and then the rest, latest first.
pub fn Sheet.history(self, measure: Measure) -> List<Size> {
  standing = @newest(measure)
  @numbers_on(measure).sorted_by(it => (standing == it, @recency(it))).reversed()
}

fn Sheet.numbers_on(self, measure: Measure) -> List<Size> {
  claim every number: Size {
    result.has(number) == (number < @figures.size and @figures[number].is_on(measure))
  }

  var numbers = List<Size>()
  for number, figure in @figures {
    if figure.is_on(measure) { numbers.push(number) }
  }

  numbers
}

fn Sheet.recency(self, number: Size) -> (Moment, Bool, Size) {
  (@figures[number].at, not @figures[number].came_outdated, number)
}

pub fn Sheet.length(self, measure: Measure) -> Length? {
  claim if @newest(measure) is some(newest) {
    result == @figures[newest].length
  } else {
    result is none
  }

  @figures[try @newest(measure)].length
}

pub fn Sheet.status(self, measure: Measure) -> Status {
  // An earlier figure's acceptance never counts for a correction.
  claim (result is :accepted)
    == (not @retakes.has(measure) and @newest(measure) is some(newest) and @accepted.has(newest))

  if @retakes.has(measure) { return :sent_back }
  number = @newest(measure) else return :blank
  if @accepted.has(number) { :accepted } else { :unchecked }
}

// A new figure answers its measurement's retake, whoever took it.
pub fn Sheet.add_figure(edit self, figure: Figure) {
  proved require not figure.came_outdated and not figure.is_removed
  claim @figures == old @figures + [figure]
  claim not @retakes.has(figure.measure)

  @figures.push(figure)
  _ = @retakes.swap_remove(figure.measure)
}

// Takes a line's newest figure off it. The latest of the others then stands.
pub fn Sheet.remove_figure(edit self, number: Size) {
  require number < @figures.size and @newest(@figures[number].measure) == number

  // That figure is marked, and no other figure, acceptance or retake changes.
  claim @figures.size == old @figures.size and every i in 0..@figures.size {
    @figures[i]
      == if i == number {
        Figure { ..(old @figures)[i], is_removed: true }
      } else {
        (old @figures)[i]
      }
  }

  claim identical(self, Sheet { ..old self, figures: @figures, fallbacks: @fallbacks })
  claim every line: Measure {
    @newest(line)
      == if line == @figures[number].measure {
        (old self).next_after(number)
      } else {
        (old self).newest(line)
      }
  }

  if @next_after(number) is some(next) { @fallbacks[@figures[number].measure] = next }
  @figures[number].is_removed = true
}
