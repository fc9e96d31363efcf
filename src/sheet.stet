// One actor's sheet, as it's saved.
import email { Email }
import ../share/lengths { Length }
import ../share/measures { Measure }

pub type ActorName = Text
  where not it.is_blank() and it.char_count() <= 80, "Enter your name, in up to 80 characters."

pub type Part = Text where it.char_count() <= 80, "Keep this to 80 characters."
pub type Remark = Text where it.char_count() <= 500, "Keep this to 500 characters."

pub data Figure {
  measure: Measure,
  length: Length,
  taken_by: Text?,  // The id of the member of staff who measured, or none if the actor did.
  at: Moment,
  // A merge brought it to a line that had a later figure, so it's on record but never stands.
  came_outdated: Bool = false,
}

pub data Sheet {
  production_id: Text,
  name: ActorName,
  part: Part,
  email: Email?,
  remarks: Remark,
  link: Text,  // The secret part of the actor's address.
  // Every figure that was ever given, as it arrived. A figure's number is its position here.
  figures: List<Figure> = [],
  accepted: Set<Int> = Set(),             // by number, so a correction never inherits an acceptance
  retakes: Map<Measure, Remark> = Map(),  // what the actor was told about each
}

pub type Status = blank | unchecked | accepted | sent_back

// Only a sheet from the cast list can be without a figure.
pub fn Sheet.is_unsent(self) -> Bool { @figures.is_empty() }

pub fn Sheet.owes_figures(self) -> Bool { @is_unsent() or @retakes.size > 0 }

// The number of the figure that now stands for a measurement.
pub fn Sheet.newest(self, measure: Measure) -> Size? {
  claim if result is some(number) {
    number < @figures.size
      and @figures[number].measure == measure
      and not @figures[number].came_outdated
  }

  claim every later in 0..@figures.size {
    if @figures[later].measure == measure and not @figures[later].came_outdated {
      result is some(number) and later <= number
    }
  }

  @figures.find_last_where(figure => figure.measure == measure and not figure.came_outdated)
}

// The numbers of all of a line's figures: the one that stands, and then the rest, latest first.
pub fn Sheet.history(self, measure: Measure) -> List<Size> {
  standing = @newest(measure)
  var numbers = List<Size>()
  for number, figure in @figures {
    if figure.measure == measure { numbers.push(number) }
  }

  numbers.sort_by(it => (standing == it, @figures[it].at, not @figures[it].came_outdated))
  numbers.reversed()
}

pub fn Sheet.length(self, measure: Measure) -> Length? {
  claim if @newest(measure) is some(newest) {
    result == @figures[newest].length
  } else {
    result is none
  }

  @figures[try @newest(measure)].length
}

pub fn Sheet.status(self, measure: Measure) -> Status {
  // An earlier figure's acceptance never counts for a correction.
  claim (result is :accepted)
    == (not @retakes.has(measure) and @newest(measure) is some(newest) and @accepted.has(newest))

  if @retakes.has(measure) { return :sent_back }
  number = @newest(measure) else return :blank
  if @accepted.has(number) { :accepted } else { :unchecked }
}

// A new figure answers its measurement's retake, whoever took it.
pub fn Sheet.add_figure(edit self, figure: Figure) {
  proved require not figure.came_outdated
  claim @figures == old @figures + [figure]
  claim not @retakes.has(figure.measure)

  @figures.push(figure)
  _ = @retakes.swap_remove(figure.measure)
}
