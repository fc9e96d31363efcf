// One actor's sheet, as it's saved.
import email { Email }
import unicode
import ../share/lengths { Length }
import ../share/measures { Measure }

part newest_figure

pub type ActorName = Text
  where not it.is_blank() and it.char_count() <= 80, "Enter your name, in up to 80 characters."

// Two names are taken for one actor's if their keys are equal. A key is never saved.
pub fn name_key(name: Str) -> Text {
  // `words` splits at every kind of space but this one, which has no width.
  spaced = name.replace("\u{200b}", " ")
  unicode.name_key(unicode.words(spaced).join(" ")).replace("‘", "'").replace("’", "'")
}

pub type Part = Text where it.char_count() <= 80, "Keep this to 80 characters."
pub type Remark = Text where it.char_count() <= 500, "Keep this to 500 characters."

pub data Figure {
  measure: Measure,
  length: Length,
  taken_by: Text?,  // The id of the member of staff who measured, or none if the actor did.
  at: Moment,
  came_outdated: Bool = false,  // newest_figure.stet explains this.
  // Staff took it off its line. It keeps its place, so that no other figure's number changes.
  is_removed: Bool = false,
}

pub fn Figure.is_on(self, line: Measure) -> Bool { @measure == line and not @is_removed }

pub data Sheet {
  production_id: Text,
  name: ActorName,
  part: Part,
  email: Email?,
  remarks: Remark,
  link: Text,  // The secret part of the actor's address.
  // Every figure that was ever given, as it arrived. A figure's number is its position here.
  figures: List<Figure> = [],
  accepted: Set<Int> = Set(),             // by number, so a correction never inherits an acceptance
  retakes: Map<Measure, Remark> = Map(),  // what the actor was told about each
  fallbacks: Map<Measure, Size> = Map(),  // newest_figure.stet explains this.
}

pub type Status = blank | unchecked | accepted | sent_back

// A sheet from the cast list starts with no figure, and any sheet can have them all removed.
pub fn Sheet.is_unsent(self) -> Bool { @figures.all(figure => figure.is_removed) }

pub fn Sheet.owes_figures(self) -> Bool { @is_unsent() or @retakes.size > 0 }

pub fn Sheet.length(self, measure: Measure) -> Length? {
  claim if @newest(measure) is some(newest) {
    result == @figures[newest].length
  } else {
    result is none
  }

  @figures[try @newest(measure)].length
}

pub fn Sheet.status(self, measure: Measure) -> Status {
  // An earlier figure's acceptance never counts for a correction.
  claim (result is :accepted)
    == (not @retakes.has(measure) and @newest(measure) is some(newest) and @accepted.has(newest))

  if @retakes.has(measure) { return :sent_back }
  number = @newest(measure) else return :blank
  if @accepted.has(number) { :accepted } else { :unchecked }
}

// A new figure answers its measurement's retake, whoever took it.
pub fn Sheet.add_figure(edit self, figure: Figure) {
  proved require figure.is_fresh()
  claim @figures == old @figures + [figure]
  claim not @retakes.has(figure.measure)

  @figures.push(figure)
  _ = @retakes.swap_remove(figure.measure)
}
