import ../share/lengths { Length, inches }
import ./sheet { Status, remove_newest, sheet_with }

fn give(edit sheet: Sheet, measure: Measure, length: Length, minute: Int) {
  sheet.add_figure(Figure { measure, length, taken_by: none, at: Moment.epoch() + 1m * minute })
}

// A sheet whose waist was given at each of these minutes.
fn with_waists(waists: [(Str, Int)]) -> Sheet {
  var sheet = sheet_with([])
  for (typed, minute) in waists { give(edit sheet, :waist, inches(typed), minute) }
  sheet
}

fn waists(sheet: Sheet) -> List<Text> {
  sheet.history(:waist).map(number => sheet.figures[number].length.written())
}

test "the figure given latest stands, and a tie goes to the kept sheet" {
  kept = with_waists([("27", 1), ("28", 5)])
  expect waists(combine(kept, with_waists([("30", 3)]))) == ["28 in", "30 in", "27 in"]
  expect waists(combine(kept, with_waists([("30", 5)]))) == ["28 in", "30 in", "27 in"]
  expect waists(combine(kept, with_waists([("29", 0), ("30", 6)])))
    == ["30 in", "28 in", "27 in", "29 in"]
  expect waists(combine(with_waists([]), kept)) == ["28 in", "27 in"]
}

test "a correction stands even if the clock was set back, and a merge doesn't bring back the old figure" {
  corrected = with_waists([("27", 900), ("28", 5)])
  expect waists(corrected) == ["28 in", "27 in"]
  older = with_waists([("30", 1)])
  expect combine(corrected, older).length(:waist) == inches("28")
  expect combine(older, corrected).length(:waist) == inches("28")
}

test "a line that's blank and sent back on both sheets has the kept sheet's message" {
  var kept = sheet_with([]), other = sheet_with([])
  kept.retakes[:waist] = "Ours"
  other.retakes[:waist] = "Theirs"
  other.retakes[:hips] = "Theirs"
  merged = combine(kept, other)
  expect merged.retakes.get(:waist) == "Ours" and merged.retakes.get(:hips) == "Theirs"
}

test "after a merge, removals go back through both sheets' figures in the order they were given" {
  (one, two) = (with_waists([("27", 1), ("29", 3)]), with_waists([("26", 0), ("28", 2), ("30", 4)]))
  var merged = each(combine(one, two), combine(two, one))
  for typed in ["30", "29", "28", "27", "26"] {
    expect merged.length(:waist) == inches(typed)
    remove_newest(edit merged, :waist)
  }

  expect merged.is_unsent()
}

test "a merge brings back no removed figure, and the one that stood instead can be overtaken" {
  var mended = with_waists([("27", 1), ("37", 5)])
  remove_newest(edit mended, :waist)
  (minute, expected) = each((0, "27 in, 30 in"), (3, "30 in, 27 in"))
  another = with_waists([("30", minute)])
  expect waists(combine(mended, another)).join(", ") == expected
  expect waists(combine(another, mended)).join(", ") == expected
}

test "the kept sheet takes the other's remarks only if it has none" {
  other = Sheet { ..sheet_with([]), remarks: "No wool" }
  expect combine(Sheet { ..sheet_with([]), remarks: each("", " ") }, other).remarks == "No wool"
  expect combine(Sheet { ..sheet_with([]), remarks: "No latex" }, other).remarks == "No latex"
  expect combine(other, sheet_with([])).remarks == "No wool"
}

// ## Against a model of one line, written from the ticket

type Which = Int where 0 <= it <= 2

type Step =
  | tick
  | give(Which)
  | accept(Which)
  | send_back(Which)
  | remove(Which)
  | merge(Which, Which)

data ModelFigure { length: Length, minute: Int, is_accepted: Bool = false }

// Its figures are newest first.
data ModelLine { figures: List<ModelFigure> = [], retake: Text? = none }

fn ModelLine.status(self) -> Status {
  if @retake is not none { return :sent_back }
  newest = @figures.first() else return :blank
  if newest.is_accepted { :accepted } else { :unchecked }
}

fn model_merge(kept: ModelLine, other: ModelLine) -> ModelLine {
  incoming = other.figures.map(it => ModelFigure { ..it, is_accepted: false })
  figures = (kept.figures + incoming).sorted_by(it => -it.minute)
  is_ours = figures.first() is some(newest) and kept.figures.has(newest)
  is_theirs = not figures.is_empty() and not is_ours
  var retake: Text? = none
  if not is_ours { retake = other.retake }
  if not is_theirs and kept.retake is not none { retake = kept.retake }
  ModelLine { figures, retake }
}

test "sheets that are merged again and again agree with the model" (steps: List<Step>) {
  var sheets = List.filled(3, sheet_with([])), models = List.filled(3, ModelLine {}), minute = 0
  for i, step in steps {
    match step {
      :tick => minute += 1
      :give(on) => {
        length = Length { thousandths: i + 1, unit: :inches }
        give(edit sheets[on], :waist, length, minute)
        models[on].figures.insert(0, ModelFigure { length, minute })
        models[on].retake = none
      }
      :accept(on) => if sheets[on].newest(:waist) is some(number) {
        sheets[on].accepted.add(number)
        models[on].figures[0].is_accepted = true
      }
      :send_back(on) => {
        sheets[on].retakes[:waist] = "Step {i}"
        models[on].retake = "Step {i}"
      }
      :remove(on) => if models[on].figures.first()?.is_accepted == false {
        next = sheets[on].history(:waist).get(1).map(number => sheets[on].figures[number].length)
        remove_newest(edit sheets[on], :waist)
        _ = models[on].figures.remove(0)

        // The ticket leaves a tie open, so that goes to whichever was listed next.
        models[on].figures.sort_by(it => (-it.minute, it.length != next))
      }
      :merge(kept, other) => if kept != other {
        sheets[kept] = combine(sheets[kept], sheets[other])
        models[kept] = model_merge(models[kept], models[other])
        sheets[other] = sheet_with([])
        models[other] = ModelLine {}
      }
    }

    for on, sheet in sheets {
      model = models[on]
      shown = sheet.history(:waist).map(number => ModelFigure {
        length: sheet.figures[number].length,
        minute: (sheet.figures[number].at - Moment.epoch()).ms() / 60_000,
        is_accepted: sheet.accepted.has(number),
      })

      expect sheet.length(:waist) == model.figures.first()?.length
      expect shown.first() == model.figures.first()
      expect shown.map(it => it.minute) == model.figures.map(it => it.minute)
      expect model.figures.all(it => shown.has(it))
      expect sheet.status(:waist) == model.status() and sheet.retakes.get(:waist) == model.retake
    }
  }
}
