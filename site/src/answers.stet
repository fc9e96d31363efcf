// The blank on a line, where someone types a figure.
import calls
import editing { Draft }
import widgets/dialog
import ../../share/lengths { Unit }
import ../../share/measures { Entry, Measure }
import ./units

// `unit` is the one that was chosen when typing began, so that switching can't change what the text
// means. It's none while the line is blank.
pub data Answer { key measure: Measure, text: Text = "", unit: Unit? = none }

pub fn all_blank() -> List<Answer> { Measure.all.map(measure => Answer { measure }) }

// Leaves out the blanks, and fails at the first answer that can't be read.
pub fn to_entries(answers: [Answer], chosen: Unit) -> List<Entry> {
  // Each line is sent under its own measurement. If it has a unit, the switch makes no difference.
  claim if succeeds {
    every answer in answers {
      answer.text.is_blank() or any entry in result { is_read_from(entry, answer, chosen) }
    }
  }

  claim if succeeds {
    every entry in result {
      any answer in answers { is_read_from(entry, answer, chosen) }
    }
  }

  var entries = List<Entry>()
  for answer in answers {
    if answer.text.is_blank() { continue }
    length = lengths.parse(answer.text, answer.unit else chosen) else fail calls.invalid(
      "{answer.measure.label} on line {answer.measure.number()} can't be read."
    )
    entries.push(Entry { measure: answer.measure, length })
  }

  entries
}

spec fn is_read_from(entry: Entry, answer: Answer, chosen: Unit) -> Bool {
  entry.measure == answer.measure
    and entry.length.unit == (answer.unit else chosen)
    and lengths.parse(answer.text, entry.length.unit) == entry.length
}

// What an actor is to send, or none if they were asked about it and went back.
pub fn confirmed_entries(answers: [Answer]) -> List<Entry>? {
  entries = to_entries(answers, units.chosen)
  if await confirm_unusual(entries) { entries } else { none }
}

// Asks an actor about any unusual figures, since the last one typed has had no chance to show its
// hint. Returns whether to send them all.
fn confirm_unusual(entries: [Entry]) -> Bool {
  unusual = entries.filter(it => not it.measure.is_usual(it.length))
  if unusual.is_empty() { return true }
  await dialog.confirm(
    "Please check {unusual.size.with_noun("unusual figure", "unusual figures")}",
    detail: unusual.map(it => "{it.measure.label}: {it.length.written()}").join(", "),
    accept: "Send it anyway",
    decline: "Go back",
    is_destructive: true,  // so that "Go back" has the focus, and a second Enter sends nothing
  )
}

pub view AnswerField(measure: Measure, edit answer: Draft<Answer>, ...input) {
  live text = @answer.text.text()
  live unit = @answer.unit.value() else units.chosen
  live length = lengths.parse(@text, @unit)
  live is_unreadable = @length is none and not @text.is_blank()

  // The hint is hidden while the field has the focus, and may appear under a finger that's down.
  var press_began_on_hint = false

  <span class="answer" on.focusin={@press_began_on_hint = false}>
    <input
      aria-label={measure.label}
      aria-invalid={@is_unreadable}
      autocomplete="off"
      value={edit @answer.text}
      on.input={@answer.unit.set(if value.is_blank() { none } else { some(@unit) })}
      ...
    />
    <span class="unit">{@unit.symbol}</span>
  </span>
  if @is_unreadable {
    <small class="hint unreadable">"Write a number, such as {example(@unit)}."</small>
  } else if @length is some(length) and not measure.is_usual(length) {
    <UnusualHint
      measure={measure}
      text={@text}
      is_pressed={edit @press_began_on_hint}
      on.relabel={@answer.unit.set(value)}
    />
  } else if @length is some(length) and length.unit != units.chosen {
    <small class="hint">"Kept as you entered it, which is {length.shown_in(units.chosen)}."</small>
  }
}

table example(unit: Unit) -> Str {
  :inches      => "34, 34.5 or 34 1/2"
  :centimeters => "86 or 86.5"
}

// The commonest cause is reading one side of the tape with the switch set to the other.
view UnusualHint(measure: Measure, text: Str, edit is_pressed: Bool, on.relabel: Unit) {
  <small class="hint unusual" on.pointerdown={@is_pressed = true}>
    "That's unusual, so please check it."
    for unit in Unit.all {
      relabeled = lengths.parse(text, unit) else continue
      if measure.is_usual(relabeled) {
        // A key's click has a count of 0.
        <button
          type="button"
          class="link"
          on.click={if @is_pressed or event.click_count == 0 { on.relabel(unit) }}
        >
          "I meant {relabeled.written()}"
        </button>
      }
    }
  </small>
}
