// One line of the wardrobe's copy.
import calls { Seen }
import icons { Icon }
import locale
import widgets/dialog
import ../../share/measures { Measure }
import ../../src/decisions
import ../../src/removal { Removal }
import ../../src/review { Line, Standing }
import ./fitting_dialog { FittingDialog }
import ./units { Reading }

pub view ReviewLine(id: Str, line: Line, edit ticked: Set<Measure>) {
  live standing = line.standing
  live removable = if line.figures.first()?.is_accepted == false { @standing.figure } else { none }

  <div class="question">
    <b>{@standing.measure.label}</b>
    match @standing.status {
      :accepted => <small class="verdict accepted">"✓ Accepted"</small>
      :sent_back if line.message.is_blank() => <small class="verdict sent-back">"Sent back"</small>
      :sent_back => <small class="verdict sent-back">"Sent back: {line.message}"</small>
      :blank | :unchecked => {}
    }
  </div>
  <Reading length={line.figures.first()?.length} is_circled={@standing.is_circled}/>
  <LineActions id={id} standing={@standing} removable={@removable} ticked={edit @ticked}/>
  if line.figures.size > 1 {
    <ul class="history" aria-label="Every figure for {@standing.measure.label}">
      for figure in line.figures {
        <li>
          "{figure.length.written()} from {figure.taken_by}, {locale.moment_date(figure.at)}"
          if not figure.used_for.is_empty() { <b>" · used for {figure.used_for.join(", ")}"</b> }
        </li>
      }
    </ul>
  }
}

fn what_is_left(asked: Removal) -> Text {
  verdict = if asked.is_next_accepted { "accepted" } else { "unchecked" }
  reading = asked.next.map(it => "read {it.written()}, which is {verdict}") else "be blank"
  retake = if asked.retake is none { "" } else { " It stays sent back." }
  "{asked.measure.label} will then {reading}.{retake} This can't be undone."
}

// `removable` is the number of the line's newest figure, unless that's accepted.
view LineActions(id: Str, standing: Standing, removable: Int?, edit ticked: Set<Measure>) {
  live measure = standing.measure
  live lines: List<Standing> = [standing]
  live decision = calls.deciding_on(@lines)
  var is_entering = false

  fn remove(number: Int) {
    asked = await Server.removal.preview(id, number)
    if await dialog.confirm(
      "Remove {asked.length.written()} from this line?",
      detail: what_is_left(asked),
      accept: "Remove it",
      is_destructive: true,
    ) {
      // allow(unchecked-edit): no refresh changes `asked`, so it's just what the question said
      await Server.removal.remove(id, Seen.of(asked))
    }
  }

  <div class="line-actions screen-only" tabindex="-1">
    if standing.status is :accepted | :sent_back {
      <button
        class="small ghost"
        aria-label="Undo {@measure.label}"
        on.click={await Server.decisions.undo(id, @decision.seen)}
      >
        "Undo"
      </button>
    }
    if standing.status is not :accepted and standing.figure is not none {
      <button
        class="small"
        aria-label="Accept {@measure.label}"
        on.click={await Server.decisions.accept(id, @decision.seen)}
      >
        "Accept"
      </button>
    }
    if removable is some(number) {
      <button
        class="small ghost"
        aria-label="Remove {@measure.label}"
        on.click={await remove(number)}
      >
        "Remove"
      </button>
    }
    <label>
      <input
        type="checkbox"
        aria-label="Retake {@measure.label}"
        checked={@ticked.has(@measure)}
        on.change={if checked { @ticked.add(@measure) } else { _ = @ticked.swap_remove(@measure) }}
      />
      "Retake"
    </label>
    <button
      class="small ghost icon"
      aria-label="Enter {@measure.label}"
      data-tip="Enter your own figure"
      on.click={@is_entering = true}
    >
      <Icon name={icons.pencil}/>
    </button>
  </div>
  if @is_entering {
    <FittingDialog id={id} measure={@measure} on.close={@is_entering = false}/>
  }
}
