// The garments that were cut from a sheet, and the dialog that records another.
import icons { Icon }
import widgets/dialog
import ../../share/measures { Measure }
import ../../src/cutting { ShownGarment }
import ../../src/review { Line, ShownFigure }
import ./garment_card { GarmentCard }
import ./layout { Field }
import ./units

pub view GarmentsPanel(id: Str, lines: [Line], garments: [ShownGarment]) {
  var is_recording = false

  <section class="card stack">
    <h2>"Garments"</h2>
    if garments.is_empty() {
      <p class="muted">"Nothing has been cut from this sheet yet."</p>
    } else {
      <ul class="garments">
        for shown in garments { <GarmentCard shown={shown}/> }
      </ul>
    }
    <button class="screen-only" on.click={@is_recording = true}>
      <Icon name={icons.scissors}/>"Record a cut"
    </button>
  </section>
  if @is_recording {
    <CutDialog id={id} lines={lines} on.close={@is_recording = false}/>
  }
}

view CutDialog(id: Str, lines: [Line], on.close) {
  var ticked = Map<Measure, Int>()
  live numbers = Measure.all.filter_map(measure => @ticked.get(measure))

  <dialog.Dialog aria-label="A garment that has been cut" class="cut-dialog" on.close={on.close()}>
    <form
      on.submit={
        await Server.cutting.record(id, @numbers, form)
        await on.close()
      }
    >
      <h2>"What did you cut?"</h2>
      <Field label="Garment" name="name" placeholder="Act II doublet" required autocomplete="off"/>
      <fieldset>
        <legend>"Tick the figures that it was cut from. They have to be accepted first."</legend>
        <div class="choices">
          for line in lines key line.standing.measure {
            for age, figure in line.figures if age == 0 or figure.is_accepted {
              <Choice
                measure={line.standing.measure}
                figure={figure}
                is_earlier={age > 0}
                is_sent_back={line.standing.status is :sent_back}
                ticked={edit @ticked}
              />
            }
          }
        </div>
      </fieldset>
      <footer>
        <button type="button" on.click={on.close()}>"Cancel"</button>
        <button class="primary">"Record it"</button>
      </footer>
    </form>
  </dialog.Dialog>
}

// A ticked box stays enabled, so that it can be cleared if its acceptance is undone meanwhile.
view Choice(
  measure: Measure,
  figure: ShownFigure,
  is_earlier: Bool,
  is_sent_back: Bool,
  edit ticked: Map<Measure, Int>,
) {
  live is_ticked = @ticked.get(measure) == figure.number

  <label>
    <input
      type="checkbox"
      disabled={not figure.is_accepted and not @is_ticked}
      checked={@is_ticked}
      on.change={
        if checked { @ticked[measure] = figure.number } else { _ = @ticked.swap_remove(measure) }
      }
    />
    <span>
      "{measure.label} " if is_earlier { "(earlier) " }
      if is_sent_back { <span class="badge warning">"sent back"</span> " " }
    </span>
    <i>{figure.length.shown_in(units.chosen)}</i>
  </label>
}
