// The garments that were cut from a sheet, and the dialog that records another.
import calls
import icons { Icon }
import widgets/dialog
import ../../share/measures { Measure }
import ../../src/cutting { ShownGarment }
import ../../src/review { Line }
import ./garment_card { GarmentCard }
import ./layout { Field }
import ./units

pub view GarmentsPanel(id: Str, lines: [Line], garments: [ShownGarment]) {
  var is_recording = false

  <section class="card stack">
    <h2>"Garments"</h2>
    if garments.is_empty() {
      <p class="muted">"Nothing has been cut from this sheet yet."</p>
    } else {
      <ul class="garments">
        for shown in garments { <GarmentCard shown={shown}/> }
      </ul>
    }
    <button class="screen-only" on.click={@is_recording = true}>
      <Icon name={icons.scissors}/>"Record a cut"
    </button>
  </section>
  if @is_recording {
    <CutDialog id={id} lines={lines} on.close={@is_recording = false}/>
  }
}

view CutDialog(id: Str, lines: [Line], on.close) {
  var ticked = Set<Measure>()
  live chosen = lines.map(line => line.standing).filter(it => @ticked.has(it.measure))
  live decision = calls.deciding_on(@chosen)

  <dialog.Dialog aria-label="A garment that has been cut" class="cut-dialog" on.close={on.close()}>
    <form
      on.submit={
        await Server.cutting.record(id, @decision.seen, form)
        await on.close()
      }
    >
      <h2>"What did you cut?"</h2>
      <Field label="Garment" name="name" placeholder="Act II doublet" required autocomplete="off"/>
      <fieldset>
        <legend>"Tick the figures that it was cut from. They have to be accepted first."</legend>
        <div class="choices">
          for line in lines key line.standing.measure {
            <Choice line={line} ticked={edit @ticked}/>
          }
        </div>
      </fieldset>
      <footer>
        <button type="button" on.click={on.close()}>"Cancel"</button>
        <button class="primary">"Record it"</button>
      </footer>
    </form>
  </dialog.Dialog>
}

// A ticked box stays enabled, so that it can be cleared if its figure is corrected meanwhile.
view Choice(line: Line, edit ticked: Set<Measure>) {
  live measure = line.standing.measure

  <label>
    <input
      type="checkbox"
      aria-label="Cut from {@measure.label}"
      disabled={line.standing.status is not :accepted and not @ticked.has(@measure)}
      checked={@ticked.has(@measure)}
      on.change={if checked { @ticked.add(@measure) } else { _ = @ticked.swap_remove(@measure) }}
    />
    <span>{@measure.label}</span>
    <i>{line.figures.first()?.length.shown_in(units.chosen) else "blank"}</i>
  </label>
}
