// The unit that this device works in. Choosing it changes only what's shown, and calls no server.
import storage
import ../../share/lengths { Length, Unit }

live is_metric = storage.slot("is_metric", false, area: :device)

pub live chosen: Unit = if @is_metric.value { :centimeters } else { :inches }

pub view UnitSwitch() {
  <div class="segmented screen-only" role="group" aria-label="Unit">
    for unit in Unit.all {
      <button
        type="button"
        aria-pressed={@chosen == unit}
        on.click={@is_metric.set(unit is :centimeters)}
      >
        {unit.name}
      </button>
    }
  </div>
}

// A converted figure always has what was entered beneath it.
pub view Reading(length: Length?, is_circled: Bool = false) {
  <div class="reading">
    if length is some(entered) {
      <span class="figure" class.circled={is_circled}>{entered.shown_in(@chosen)}</span>
      if is_circled { <span class="sr-only">"circled"</span> }
      if entered.unit != @chosen { <small>"entered as {entered.written()}"</small> }
    } else {
      <span class="figure blank">"blank"</span>
    }
  </div>
}
