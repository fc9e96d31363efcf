// A garment's ticket: what it was cut from, and what has been corrected since.
import calls
import icons { Icon }
import locale
import widgets/dialog
import ../../share/lengths
import ../../src/cutting { ShownGarment }
import ../../src/garment { Flag, Remedy }
import ./units

table label(remedy: Remedy) -> Str {
  :recut       => "Recut"
  :altered     => "Altered"
  :left_as_cut => "Left as cut"
}

pub view GarmentCard(shown: ShownGarment, names_actor: Bool = false) {
  live decision = calls.deciding_on(shown.flags)
  live removal = calls.deciding_on(shown)

  fn remove() {
    detail = "Only do this if it was recorded by mistake. Corrections will no longer flag it."
    if await dialog.confirm(
      "Remove {shown.name}?",
      detail: detail,
      accept: "Remove it",
      is_destructive: true,
    ) {
      await Server.cutting.remove(shown.sheet_id, shown.id, @removal.seen)
    }
  }

  <li class="garment stack" class.flagged={not shown.flags.is_empty()} tabindex="-1">
    <div class="row">
      <h3>{shown.name}</h3>
      if not shown.flags.is_empty() {
        <span class="badge danger"><Icon name={icons.flag}/>"Flagged"</span>
      }
      <button
        class="small ghost icon screen-only"
        aria-label="Remove {shown.name}"
        on.click={await remove()}
      >
        <Icon name={icons.x}/>
      </button>
    </div>
    if names_actor {
      <a href="/wardrobe/sheets/{shown.sheet_id}">{shown.actor}</a>
    }
    <small class="muted">"Cut by {shown.cut_by} on {locale.moment_date(shown.cut_at)}, from"</small>
    <dl class="cut-from">
      for used in shown.cut_from key used.measure {
        <dt>{used.measure.label}</dt>
        <dd>{used.length.shown_in(units.chosen)}</dd>
      }
    </dl>
    for i, done in shown.settlements key i {
      <small class="settlement muted">
        "{label(done.remedy)} for {done.measure.label.lower_ascii()} {done.length.shown_in(units.chosen)} "
        "({done.settled_by}, {locale.moment_date(done.at)})"
      </small>
    }
    for flag in shown.flags key flag.measure {
      <FlagNote flag={flag}/>
    }
    if not shown.flags.is_empty() {
      <div class="row screen-only">
        <small class="prompt muted">"Clear the flag by saying what was done:"</small>
        for remedy in Remedy.all {
          <button
            class="small"
            aria-label="{label(remedy)}: {shown.name}"
            on.click={await Server.cutting.settle(shown.sheet_id, shown.id, @decision.seen, remedy)}
          >
            {label(remedy)}
          </button>
        }
      </div>
    }
  </li>
}

view FlagNote(flag: Flag) {
  (was, now) = lengths.show_change(flag.made_to, flag.now, units.chosen)

  <p class="flag">
    "{flag.measure.label} has gone from " <span>{was}</span> " to " <span>{now}</span> "."
  </p>
}
