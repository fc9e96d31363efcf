// A garment's ticket: what it was cut from, and what has been corrected since.
import calls
import icons { Icon }
import locale
import widgets/dialog
import ../../share/lengths { Unit }
import ../../src/cutting { DoubtfulFlag, ShownGarment }
import ../../src/garment { Flag, Remedy, Stroke }
import ./units

table label(remedy: Remedy) -> Str {
  :recut       => "Recut"
  :altered     => "Altered"
  :left_as_cut => "Left as cut"
}

table stroke_label(stroke: Stroke) -> Str {
  :struck_out => "Struck out"
  :put_back   => "Put back"
}

table doubt_label(is_circled: Bool, is_sent_back: Bool) -> Str {
  true  | true  => "circled and sent back"
  true  | false => "circled"
  false | true  => "sent back"
  false | false => "unchecked"
}

// The figure reads as it does in the flag.
fn describe(doubtful: DoubtfulFlag, unit: Unit) -> Text {
  DoubtfulFlag { flag, is_circled, is_sent_back } = doubtful
  (_, now) = lengths.show_change(flag.made_to, flag.now, unit)
  "{flag.measure.label} is now {now}, which is {doubt_label(is_circled, is_sent_back)}."
}

pub view GarmentCard(shown: ShownGarment, names_actor: Bool = false) {
  live decision = calls.deciding_on(shown.flags)
  live striking = calls.deciding_on(shown)

  fn settle(remedy: Remedy) {
    // This is taken before asking, so that an answer can't cover a flag that came after the
    // question.
    seen = copy @decision.seen
    if remedy is :recut | :altered {
      doubtful = await Server.cutting.doubtful_flags(shown.sheet_id, shown.id)
      goes_ahead = doubtful.is_empty()
        or await dialog.confirm(
          "{shown.name}: {label(remedy).lower_ascii()} to a figure that isn't accepted?",
          detail: doubtful.map(it => describe(it, units.chosen)).join(" "),
          accept: "Record it anyway",
        )
      if not goes_ahead { return }
    }

    await Server.cutting.settle(shown.sheet_id, shown.id, seen, remedy)
  }

  fn remove() {
    detail = "It stays on the sheet, struck out. Corrections won't flag it unless it's put back."
    if await dialog.confirm(
      "Remove {shown.name}?",
      detail: detail,
      accept: "Remove it",
      is_destructive: true,
    ) {
      await Server.cutting.strike(shown.sheet_id, shown.id, @striking.seen, :struck_out)
    }
  }

  fn put_back() {
    await Server.cutting.strike(shown.sheet_id, shown.id, @striking.seen, :put_back)
  }

  <li
    class="garment stack"
    class.flagged={not shown.flags.is_empty()}
    class.struck-out={shown.is_struck_out}
    tabindex="-1"
  >
    <div class="row">
      <h3>{shown.name}</h3>
      if not shown.flags.is_empty() {
        <span class="badge danger"><Icon name={icons.flag}/>"Flagged"</span>
      }
      if shown.is_struck_out {
        <span class="badge">"Struck out"</span>
      } else {
        <button
          class="small ghost icon screen-only"
          aria-label="Remove {shown.name}"
          on.click={await remove()}
        >
          <Icon name={icons.x}/>
        </button>
      }
    </div>
    if names_actor {
      <a href="/wardrobe/sheets/{shown.sheet_id}">{shown.actor}</a>
    }
    <small class="muted">"Cut by {shown.cut_by} on {locale.moment_date(shown.cut_at)}, from"</small>
    <dl class="cut-from">
      for used in shown.cut_from key used.measure {
        <dt>{used.measure.label}</dt>
        <dd>{used.length.shown_in(units.chosen)}</dd>
      }
    </dl>
    <Record shown={shown}/>
    if shown.is_struck_out {
      <div class="row screen-only">
        <button class="small" aria-label="Put back {shown.name}" on.click={await put_back()}>
          "Put back"
        </button>
      </div>
    }
    for flag in shown.flags key flag.measure {
      <FlagNote flag={flag}/>
    }
    for measure in shown.out_for_retake {
      <p class="alert warning">"{measure.label} is out for a retake."</p>
    }
    if not shown.flags.is_empty() {
      <div class="row screen-only">
        <small class="prompt muted">"Clear the flag by saying what was done:"</small>
        for remedy in Remedy.all {
          <button
            class="small"
            aria-label="{label(remedy)}: {shown.name}"
            on.click={await settle(remedy)}
          >
            {label(remedy)}
          </button>
        }
      </div>
    }
  </li>
}

// All that has been done since it was cut, oldest first.
view Record(shown: ShownGarment) {
  remedies = shown.settlements.map(it => {
    figure = "{it.measure.label.lower_ascii()} {it.length.shown_in(units.chosen)}"
    (it.at, it.settled_by, "{label(it.remedy)} for {figure}")
  })

  strokes = shown.strikings.map(it => (it.at, it.made_by, "{stroke_label(it.stroke)}"))

  for i, (at, who, what) in (remedies + strokes).sorted_by(it => it.0) key i {
    <small class="settlement muted">"{what} ({who}, {locale.moment_date(at)})"</small>
  }
}

pub view FlagNote(flag: Flag) {
  (was, now) = lengths.show_change(flag.made_to, flag.now, units.chosen)

  <p class="flag">
    "{flag.measure.label} has gone from " <span>{was}</span> " to " <span>{now}</span> "."
  </p>
}
