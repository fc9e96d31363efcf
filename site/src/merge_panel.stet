// Where staff choose the sheet to merge this one into, and see what that will do.
import calls
import icons { Icon }
import locale
import router
import text_search
import widgets/combobox
import widgets/dialog
import widgets/toasts
import ../../share/lengths
import ../../src/as_seen { Version }
import ../../src/cast { CastRow }
import ../../src/merging { GarmentFlag, LineChange, Preview }
import ./garment_card { FlagNote }
import ./mail_promises { mailed_to }
import ./units

pub view MergePanel(id: Str, name: Str, production_id: Str, has_garments: Bool, can_mail: Bool) {
  var is_merging = false

  <section class="card stack screen-only">
    <h2>"Another sheet for this actor?"</h2>
    if has_garments {
      <p class="muted">
        "Garments were cut from this one, so it has to be kept. Open the other, and merge it into this."
      </p>
    } else {
      <button on.click={@is_merging = true}>"Merge into another sheet"</button>
    }
  </section>
  if @is_merging {
    <MergeDialog
      id={id}
      name={name}
      production_id={production_id}
      can_mail={can_mail}
      on.close={@is_merging = false}
    />
  }
}

view MergeDialog(id: Str, name: Str, production_id: Str, can_mail: Bool, on.close) {
  var kept_id: Text? = none

  <dialog.Dialog aria-label="Merge this sheet" class="merge-dialog" on.close={on.close()}>
    <div class="step stack">
      if @kept_id is some(kept_id) {
        <h2>"Merge these sheets?"</h2>
        <Previewer kept_id={kept_id} other_id={id} can_mail={can_mail} on.close={on.close()}/>
      } else {
        <h2>"Which sheet should {name}'s go into?"</h2>
        <Picker id={id} name={name} production_id={production_id} on.pick={@kept_id = value}/>
        <div class="row"><button class="end" on.click={on.close()}>"Cancel"</button></div>
      }
    </div>
  </dialog.Dialog>
}

// Sheets whose names contain this one's come first.
view Picker(id: Str, name: Str, production_id: Str, on.pick: Text) {
  var typed = ""
  live listed = Server.cast.list(production_id)
  live matches = (@listed?.rows else [])
    .filter(it => it.id != id and text_search.contains("{it.name} {it.part}", @typed))
    .sorted_by(it => (not text_search.contains(it.name, name.trim()), it.name.lower_ascii()))

  // In a form that saves nothing, the text counts as a search, so the page never says it's lost.
  <form role="search" on.submit={}>
    <combobox.Combobox
      aria-label="The sheet to keep"
      placeholder="Name or part"
      mode={:always_open}
      text={@typed}
      options={@matches}
      no_options={if @listed is none { "Looking…" } else { "No other sheet matches." }}
      on.input={@typed = value}
      on.pick={on.pick(value.id)}
    >
      view row(sheet) { <Choice sheet={sheet}/> }
    </combobox.Combobox>
  </form>
}

view Choice(sheet: CastRow) {
  sent = sheet.last_figure_at.map(at => "Last figure {locale.moment_date(at)}") else "Not sent yet"

  <span>{sheet.name}</span>
  " "
  <small class="muted">
    if not sheet.part.is_blank() { "{sheet.part} · " } {sent}
  </small>
}

view Previewer(kept_id: Str, other_id: Str, can_mail: Bool, on.close) {
  live previewed = Server.merging.preview(kept_id, other_id)

  if @previewed.failure is none and @previewed is some(preview) {
    <Outcome
      kept_id={kept_id}
      other_id={other_id}
      preview={preview}
      can_mail={can_mail}
      on.close={on.close()}
    />
  } else {
    <p role="status">{@previewed.failure?.message else "Comparing them…"}</p>
    <div class="row"><button class="end" on.click={on.close()}>"Cancel"</button></div>
  }
}

view Outcome(kept_id: Str, other_id: Str, preview: Preview, can_mail: Bool, on.close) {
  live decision = calls.deciding_on(preview)
  live recipient = mailed_to(preview.kept.contact.email, can_mail)

  fn merge() {
    is_mailed = @recipient is not none
    await Server.merging.merge(kept_id, other_id, @decision.seen)
    router.replace("/wardrobe/sheets/{kept_id}")
    if is_mailed {
      toasts.show("Merged. The kept link is being emailed.", kind: :success)
    } else {
      toasts.show("Merged. No email went out, so pass on the kept link.", duration: 0s)
    }
  }

  <dl class="sides">
    <Side fate="Kept, with its link" sheet={preview.kept}/>
    <Side fate="Goes, with its link" sheet={preview.other}/>
  </dl>

  // Only this part scrolls, so the names stay in view. It takes the focus, so that it opens at its
  // top and a second Enter presses nothing.
  <div
    class="effects stack"
    role="group"
    aria-label="What the merge will do"
    tabindex="0"
    autofocus
  >
    <section>
      <h3>"Lengths that will change"</h3>
      if preview.changes.is_empty() { <p class="muted">"None"</p> }
      for change in preview.changes { <p class="change">{describe_change(change)}</p> }
    </section>
    <Flags title="Flags that will be raised" flags={preview.raised}/>
    <Flags title="Flags that will be cleared" flags={preview.cleared}/>
    <p class="muted">
      "Every figure and note comes across, and those figures will need checking. This can't be undone."
    </p>
    if @recipient is some(address) {
      <p class="muted">"The kept link will be emailed to {address}."</p>
    } else {
      <p class="alert warning">"No email will go out, so pass on the kept link yourself."</p>
    }
    <p class="more-below screen-only" aria-hidden="true">
      <Icon name={icons.arrow_down}/>"Scroll down for more"
    </p>
    <div class="row merge-buttons">
      <button class="end" on.click={on.close()}>"Cancel"</button>
      <button class="danger" on.click={await merge()}>"Merge them"</button>
    </div>
  </div>
}

// The two may well have the same name.
view Side(fate: Str, sheet: Version) {
  details: List<Text> = [
    sheet.part,
    sheet.contact.email else "no email",
    sheet.contents.figure_count.with_noun("figure", "figures"),
  ]

  <dt>{fate}</dt>
  <dd><b>{sheet.contact.name}</b></dd>
  <dd class="details muted">{details.filter(it => not it.is_blank()).join(" · ")}</dd>
}

fn describe_change(change: LineChange) -> Text {
  (was, now) = match change.was {
    some(length) => lengths.show_change(length, change.now, units.chosen)
    none => ("blank", change.now.shown_in(units.chosen))
  }

  "{change.measure.label}, from {was} to {now}"
}

view Flags(title: Str, flags: [GarmentFlag]) {
  if flags.is_empty() { return }
  <section aria-label={title}>
    <h3>{title}</h3>
    for i, shown in flags key i {
      <div class="garment-flag"><b>"{shown.garment}: "</b><FlagNote flag={shown.flag}/></div>
    }
  </section>
}
