// One production, as the wardrobe sees it.
import icons { Icon }
import locale
import widgets/tabs
import ../../src/cast
import ../../src/cutting { ShownGarment }
import ./cast_list_dialog { CastListDialog }
import ./cast_table { CastTable }
import ./garment_card { GarmentCard }
import ./layout { Workroom }
import ./reminders_dialog { RemindersDialog }
import ./sharing
import ./units { UnitSwitch }

table Tab  | label: Str {
  sheets   | "Actors"
  garments | "Garments"
}

view CastScreen(id: Text, edit show: Tab = :sheets) at "/wardrobe/productions/{id}" in Workroom {
  live shown = await Server.cast.list(id)
  live garments = await Server.cutting.for_production(id)
  live production = @shown.production
  live rows = @shown.rows
  var is_pasting = false
  var is_reminding = false

  <title>{@production.title}</title>
  <header>
    <hgroup>
      <h1>{@production.title}</h1>
      if not @production.is_open {
        <p>"Closed to new sheets"</p>
      } else if @production.due is some(due) {
        <p>"Sheets due {locale.date(due)}"</p>
      }
    </hgroup>
    if @production.is_open {
      <a class="button" href="/measure/{id}">"Open the form"</a>
      <button on.click={await sharing.copy_address("/measure/{id}")}>
        <Icon name={icons.link}/>"Copy the form's link"
      </button>
    }
    <button on.click={@is_pasting = true}>
      <Icon name={icons.clipboard_list}/>"Paste the cast"
    </button>
    <button on.click={@is_reminding = true}><Icon name={icons.mail}/>"Send reminders"</button>
  </header>
  if @is_pasting {
    <CastListDialog production_id={id} on.close={@is_pasting = false}/>
  }
  if @is_reminding {
    <RemindersDialog production_id={id} on.close={@is_reminding = false}/>
  }
  <dl class="stats">
    <div><dt>"Sheets to check"</dt><dd>"{@rows.count(it => it.stage is :to_check)}"</dd></div>
    <div><dt>"Figures circled"</dt><dd>"{@rows.sum(it => it.circled)}"</dd></div>
    <div><dt>"Retakes awaited"</dt><dd>"{@rows.sum(it => it.sent_back)}"</dd></div>
    <div><dt>"Garments flagged"</dt><dd>"{@rows.sum(it => it.flagged)}"</dd></div>
    <div><dt>"Not sent yet"</dt><dd>"{@rows.count(it => it.stage is :not_sent)}"</dd></div>
  </dl>
  <div class="card stack">
    <tabs.Tabs
      id="production"
      aria-label="Lists"
      items={Tab.all}
      selected={@show}
      on.select={@show = value}
    >
      view label(item) { {item.label} }
    </tabs.Tabs>
    <tabs.Panel id="production">
      match @show {
        :sheets => <CastTable rows={@rows}/>
        :garments => <CuttingList garments={@garments}/>
      }
    </tabs.Panel>
  </div>
}

view CuttingList(garments: [ShownGarment]) {
  live flagged_first = garments.sorted_by(it => it.flags.is_empty())

  if garments.is_empty() {
    <p class="empty">"Nothing has been cut yet. Record each garment on its actor's sheet."</p>
  } else {
    <div class="stack">
      <div class="row"><UnitSwitch/></div>
      <ul class="garments">
        for shown in @flagged_first { <GarmentCard shown={shown} names_actor={true}/> }
      </ul>
    </div>
  }
}
