// The first screen for staff, which lists the productions.
import icons { Icon }
import locale
import router
import ../../src/productions { ListedProduction }
import ../../src/sample
import ./layout { Workroom }
import ./production_forms { NewProductionDialog, ProductionEditor }

view ProductionsScreen() at "/wardrobe" in Workroom {
  live listed = await Server.productions.list()
  live may_load_sample = await Server.sample.may_load()
  var is_adding = false

  <title>"Productions"</title>
  <header>
    <hgroup>
      <h1>"Productions"</h1>
      <p>"Actors need the link to an open production's form."</p>
    </hgroup>
    if @may_load_sample {
      <button on.click={await load_sample()}>"Load the sample"</button>
    }
    <button class="primary" on.click={@is_adding = true}>
      <Icon name={icons.plus}/>"New production"
    </button>
  </header>
  if @listed.is_empty() {
    <p class="empty">"There are no productions yet. Add one, and send the cast its form's link."</p>
  }
  <ul class="productions">
    for entry in @listed { <ProductionCard listed={entry}/> }
  </ul>
  if @is_adding { <NewProductionDialog on.close={@is_adding = false}/> }
}

fn load_sample() {
  id = await Server.sample.load()
  router.push("/wardrobe/productions/{id}")
}

view ProductionCard(listed: ListedProduction) {
  live production = listed.production
  var is_editing = false

  <li class="card stack">
    <div class="row">
      <h2><a href="/wardrobe/productions/{listed.id}">{@production.title}</a></h2>
      <button
        class="ghost icon end"
        aria-label="Edit {@production.title}"
        on.click={@is_editing = true}
      >
        <Icon name={icons.pencil}/>
      </button>
    </div>
    <p class="row">
      if @production.is_open {
        <span class="status success">"Open"</span>
      } else {
        <span class="status">"Closed"</span>
      }
      if @production.due is some(due) { <span class="muted">"Sheets due {locale.date(due)}"</span> }
    </p>
    <p class="progress">
      "{listed.sheets.with_noun("sheet", "sheets")}, {listed.to_check} to check"
      if listed.not_sent > 0 { ", {listed.not_sent} not sent yet" }
    </p>
    if listed.flagged > 0 {
      <p>
        <span class="badge danger">
          "{listed.flagged.with_noun("garment", "garments")} flagged"
        </span>
      </p>
    }
    if @is_editing {
      <ProductionEditor id={listed.id} production={@production} on.close={@is_editing = false}/>
    }
  </li>
}
