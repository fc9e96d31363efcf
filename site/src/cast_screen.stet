// One production, as the wardrobe sees it.
import icons { Icon }
import locale
import ../../src/cast
import ./cast_table { CastTable }
import ./layout { Workroom }
import ./sharing

view CastScreen(id: Text) at "/wardrobe/productions/{id}" in Workroom {
  live shown = await Server.cast.list(id)
  live production = @shown.production
  live rows = @shown.rows

  <title>{@production.title}</title>
  <header>
    <hgroup>
      <h1>{@production.title}</h1>
      if not @production.is_open {
        <p>"Closed to new sheets"</p>
      } else if @production.due is some(due) {
        <p>"Sheets due {locale.date(due)}"</p>
      }
    </hgroup>
    if @production.is_open {
      <a class="button ghost" href="/measure/{id}">"Open the form"</a>
      <button on.click={await sharing.copy_address("/measure/{id}")}>
        <Icon name={icons.link}/>"Copy the form's link"
      </button>
    }
  </header>
  <dl class="stats">
    <div><dt>"Sheets to check"</dt><dd>"{@rows.count(it => it.stage is :to_check)}"</dd></div>
    <div><dt>"Figures circled"</dt><dd>"{@rows.sum(it => it.circled)}"</dd></div>
    <div><dt>"Retakes awaited"</dt><dd>"{@rows.sum(it => it.sent_back)}"</dd></div>
  </dl>
  <div class="card"><CastTable rows={@rows}/></div>
}
