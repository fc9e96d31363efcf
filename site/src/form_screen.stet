// The public form.
import drafts
import editing { Draft }
import router
import widgets/toasts
import ../../share/addresses
import ../../share/measures { Section }
import ../../src/actors { Actor, OpenProduction }
import ./answers { Answer }
import ./blank_sheet { BlankLine, DueDate, Instructions, RemarksBox }
import ./layout { Field, Tabletop }
import ./ruled_sheet { RuledSection }
import ./units { UnitSwitch }

view Home() at "/" in Tabletop {
  <Notice title="Cast measurement sheets">
    <p>"To send your measurements, ask the wardrobe for the form's link."</p>
  </Notice>
  <a class="staff-link screen-only" href="/wardrobe">"Wardrobe staff sign in here"</a>
}

view ProductionForm(id: Text) at "/measure/{id}" in Tabletop {
  live open = await Server.actors.open_production(id)

  <UnsentSheets path="/measure/{id}"/>
  if @open is some(production) {
    <SheetForm key={id} production={production}/>
  } else {
    <Notice title="This production isn't taking sheets">
      <p>
        "If you've sent one already, your private link still works. Otherwise, please contact the wardrobe."
      </p>
    </Notice>
  }
}

view Notice(title: Str, children: view()) {
  <article class="sheet">
    <header><h1>{title}</h1></header>
    <div class="preamble stack">children()</div>
  </article>
}

// What was typed at this address, if its form has gone. `drafts.UnsavedDrafts` would also tell of
// what was sent under an actor's link.
view UnsentSheets(path: Str) {
  for unsent in drafts.all if unsent.path == path and not unsent.has_form key unsent.id {
    <section class="card stack">
      <p>"You typed this earlier, and it may not have been saved."</p>
      for i, field in unsent.unshown key i { <p>"{field.label}: {field.text}"</p> }
      <div><button on.click={drafts.discard(unsent)}>"Discard"</button></div>
    </section>
  }
}

data FilledIn { actor: Actor, answers: List<Answer> }

view SheetForm(production: OpenProduction) {
  var draft = Draft<FilledIn>.blank().preset((edit new) => new.answers.set(answers.all_blank()))

  // Returns the new sheet's link, or none if the actor went back.
  fn send(filled: FilledIn) -> Text? {
    entries = try await answers.confirmed_entries(filled.answers)
    await Server.actors.send_sheet(production.id, entries, filled.actor)
  }

  <title>"Measurements for {production.title}"</title>
  <form
    class="sheet"
    edits={edit @draft}
    key={production.id}
    on.submit={
      link = await send(form) else return
      form.reset()
      toasts.show("Thank you. The wardrobe has your sheet.", kind: :success)
      router.push(addresses.own_sheet(link))
    }
  >
    <Heading production={production}/>
    <div class="preamble particulars">
      <Field label="Your name" value={edit @draft.actor.name} autocomplete="name"/>
      <Field label="Your part (optional)" value={edit @draft.actor.part}/>
      <Field
        label="Email for retakes (optional)"
        type="email"
        value={edit @draft.actor.email}
        autocomplete="email"
      />
    </div>
    // The slash also finds a draft that was begun when the front page had this form.
    <div class="autosave"><drafts.Autosave name="/sheet {production.id}"/></div>
    for section in Section.all {
      <RuledSection section={section}>
        view line(measure) {
          <BlankLine measure={measure} answer={edit @draft.answers[Int(measure)]}/>
        }
      </RuledSection>
    }
    <div class="closing stack">
      <RemarksBox remarks={edit @draft.actor.remarks}/>
      <div class="row screen-only">
        <button class="primary">"Send to the wardrobe"</button>
        <span class="muted">"You'll get a private link to your sheet."</span>
      </div>
    </div>
  </form>
}

view Heading(production: OpenProduction) {
  <header>
    <hgroup>
      <p class="overline">"Measurement sheet"</p>
      <h1>{production.title}</h1>
      <DueDate due={production.due}/>
    </hgroup>
    <UnitSwitch/>
  </header>
  <Instructions/>
}
