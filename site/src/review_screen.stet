// The wardrobe's copy of one actor's sheet.
import calls
import icons { Icon }
import ../../share/measures { Measure, Section }
import ../../src/as_seen
import ../../src/contact
import ../../src/cutting
import ../../src/deletion
import ../../src/notes
import ../../src/review
import ./contact_panel { ContactPanel }
import ./decision_bar { DecisionBar }
import ./delete_button { DeleteButton }
import ./doubt_notes { DoubtNotes }
import ./garments_panel { GarmentsPanel }
import ./layout { Workroom }
import ./mail_promises { mailed_to }
import ./merge_panel { MergePanel }
import ./notes_panel { NotesPanel }
import ./particulars_dialog { ParticularsDialog }
import ./review_line { ReviewLine }
import ./ruled_sheet { RuledSection }
import ./units { UnitSwitch }

view ReviewScreen(id: Text) at "/wardrobe/sheets/{id}" in Workroom {
  live sheet = await Server.review.open(id)
  live garments = await Server.cutting.for_sheet(id)
  live written = await Server.notes.list(id)
  live outline = await Server.as_seen.outline(id)
  live particulars = await Server.contact.particulars(id)
  live may_delete = await Server.deletion.may_delete(id)
  live can_mail = await Server.contact.can_mail()
  live is_mail_stuck = await Server.contact.is_mail_stuck(id)
  live standings = @sheet.lines.map(line => line.standing)
  live circled = @standings.filter(it => it.is_circled).map(it => it.measure)
  live flagged = @garments.filter(it => not it.flags.is_empty()).map(it => it.name)
  live owes_retakes = @standings.any(it => it.status is :sent_back)

  // The link's buttons and Delete share this, so a change that arrives stops just one press.
  live decision = calls.deciding_on(@outline)
  var ticked = Set<Measure>()
  var is_editing = false

  <title>"{@sheet.name}'s sheet"</title>
  <div class="workbench">
    <article class="sheet">
      <header>
        <hgroup>
          <p class="overline">
            <a href="/wardrobe/productions/{@sheet.production_id}">{@sheet.production}</a>
          </p>
          <h1>{@sheet.name}</h1>
          <p>{@sheet.part}</p>
        </hgroup>
        <div class="row screen-only">
          <button class="small ghost" on.click={@is_editing = true}>
            <Icon name={icons.pencil}/>"Edit name, part or email"
          </button>
          <UnitSwitch/>
        </div>
      </header>
      if not @sheet.remarks.is_blank() { <p class="preamble remarks">"“{@sheet.remarks}”"</p> }
      if not @flagged.is_empty() {
        <div class="preamble">
          <p class="alert danger">
            "Cut from a figure that has since been corrected: {@flagged.join(", ")}"
          </p>
        </div>
      }
      if @is_mail_stuck {
        <div class="preamble screen-only">
          <p class="alert warning">
            if @owes_retakes {
              "The email about these retakes may not have gone out, so pass on the link yourself."
            } else {
              "The email with this sheet's link may not have gone out, so pass it on yourself."
            }
          </p>
        </div>
      }
      for section in Section.all {
        <RuledSection section={section} circled={@circled}>
          view line(measure) {
            <ReviewLine id={id} line={@sheet.lines[Int(measure)]} ticked={edit @ticked}/>
          }
          view footnotes() { <DoubtNotes section={section} doubts={@sheet.doubts}/> }
        </RuledSection>
      }
      <DecisionBar
        id={id}
        name={@sheet.name}
        will_mail={mailed_to(@outline.contact.email, @can_mail) is not none}
        standings={@standings}
        ticked={edit @ticked}
      />
    </article>
    <aside class="stack">
      <GarmentsPanel id={id} lines={@sheet.lines} garments={@garments}/>
      <NotesPanel id={id} written={@written}/>
      <MergePanel
        id={id}
        name={@sheet.name}
        production_id={@sheet.production_id}
        has_garments={not @garments.is_empty()}
        can_mail={@can_mail}
      />
      <ContactPanel
        id={id}
        actor={@outline.contact}
        seen={@decision.seen}
        can_mail={@can_mail}
        owes_retakes={@owes_retakes}
      />
      if @may_delete {
        <DeleteButton
          id={id}
          production_id={@sheet.production_id}
          outline={@outline}
          seen={@decision.seen}
        />
      }
    </aside>
  </div>
  if @is_editing {
    <ParticularsDialog
      id={id}
      saved={@particulars}
      can_mail={@can_mail}
      owes_retakes={@owes_retakes}
      on.close={@is_editing = false}
    />
  }
}
