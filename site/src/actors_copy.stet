// An actor's own sheet, with the lines to retake at the top.
import drafts
import editing { Draft }
import icons { Icon }
import widgets/toasts
import ../../share/addresses
import ../../share/measures { Measure, Section }
import ../../src/actors { OwnLine, OwnSheet }
import ../../src/sheet { Remark }
import ./answers { Answer, AnswerField }
import ./blank_sheet { BlankLine, DueDate, Instructions, RemarksBox }
import ./ruled_sheet { Question, RuledSection }
import ./sharing
import ./units { Reading, UnitSwitch }

data Reply { answers: List<Answer>, remarks: Remark }

// A form has to declare its own draft, so the two below share just how it starts.
fn add_lines(edit draft: Draft<Reply>) { draft.answers.set(answers.all_blank()) }

pub view ActorsCopy(link: Str, saved: OwnSheet) {
  var sheet = saved
  var draft = Draft<Reply>.blank().preset(add_lines)
  var has_begun_remarks = false
  live retakes = @sheet.lines.filter(it => it.status is :sent_back).map(it => it.measure)
  live others = @sheet.lines.filter(it => it.status is not :sent_back).map(it => it.measure)
  live messages = Set.of(@sheet.lines.map(it => it.message).filter(it => not it.is_blank()))
  live typed = @draft.answers.count(answer => not answer.text.text().is_blank())
  live has_remarks = not @draft.remarks.text().is_blank()

  // New data can redraw a line that's being typed in, or move it among the retakes. The draft keeps
  // its text, but the page would warn that it's lost, unless a timer makes that change.
  task follow_saved {
    restart on saved

    await sleep(0s)
    @sheet = saved
  }

  // Returns false if the actor went back.
  fn send(reply: Reply) -> Bool {
    entries = await answers.confirmed_entries(reply.answers) else return false
    await Server.actors.add_figures(link, entries, remarks: reply.remarks)
    true
  }

  <form
    class="sheet"
    edits={edit @draft}
    key={link}
    on.submit={
      if not await send(form) { return }
      form.reset()
      @has_begun_remarks = false
      toasts.show("Thank you. The wardrobe has your new figures.", kind: :success)
    }
  >
    <Heading link={link} sheet={@sheet}/>
    <div class="autosave"><drafts.Autosave name={draft_name(link)}/></div>
    if not @retakes.is_empty() {
      <h2 class="call-out">
        "Please take {@retakes.size.with_noun("measurement", "measurements")} again"
      </h2>
      for message in @messages {
        about = @sheet.lines.filter(it => it.message == message).map(it => it.measure.label)
        <p class="message"><b>"{about.join(", ")}: "</b><span>{message}</span></p>
      }
      <Lines sheet={@sheet} without={@others} reply={edit @draft}/>
      <h2 class="call-out quiet">"The rest of your sheet"</h2>
    }
    <Lines sheet={@sheet} without={@retakes} reply={edit @draft}/>

    // Once it's begun, the box stays, even if staff enter the sheet's first figure.
    if @sheet.asks_for_remarks or @has_begun_remarks or @has_remarks {
      <div class="closing">
        <RemarksBox remarks={edit @draft.remarks} on.focus={@has_begun_remarks = true}/>
      </div>
    }
    <div class="decision-bar row screen-only">
      <p>
        if @retakes.is_empty() and @typed == 0 and not @sheet.is_unsent {
          "Nothing needs retaking."
        } else {
          "{@typed.with_noun("new figure", "new figures")}"
        }
      </p>
      <button class="primary end" disabled={@typed == 0 and not @has_remarks}>
        "Send to the wardrobe"
      </button>
    </div>
  </form>
}

fn draft_name(link: Str) -> Text { "answers {link}" }

// What was typed under a link that no longer works. `drafts.UnsavedDrafts` would show what was
// typed under other actors' links too, since they all have the same path.
pub view UnsentAnswers(link: Str) {
  var draft = Draft<Reply>.blank().preset(add_lines)

  <form edits={edit @draft} key={link}>
    <drafts.Autosave name={draft_name(link)}/>
    for measure in Measure.all {
      answer = @draft.answers[Int(measure)]
      unit = answer.unit.value() else continue
      <p>"{measure.label}: {answer.text.text()} {unit.symbol}"</p>
    }
    if not @draft.remarks.text().is_blank() { <p>"Remarks: {@draft.remarks.text()}"</p> }
  </form>
}

view Heading(link: Str, sheet: OwnSheet) {
  <header>
    <hgroup>
      <p class="overline">{sheet.production}</p>
      <h1>{sheet.name}</h1>
      <p>{sheet.part}</p>
      if sheet.is_unsent { <DueDate due={sheet.due}/> }
    </hgroup>
    <UnitSwitch/>
  </header>
  if sheet.is_unsent { <Instructions/> }
  <div class="preamble row screen-only">
    <p>
      "Bookmark this page. Its address is your private link, and anyone who has it can open your sheet."
    </p>
    <button
      type="button"
      class="small"
      on.click={await sharing.copy_address(addresses.own_sheet(link))}
    >
      <Icon name={icons.link}/>"Copy my link"
    </button>
  </div>
}

view Lines(sheet: OwnSheet, without: [Measure], edit reply: Draft<Reply>) {
  for section in Section.all {
    <RuledSection section={section} without={without}>
      view line(measure) {
        <Line
          line={sheet.lines[Int(measure)]}
          is_unsent={sheet.is_unsent}
          answer={edit @reply.answers[Int(measure)]}
        />
      }
    </RuledSection>
  }
}

// Until a sheet has a figure, every line is as it is on the form, even one that's sent back.
view Line(line: OwnLine, is_unsent: Bool, edit answer: Draft<Answer>) {
  if is_unsent {
    <BlankLine measure={line.measure} answer={edit @answer}/>
  } else if line.status is :sent_back {
    <RetakeLine line={line} answer={edit @answer}/>
  } else {
    <SentLine line={line} answer={edit @answer}/>
  }
}

// The old figure isn't shown, so that it can't sway the new one.
view RetakeLine(line: OwnLine, edit answer: Draft<Answer>) {
  <Question measure={line.measure}/>
  <AnswerField
    measure={line.measure}
    answer={edit @answer}
    aria-describedby="how-{line.measure.name}"
  />
}

view SentLine(line: OwnLine, edit answer: Draft<Answer>) {
  var is_open = false
  live verb = if line.length is none { "Add" } else { "Correct" }

  task close_once_saved {
    restart on line

    @is_open = false
  }

  <Question measure={line.measure}/>
  if line.status is :accepted { <small class="verdict accepted">"✓ Accepted"</small> }
  <Reading length={line.length}/>
  if @is_open or not @answer.text.text().is_empty() {
    <AnswerField
      measure={line.measure}
      answer={edit @answer}
      autofocus={@is_open}
      on.focus={@is_open = true}
    />
  } else {
    <button
      type="button"
      class="small ghost amend screen-only"
      aria-label="{@verb} {line.measure.label}"
      on.click={@is_open = true}
    >
      {@verb}
    </button>
  }
}
