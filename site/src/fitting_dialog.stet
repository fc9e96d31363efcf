// Where staff enter a figure that they took themselves, as at a fitting.
import editing { Draft }
import widgets/dialog
import ../../share/measures { Measure }
import ../../src/review
import ./answers { Answer, AnswerField }
import ./units

pub view FittingDialog(id: Str, measure: Measure, on.close) {
  var draft = Draft<Answer>.blank().preset((edit new) => new.set(Answer { measure }))

  fn save(answer: Answer) {
    await Server.review.add_figures(id, answers.to_entries([answer], units.chosen))
  }

  <dialog.Dialog aria-label="Enter a figure" on.close={on.close()}>
    <form
      edits={edit @draft}
      key={measure}
      on.submit={
        await save(form)
        await on.close()
      }
    >
      <h2>{measure.label}</h2>
      <p class="muted">"Enter a figure that you took yourself. Any earlier one is kept."</p>
      <div class="row"><AnswerField measure={measure} answer={edit @draft} autofocus/></div>
      <footer>
        <button type="button" on.click={on.close()}>"Cancel"</button>
        <button class="primary">"Add the figure"</button>
      </footer>
    </form>
  </dialog.Dialog>
}
