// The buttons that decide several lines at once.
import calls
import widgets/dialog
import ../../share/measures { Measure }
import ../../src/decisions
import ../../src/review { Standing }

pub view DecisionBar(
  id: Str,
  name: Str,
  will_mail: Bool,
  standings: [Standing],
  edit ticked: Set<Measure>,
) {
  live to_retake = standings.filter(it => @ticked.has(it.measure))
  live sound = standings.filter(
    it => it.status is :unchecked and not it.is_circled and not @ticked.has(it.measure)
  )
  live accepting = calls.deciding_on(@sound)
  live sending = calls.deciding_on(@to_retake)
  var is_asking = false

  <div class="decision-bar row screen-only">
    <p role="status">
      "{standings.count(it => it.is_circled)} circled, "
      "{standings.count(it => it.status is :sent_back)} sent back, "
      "{standings.count(it => it.status is :accepted)} accepted"
    </p>
    <button class="end" disabled={@to_retake.is_empty()} on.click={@is_asking = true}>
      "Send back {@to_retake.size} ticked"
    </button>
    if not @sound.is_empty() {
      <button class="primary" on.click={await Server.decisions.accept(id, @accepting.seen)}>
        "Accept {@sound.size.with_noun("sound figure", "sound figures")}"
      </button>
    }
  </div>
  if @is_asking {
    <dialog.Dialog aria-label="Ask for a retake" on.close={@is_asking = false}>
      <form
        on.submit={
          await Server.decisions.send_back(id, @sending.seen, form)
          @ticked = Set()
          @is_asking = false
        }
      >
        <h2>"Ask {name} to measure again"</h2>
        <p>{@to_retake.map(it => it.measure.label).join(", ")}</p>
        <label>
          "Message to the actor (optional)"
          <textarea
            name="message"
            placeholder="Keep your elbow bent, and ask a friend to hold the tape."
          ></textarea>
        </label>
        if will_mail {
          <p class="muted">"They'll be emailed their private link."</p>
        } else {
          <p class="alert warning">
            "No email will go out, so copy their link and send it yourself."
          </p>
        }
        <footer>
          <button type="button" on.click={@is_asking = false}>"Cancel"</button>
          <button class="primary">"Send back"</button>
        </footer>
      </form>
    </dialog.Dialog>
  }
}
