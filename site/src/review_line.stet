// One line of the wardrobe's copy.
import locale
import ../../src/review { Line }
import ./units { Reading }

pub view ReviewLine(line: Line) {
  live standing = line.standing

  <div class="question">
    <b>{@standing.measure.label}</b>
    match @standing.status {
      :accepted => <small class="verdict accepted">"✓ Accepted"</small>
      :sent_back if line.message.is_blank() => <small class="verdict sent-back">"Sent back"</small>
      :sent_back => <small class="verdict sent-back">"Sent back: {line.message}"</small>
      :blank | :unchecked => {}
    }
  </div>
  <Reading length={line.figures.first()?.length} is_circled={@standing.is_circled}/>
  if line.figures.size > 1 {
    <ul class="history" aria-label="Every figure for {@standing.measure.label}">
      for figure in line.figures {
        <li>"{figure.length.written()} from {figure.taken_by}, {locale.moment_date(figure.at)}"</li>
      }
    </ul>
  }
}
