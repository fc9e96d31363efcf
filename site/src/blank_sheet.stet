// What the form shares with a listed actor's sheet, until they've sent a figure.
import editing { Draft }
import locale
import time
import ../../share/measures { Measure }
import ../../src/sheet { Remark }
import ./answers { Answer, AnswerField }
import ./ruled_sheet { Question }

pub view DueDate(due: time.Date?) {
  var today = locale.local_date(Clock.now())

  day = due else return

  if @today is some(today) and day < today {
    <p>"This was due on {locale.date(day)}, so please send it soon."</p>
  } else {
    <p>"Please send this by {locale.date(day)}."</p>
  }
}

pub view Instructions() {
  <p class="preamble">
    "You'll need a soft tape, a helper, and a string tied around your natural waist. Take off your shoes, and keep the tape snug but not tight. "
    <b>"Some lines overlap on purpose, so measure each one and don't add them up."</b>
    " Leave a line blank if you can't take it yet."
  </p>
}

pub view BlankLine(measure: Measure, edit answer: Draft<Answer>) {
  <Question measure={measure}/>

  // Enter moves down a line, so that it can't send a sheet that's half done.
  <AnswerField
    measure={measure}
    answer={edit @answer}
    id="answer-{measure.number()}"
    aria-describedby="how-{measure.name}"
    enterkeyhint="next"
    on.keydown.enter.prevent={Window.focus("answer-{measure.number() + 1}")}
  />
}

pub view RemarksBox(edit remarks: Draft<Remark>, ...textarea) {
  <label>
    "Anything else we should know? (optional)"
    <textarea
      value={edit @remarks}
      placeholder="Shoe size, allergies, things you'd rather not wear"
      ...
    ></textarea>
  </label>
}
