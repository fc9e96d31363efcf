// The ruled lines that the form, the actor's copy and the wardrobe's copy of a sheet all share.
import ../../share/measures { Measure, Section }
import ./drawing { Drawing }

// `line` draws whatever follows a measurement's number.
pub view RuledSection(
  section: Section,
  without: [Measure] = [],
  circled: [Measure] = [],
  line: view(Measure),
  footnotes: view(),
) {
  var active: Measure? = none
  live shown = section.measures().filter(it => not without.has(it))

  if @shown.is_empty() { return }
  <section class="ruled" aria-label={section.title}>
    <h2>{section.title}</h2>
    <Drawing section={section} shown={@shown} active={@active} circled={circled}/>
    <ol>
      for measure in @shown {
        <li
          class="line"
          data-measure={measure.name}
          on.focusin={@active = measure}
          on.focusout={@active = none}
          on.pointerenter={@active = measure}
        >
          <span class="line-number">"{measure.number()}"</span>
          line(measure)
        </li>
      }
    </ol>
    footnotes()
  </section>
}

pub view Question(measure: Measure) {
  <div class="question">
    <b>{measure.label}</b><small id="how-{measure.name}">{measure.instructions()}</small>
  </div>
}
