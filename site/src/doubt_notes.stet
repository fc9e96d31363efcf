// The red-pencil notes that say why figures are circled.
import ../../share/lengths
import ../../share/measures { Measure, Section }
import ../../src/doubts { Disagreement, Doubt }
import ./units

pub view DoubtNotes(section: Section, doubts: [Doubt]) {
  for i, doubt in doubts key i {
    match doubt {
      :unusual(measure) if measure.section == section => <Unusual measure={measure}/>
      :disagreement(found) if found.first.section == section => <Disagrees found={found}/>
      else => {}
    }
  }
}

view Unusual(measure: Measure) {
  (least, most) = measure.usual_range()
  (from, to) = lengths.write_range(least, most, units.chosen)

  <p class="doubt">"{measure.label} is usually between {from} and {to}."</p>
}

view Disagrees(found: Disagreement) {
  (gap, tolerance) = (distance(found.gap), distance(found.tolerance))

  <p class="doubt">
    "{found.first.label} and {found.second.label.lower_ascii()} add up to {distance(found.sum)}, "
    "which is {if gap == tolerance { "just over " } else { "" }}{gap} off {found.whole.label.lower_ascii()}. "
    "They should be within {tolerance}."
  </p>
}

fn distance(nanometers: Size) -> Text { lengths.write_rounded(nanometers, units.chosen) }
