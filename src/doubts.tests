import ../share/lengths { centimeters }
import ./sheet { correct, sheet_with }

fn circled(sheet: Sheet) -> List<Measure> { Measure.all.filter(it => is_circled(sheet, it)) }

// Each is a pair of lines, the whole, and the last values of it that pass and the first that don't.
test "each overlap allows its own gap, in either direction, and no more" {
  (first, second, whole, passing, failing) = each(
    (
      (Measure.chest_front, "19"),
      (Measure.chest_back, "17"),
      Measure.chest,
      ["35", "37"],
      ["34.999", "37.001"],
    ),
    (
      (:shoulder_to_elbow, "13"),
      (:elbow_to_wrist, "10"),
      :whole_arm,
      ["22.25", "23.75"],
      ["22.249", "23.751"],
    ),
    (
      (:nape_to_waist, "16"),
      (:waist_to_floor, "41"),
      :nape_to_floor,
      ["55.75", "58.25"],
      ["55.749", "58.251"],
    ),
    (
      (:waist_to_knee, "23"),
      (:knee_to_floor, "18"),
      :waist_to_floor,
      ["40", "42"],
      ["39.999", "42.001"],
    ),
    ((:rise, "11"), (:inside_leg, "30"), :waist_to_floor, ["39.5", "42.5"], ["39.499", "42.501"]),
  )
  for typed in passing {
    expect circled(sheet_with([first, second, (whole, typed)])).is_empty()
  }

  for typed in failing {
    expect Set.of(circled(sheet_with([first, second, (whole, typed)])))
      == Set.of([first.0, second.0, whole])
  }
}

test "figures in different units are compared by their true lengths" {
  var sheet = sheet_with([(:whole_arm, "23"), (:shoulder_to_elbow, "13"), (:elbow_to_wrist, "10")])
  sheet.figures[0].length = centimeters("60.325")
  expect circled(sheet).is_empty()
  sheet.figures[0].length = centimeters("60.326")
  expect circled(sheet).size == 3
}

test "an overlap with a blank isn't compared, but an unusual figure is circled by itself" {
  sheet = sheet_with([(:shoulder_to_elbow, "13"), (:whole_arm, "29"), (:neck, "38"), (:head, "18")])
  expect circled(sheet) == [:head, :neck] and explain(sheet) == [:unusual(:head), :unusual(:neck)]
}

test "a doubt lasts until it's corrected, or all its figures are accepted" {
  var sheet = sheet_with([(:shoulder_to_elbow, "13"), (:elbow_to_wrist, "10"), (:whole_arm, "26")])
  sheet.accepted = Set.of([0, 1])
  expect circled(sheet) == [:whole_arm] and explain(sheet).size == 1
  if each(true, false) { correct(edit sheet, :whole_arm, "23") } else { sheet.accepted.add(2) }
  expect circled(sheet).is_empty() and explain(sheet).is_empty()
}
