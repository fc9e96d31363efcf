// The question that an actor is asked before an unusual figure is sent.
import test_tabs { BrowserTab, css, open_tab }
import server/scenarios { anonymous, stored_rows, wait }
import ../share/lengths { centimeters, inches }
import ../share/measures { Measure }
import ./actors
import ./helpers/actor { own_line, send_corrections }
import ./helpers/page { form_with_name, link_in, on_line, open_review, queried, warns_of_lost_text }
import ./helpers/sheets { Received, listed_sheet, receive_anns_sheet, sample_sheet, sheet_named }
import ./helpers/staff { send_lines_back }
import ./main { play }
import ./review
import ./sheet { Status }

fn send_by(tab: BrowserTab, field: Str, is_by_enter: Bool) {
  if is_by_enter { tab.press_in(field, "enter") } else { tab.click("Send to the wardrobe") }
}

// A line's figures as staff see them, newest first, with its status and whether it's circled.
fn staff_see(sheet: Received, measure: Measure) -> (List<Text>, Status, Bool) {
  line = copy sheet.designer.send(Server.review.open(sheet.id)).lines[Int(measure)]
  (line.figures.map(it => it.length.written()), line.standing.status, line.standing.is_circled)
}

test "an unusual retake is asked about, and going back sends nothing and keeps it"
    with scenarios, test_tabs {
  play(() => {
    tom = sample_sheet("Tom Okafor")
    tab = open_tab("/sheet#{tom.link}")
    tab.type("Neck", "40")
    tab.press("enter")
    expect queried(tab) == ["Neck: 40 in"]
    tab.click("Go back")
    expect tab.value("Neck") == "40" and staff_see(tom, :neck) == (["39 in"], :sent_back, true)
    tab.type("Neck", "15½")
    tab.press("enter")
    expect staff_see(tom, :neck) == (["15½ in", "39 in"], :unchecked, false)
  })
}

test "going ahead with an unusual retake saves it once, unchecked and circled"
    with scenarios, test_tabs {
  set_time_limit(120s)
  play(() => {
    tom = sample_sheet("Tom Okafor")
    tab = open_tab("/sheet#{tom.link}")
    tab.type("Neck", "40")
    send_by(tab, "Neck", each(true, false))
    tab.set_network(each(:ok, :lost_reply(1)))
    tab.click("Send it anyway")
    wait(10s)
    expect staff_see(tom, :neck) == (["40 in", "39 in"], :unchecked, true)
    expect tab.texts(on_line(:neck, ".figure")) == ["40 in"] and not warns_of_lost_text(tab)
  })
}

test "an unusual figure that's already on the sheet isn't asked about" with scenarios, test_tabs {
  play(() => {
    tom = sample_sheet("Tom Okafor")
    tab = open_tab("/sheet#{tom.link}")
    tab.type("Inside leg", "32")
    tab.press("enter")
    expect tab.count(css("dialog")) == 0 and own_line(tom.link, :inside_leg).length == inches("32")
  })
}

test "the form asks once about its unusual figures, and never about those that disagree"
    with scenarios, test_tabs {
  play(() => {
    Received { designer, production_id, .. } = sample_sheet("Tom Okafor")
    tab = open_tab("/measure/{production_id}")
    tab.type("Your name", "Ann")
    has_unusual = each(true, false)
    if has_unusual {
      for (label, typed) in [("Head", "55"), ("Waist", "64")] { tab.type(label, typed) }
    }

    arm = [(Measure.shoulder_to_elbow, "14"), (:elbow_to_wrist, "11"), (:whole_arm, "22")]
    for (measure, typed) in arm { tab.type(measure.label, typed) }
    tab.click("Send to the wardrobe")
    if has_unusual {
      expect queried(tab) == ["Head: 55 in", "Waist: 64 in"]
      tab.click("Send it anyway")
      expect staff_see(sheet_named(designer, production_id, "Ann"), :waist)
        == (["64 in"], :unchecked, true)
    }

    ann = sheet_named(designer, production_id, "Ann")
    expect link_in(tab) == ann.link
    for (measure, typed) in arm {
      expect staff_see(ann, measure) == (["{typed} in"], :unchecked, true)
    }
  })
}

test "staff aren't asked about an unusual figure of their own" with scenarios, test_tabs {
  play(() => {
    ann = receive_anns_sheet()
    tab = open_review(ann)
    tab.click("Enter Waist")
    tab.type("Waist", "64")
    tab.press("enter")
    expect tab.count(css("dialog")) == 0
    expect staff_see(ann, :waist) == (["64 in", "30 in"], :unchecked, true)
  })
}

type Place = form | blank_sheet | retake | correction

// Each is typed in centimeters, at or just past an end of its line's usual range.
type Edge = least | most | under | over

fn at_edge(measure: Measure, edge: Edge) -> Text {
  (least, most) = measure.usual_cm
  match edge {
    :least => "{least}"
    :most => "{most}"
    :under => "{least - 1}.999"
    :over => "{most}.001"
  }
}

test "wherever an actor types, the question names just the unusual figures, and all go as typed"
    with scenarios, test_tabs {
  set_time_limit(5m)
  play(() => {
    ana = listed_sheet("Ana Silva")
    place = each(Place.all)
    if place is :retake | :correction { send_corrections(ana.link, [(:waist, "30")]) }
    if place is :retake { send_lines_back(ana, Measure.all) }
    tab = open_tab(
      if place is :form { "/measure/{ana.production_id}" } else { "/sheet#{ana.link}" }
    )
    if place is :form { tab.type("Your name", "Ann") }
    tab.click("centimeters")

    // Each line is usual in one run and unusual in the other.
    shift = each(0, 2)
    typed = Measure.all.map(it => (it, Edge.all[(Int(it) + shift) % 4]))
    for (measure, edge) in typed {
      if place is :correction {
        tab.click("{if measure is :waist { "Correct" } else { "Add" }} {measure.label}")
      }

      tab.type(measure.label, at_edge(measure, edge))
    }

    tab.click("inches")
    (before, unusual) = (stored_rows("sheets"), typed.filter(it => it.1 is :under | :over))
    for way_back in ["Go back", "escape"] {
      tab.click("Send to the wardrobe")
      expect queried(tab) == unusual.map(((it, edge)) => "{it.label}: {at_edge(it, edge)} cm")
      if way_back == "escape" { tab.press("escape") } else { tab.click(way_back) }
    }

    wait(2s)
    tab.reload()
    expect stored_rows("sheets") == before
    expect tab.is_visible("You typed this earlier, and it hasn't been saved.")
    tab.click("Send to the wardrobe")
    tab.click("Send it anyway")
    lines = anonymous().send(Server.actors.own_sheet(link_in(tab))).lines
    for (measure, edge) in typed {
      expect lines[Int(measure)].length == centimeters(at_edge(measure, edge))
    }
  })
}

test "pressing Enter twice doesn't send an unusual figure unseen" with scenarios, test_tabs {
  play(() => {
    tom = sample_sheet("Tom Okafor")
    tab = open_tab("/sheet#{tom.link}")
    tab.type("Neck", "40")
    tab.press("enter")
    wait(each(0s, 2s))
    tab.press("enter")
    expect own_line(tom.link, :neck).status is :sent_back and tab.value("Neck") == "40"
  })
}

test "a figure that's relabeled as it was meant is sent with no question"
    with scenarios, test_tabs {
  play(() => {
    tab = form_with_name()
    tab.type("Waist", "64")
    tab.press("tab")
    tab.click("I meant 64 cm")
    tab.click("Send to the wardrobe")
    expect own_line(link_in(tab), :waist).length == centimeters("64")
  })
}

test "a question about all twenty lines opens at its top, even on a small screen"
    with scenarios, test_tabs {
  set_time_limit(120s)
  play(() => {
    tab = form_with_name()
    for measure in Measure.all { tab.type(measure.label, "299 7/8") }
    (width, height) = each((360, 640), (844, 390))
    tab.resize(width, height)
    tab.click("Send to the wardrobe")
    (frame, title) = (tab.bounding_box(css("dialog")), tab.bounding_box(css("dialog h2")))
    expect 0.0 <= frame.y <= title.y and queried(tab).size == 20
    expect not tab.overflows_horizontally(css("dialog"))
    tab.click("Send it anyway")
    expect own_line(link_in(tab), :rise).length == inches("299.875")
  })
}

test "a reload with the question open sends nothing, and keeps what was typed"
    with scenarios, test_tabs {
  play(() => {
    tom = sample_sheet("Tom Okafor")
    tab = open_tab("/sheet#{tom.link}")
    tab.type("Neck", "40")
    tab.press("enter")
    wait(2s)
    tab.reload()
    expect tab.value("Neck") == "40" and own_line(tom.link, :neck).status is :sent_back
    tab.press_in("Neck", "enter")
    expect queried(tab) == ["Neck: 40 in"]
  })
}
