// Entering figures: on the public form, by a link, and at a fitting.
import test_tabs { BoundingBox, BrowserTab, css, open_tab }
import server/scenarios { anonymous, stored_rows, wait }
import ../share/lengths { Length, Unit, centimeters, inches }
import ../share/measures { Measure }
import ./account { sign_in_by_form, signed_in }
import ./actors
import ./decisions
import ./helpers/actor { own_line, send_corrections }
import ./helpers/page { on_line, open_review, warns_of_lost_text }
import ./helpers/sheets {
  Received, add_production, close_production, listed_sheet, receive_anns_sheet, sample_sheet,
  sheet_named,
}
import ./helpers/staff { accept_lines, enter, seen_lines, send_lines_back }
import ./main { play }
import ./productions
import ./review
import ./sheet { Status }

fn form_with_name() -> BrowserTab {
  tab = open_tab("/measure/{add_production(signed_in("admin"))}")
  tab.type("Your name", "Ann")
  tab
}

fn link_in(tab: BrowserTab) -> Text { tab.address().strip_prefix("/sheet#") else panic("not sent") }

test "switching units on the form leaves what was typed in its own unit, even after a reload"
    with scenarios, test_tabs {
  play(() => {
    tab = form_with_name()
    tab.type("Waist", "30 1/2")
    for unit in ["centimeters", "inches", "centimeters"] { tab.click(unit) }
    tab.type("Hips", "101,5")
    if each(false, true) {
      wait(2s)
      tab.reload()
    }

    expect tab.value("Waist") == "30 1/2" and tab.texts(on_line(:waist, ".unit")) == ["in"]
    expect tab.texts(css(".hint")) == ["Kept as you entered it, which is ≈ 77.5 cm."]
    tab.click("Send to the wardrobe")
    expect own_line(link_in(tab), :waist).length == inches("30.5")
    expect own_line(link_in(tab), :hips).length == centimeters("101.5")
  })
}

test "a line keeps its unit while it's edited, and takes the chosen one once it's cleared"
    with scenarios, test_tabs {
  play(() => {
    tab = form_with_name()
    tab.type("Waist", "30")
    tab.type("Hips", "40")
    tab.click("centimeters")
    tab.type("Waist", "30.5")
    tab.type("Hips", "")
    tab.type("Hips", "102")
    tab.click("Send to the wardrobe")
    expect own_line(link_in(tab), :waist).length == inches("30.5")
    expect own_line(link_in(tab), :hips).length == centimeters("102")
  })
}

test "a figure in the wrong unit is queried, and only the actor relabels it"
    with scenarios, test_tabs {
  play(() => {
    tab = form_with_name()
    tab.type("Neck", "38")
    tab.type("Head", "57")
    tab.click("I meant 38 cm")
    tab.click("Send to the wardrobe")
    expect queried(tab) == ["Head: 57 in"]
    tab.click("Send it anyway")
    expect own_line(link_in(tab), :neck).length == centimeters("38")
    expect own_line(link_in(tab), :head).length == inches("57")
  })
}

test "a figure whose unit was spelled out isn't offered a relabeling that can't be read"
    with scenarios, test_tabs {
  play(() => {
    tab = form_with_name()
    for typed in ["38\"", "38 in", "3'2"] {
      tab.type("Neck", typed)
      tab.press("tab")
      expect tab.texts(css(".hint")) == ["That's unusual, so please check it."]
    }
  })
}

test "the form explains each mistake, and Enter doesn't send it" with scenarios, test_tabs {
  play(() => {
    tab = form_with_name()
    tab.click("Send to the wardrobe")
    expect tab.is_visible("Enter at least one measurement.")
    tab.type("Waist", "thirty")
    wait(1s)
    tab.click("Send to the wardrobe")
    expect tab.is_visible("Waist on line 6 can't be read.") and tab.value("Waist") == "thirty"
    tab.type("Waist", "30")
    form_address = tab.address()
    tab.press_in("Waist", "enter")
    expect tab.is_focused("Hips") and tab.address() == form_address
    tab.type("Your name", " ")
    tab.click("Send to the wardrobe")
    expect tab.is_visible("Enter your name, in up to 80 characters.")
  })
}

test "a form that was open as its production closed says so, and keeps what was typed"
    with scenarios, test_tabs {
  play(() => {
    tab = form_with_name()
    tab.type("Waist", "30 1/4")
    close_production(signed_in("admin"))
    tab.click("Send to the wardrobe")
    expect tab.is_visible(
      "This production is no longer taking sheets. Please contact the wardrobe."
    )
    expect tab.has_text(css("body"), "30 1/4")
    tab.reload()
    expect tab.is_visible("Your name: Ann") and tab.is_visible("Waist: 30 1/4")
    tab.click("Discard")
    expect not tab.has_text(css("body"), "30 1/4")
  })
}

test "a half-filled form is still there after a second production opens" with scenarios, test_tabs {
  play(() => {
    tab = form_with_name()
    tab.type("Waist", "30")
    hamlets_form = tab.address()
    tab.hide()
    our_town = add_production(signed_in("admin"), title: "Our Town")
    wait(5m)
    tab.show()
    wait(3s)
    tab.visit("/measure/{our_town}")
    expect tab.value("Waist") == "" and not tab.screen().contains("Ann")
    tab.click("centimeters")
    tab.visit(hamlets_form)
    expect tab.value("Your name") == "Ann" and tab.value("Waist") == "30"
    tab.click("Send to the wardrobe")
    expect own_line(link_in(tab), :waist).length == inches("30")
  })
}

test "an actor sees their own production's due date, and is told if they're late"
    with scenarios, test_tabs {
  play(() => {
    ids = ["Hamlet", "Our Town"].map(title => add_production(signed_in("admin"), title: title))
    wait(24h)
    tab = open_tab("/measure/{ids[1]}")
    expect tab.texts(css("h1")) == ["Our Town"]
      and tab.is_visible("Please send this by Mar 2, 2027.")
    wait(24h)
    tab.reload()
    expect tab.is_visible("This was due on Mar 2, 2027, so please send it soon.")
  })
}

test "a sheet is saved once, and its actor gets the link, whatever the network does"
    with scenarios, test_tabs {
  play(() => {
    tab = form_with_name()
    tab.type("Waist", "30")
    tab.set_network(each(:lost_request(1), :lost_reply(1), :repeat(5s)))
    tab.click("Send to the wardrobe")
    wait(45s)
    expect own_line(link_in(tab), :waist).length == inches("30")
    expect signed_in("admin").send(Server.productions.list())[0].sheets == 1
  })
}

test "all that an actor writes about themselves reaches the designer" with scenarios, test_tabs {
  play(() => {
    form = form_with_name()
    form.type("Your part (optional)", "Ophelia")
    form.type("Email for retakes (optional)", "ann@example.com")
    form.type("Anything else we should know? (optional)", "No wool")
    form.type("Height", "5'6")
    form.click("Send to the wardrobe")
    tab = signed_in("admin").open_tab("/wardrobe")
    tab.click("Hamlet")
    tab.click("Ann")
    expect tab.is_visible("Ophelia") and tab.is_visible("“No wool”")
    expect tab.is_visible("Retakes are emailed to ann@example.com.")
    expect tab.texts(on_line(:height, ".figure")) == ["66 in"]
  })
}

// ## Corrections

test "an actor is asked only for the retakes, and the designer sees the answer come in"
    with scenarios, test_tabs {
  play(() => {
    ann = receive_anns_sheet()
    send_lines_back(ann, [:whole_arm])
    (workroom, phone) = (open_review(ann), open_tab("/sheet#{ann.link}", browser: "phone"))
    expect phone.is_visible("Please take 1 measurement again")
      and phone.is_visible("Bend your elbow.")
    expect phone.count(css("input")) == 1
    phone.click("centimeters")
    phone.type("Whole arm", "59")
    phone.set_network(each(:ok, :lost_reply(1)))
    phone.click("Send to the wardrobe")
    wait(10s)
    expect phone.is_visible("Nothing needs retaking.")
    expect workroom.is_visible("0 circled, 0 sent back, 0 accepted")
    expect workroom.texts(on_line(:whole_arm, ".reading > *")) == ["≈ 23¼ in", "entered as 59 cm"]
    expect workroom.texts(css(".history li"))
      == ["59 cm from Ann, Mar 1, 2027", "26 in from Ann, Mar 1, 2027"]
  })
}

test "whatever staff do to a sheet, a figure that's being typed stays, and isn't said to be lost"
    with scenarios, test_tabs {
  set_time_limit(5m)
  play(() => {
    ana = listed_sheet("Ana Silva")
    if each(false, true) { send_corrections(ana.link, [(:waist, "30")]) }
    if each(false, true) { send_lines_back(ana, [:waist]) }
    tab = open_tab("/sheet#{ana.link}", browser: "phone")
    if tab.is_visible("Correct Waist") { tab.click("Correct Waist") }
    tab.type("Waist", "32")
    tab.hide()
    measure = each(Measure.waist, :height)
    news = each("40 in", "Once more.")
    if news == "40 in" {
      enter(ana, measure, inches("40"))
    } else {
      send_lines_back(ana, [measure], message: news)
    }

    wait(5m)
    tab.show()
    wait(3s)
    expect tab.is_visible(news) and tab.value("Waist") == "32" and not warns_of_lost_text(tab)
  })
}

test "an actor can tell which line each message is about" with scenarios, test_tabs {
  play(() => {
    ann = receive_anns_sheet()
    for (measure, message) in [(Measure.waist, "Pull it tighter."), (:neck, "Leave it looser.")] {
      send_lines_back(ann, [measure], message: message)
    }

    expect open_tab("/sheet#{ann.link}").texts(css(".message"))
      == ["Neck: Leave it looser.", "Waist: Pull it tighter."]
  })
}

test "a line is named by the message that it was sent back with, and by no other"
    with scenarios, test_tabs {
  set_time_limit(120s)
  play(() => {
    ann = receive_anns_sheet()
    sent = [
      (Measure.waist, "Tighter."),
      (:neck, each("", "Tighter.", "Looser.")),
      (:rise, each("", "Tighter.", "Looser.")),
    ]
    for (measure, message) in sent { send_lines_back(ann, [measure], message: message) }

    shown = open_tab("/sheet#{ann.link}").texts(css(".message"))
    for (measure, message) in sent {
      about_it = shown.filter(it => it.contains(measure.label))
      expect about_it.size == (if message.is_empty() { 0 } else { 1 })
      expect about_it.all(it => it.ends_with(message))
    }
  })
}

test "answering one retake leaves the others owed" with scenarios {
  play(() => {
    ann = receive_anns_sheet()
    send_lines_back(ann, [:waist, :hips, :whole_arm])
    send_corrections(ann.link, [(:waist, "31"), (:neck, "14")])
    expect [Measure.neck, :waist, :hips, :whole_arm].map(it => own_line(ann.link, it).status)
      == [:unchecked, :unchecked, :sent_back, :sent_back]
    expect own_line(ann.link, :whole_arm).message == "Bend your elbow."
  })
}

test "an actor corrects an accepted figure and fills in a blank" with scenarios, test_tabs {
  play(() => {
    ann = receive_anns_sheet()
    accept_lines(ann, [:waist, :hips])
    tab = open_tab("/sheet#{ann.link}")
    tab.click("Correct Waist")
    tab.type("Waist", "31")
    tab.click("Add Neck")
    tab.type("Neck", "14")
    if each(false, true) {
      tab.click("centimeters")
      wait(2s)
      tab.reload()
      tab.click("inches")
    }

    tab.click("Send to the wardrobe")
    expect tab.texts(on_line(:waist, ".figure")) == ["31 in"] and tab.count(css("input")) == 0
    expect [Measure.neck, :waist, :hips].map(it => own_line(ann.link, it).status)
      == [:unchecked, :unchecked, :accepted]
  })
}

test "an actor's link sends each figure in the unit it was typed in, whichever is showing"
    with scenarios, test_tabs {
  play(() => {
    ann = receive_anns_sheet()
    send_lines_back(ann, [:whole_arm])
    tab = open_tab("/sheet#{ann.link}")

    // A retake, a correction and a blank. Each would be a valid length in the other unit too.
    (typed_in, showing) = each((Unit.inches, Unit.centimeters), (:centimeters, :inches))
    tab.click(typed_in.name)
    tab.type("Whole arm", "23")
    tab.click("Correct Waist")
    tab.type("Waist", "31")
    tab.click("Add Neck")
    tab.type("Neck", "14")
    tab.click(showing.name)
    tab.click("Correct Hips")
    tab.type("Hips", "60")
    if each(false, true) {
      wait(2s)
      tab.reload()
    }

    expect tab.attribute(showing.name, "aria-pressed") == "true"
    tab.click("Send to the wardrobe")
    if typed_in is :centimeters { tab.click("Send it anyway") }
    for (measure, typed) in [(Measure.whole_arm, "23"), (:waist, "31"), (:neck, "14")] {
      expect own_line(ann.link, measure).length?.written() == "{typed} {typed_in.symbol}"
    }

    expect own_line(ann.link, :hips).length?.written() == "60 {showing.symbol}"
  })
}

test "staff who work in centimeters enter a figure in centimeters" with scenarios, test_tabs {
  play(() => {
    ann = receive_anns_sheet()
    tab = open_review(ann)
    tab.click("centimeters")
    tab.click("Enter Waist")
    tab.type("Waist", "78,55")
    expect tab.texts(css(".answer .unit")) == ["cm"]
    tab.click("Add the figure")
    expect own_line(ann.link, :waist).length == Length { thousandths: 78_550, unit: :centimeters }
    expect tab.texts(on_line(:waist, ".reading > *")) == ["78.55 cm"]
    tab.click("inches")
    expect tab.texts(on_line(:waist, ".reading > *")) == ["≈ 30⅞ in", "entered as 78.55 cm"]
    expect tab.texts(css(".history li"))
      == ["78.55 cm from Admin, Mar 1, 2027", "30 in from Ann, Mar 1, 2027"]
  })
}

// The dialog covers its own page's switch, but the choice is shared by every tab on the device.
test "a figure from a fitting keeps its unit if another tab switches before it's added"
    with scenarios, test_tabs {
  play(() => {
    ann = receive_anns_sheet()
    (tab, other_tab) = (open_review(ann), open_review(ann))
    tab.click("centimeters")
    tab.click("Enter Waist")
    tab.type("Waist", "78")
    other_tab.click("inches")
    wait(1s)
    expect tab.texts(css(".hint")) == ["Kept as you entered it, which is ≈ 30¾ in."]
    tab.click("Add the figure")
    expect own_line(ann.link, :waist).length == centimeters("78")
  })
}

test "a figure from a fitting answers the retake, and says who took it" with scenarios, test_tabs {
  play(() => {
    ann = receive_anns_sheet()
    send_lines_back(ann, [:whole_arm])
    tab = open_review(ann)
    tab.click("Enter Whole arm")
    tab.type("Whole arm", "23 1/4")
    tab.click("Add the figure")
    expect tab.is_visible("23¼ in from Admin, Mar 1, 2027")
    expect own_line(ann.link, :whole_arm).status is :unchecked
  })
}

test "a figure isn't accepted if it has been corrected, or put in doubt, since it was seen"
    with scenarios {
  play(() => {
    ann = receive_anns_sheet()
    send_corrections(ann.link, [(:whole_arm, "23")])
    seen = seen_lines(ann, [:whole_arm])
    send_corrections(ann.link, [each((Measure.whole_arm, "23.5"), (:elbow_to_wrist, "12"))])
    expect ann.designer.send(Server.decisions.accept(ann.id, seen)) fails e
      and e.code == "changed_elsewhere"
  })
}

test "a line takes ten figures from its actor, and then only retakes" with scenarios {
  play(() => {
    ann = receive_anns_sheet()
    for _ in 0..9 { send_corrections(ann.link, [(:waist, "31")]) }
    expect send_corrections(ann.link, [(:waist, "32")]) fails e and e.message.contains("too often")
    send_lines_back(ann, [:waist])
    send_corrections(ann.link, [(:waist, "32")])
  })
}

// ## "I meant…"

type Place = form | blank_sheet | retake | correction | fitting

// Opens a phone's screen at a place that has a field for Waist.
fn open_waist_field(place: Place) -> BrowserTab {
  ana = listed_sheet("Ana Silva")
  if place is :retake | :correction { send_corrections(ana.link, [(:waist, "30")]) }
  if place is :retake { send_lines_back(ana, [:waist]) }
  tab = match place {
    :form => open_tab("/measure/{ana.production_id}")
    :fitting => open_review(ana)
    else => open_tab("/sheet#{ana.link}")
  }

  tab.resize(390, 844)
  match place {
    :form => tab.type("Your name", "Ann")
    :correction => tab.click("Correct Waist")
    :fitting => tab.click("Enter Waist")
    else => {}
  }

  tab
}

const waist_field = "[aria-label=Waist]"
const waist_line = ":has(> .answer > {waist_field})"

fn waist_unit(tab: BrowserTab) -> List<Text> { tab.texts(css("{waist_field} + .unit")) }

type Pointer = finger | mouse

// `x` and `y` are from the top left corner of Waist's line.
fn press_line_at(tab: BrowserTab, pointer: Pointer, x: F64, y: F64) {
  if pointer is :finger {
    tab.finger_down(css(waist_line), x, y)
    tab.finger_up()
  } else {
    tab.point_at(css(waist_line), x, y)
    tab.pointer_down()
    tab.pointer_up()
  }
}

test "a press on the blank paper where \"I meant 64 cm\" will appear leaves 64 in"
    with scenarios, test_tabs {
  set_time_limit(120s)
  play(() => {
    place = each(Place.form, :fitting)
    tab = open_waist_field(place)
    tab.type("Waist", "64")
    line = tab.bounding_box(css(waist_line))
    (x, y) = (line.width - 50.0, line.height - 14.0)
    press_line_at(tab, each(Pointer.all), x, y)
    expect waist_unit(tab) == ["in"]
    pressed = BoundingBox { x: line.x + x, y: line.y + y, width: 1.0, height: 1.0 }
    expect tab.bounding_box("I meant 64 cm").overlaps(pressed)
  })
}

test "a finger that's already down when \"I meant 64 cm\" appears under it doesn't press it"
    with scenarios, test_tabs {
  set_time_limit(120s)
  play(() => {
    tab = open_waist_field(each(Place.form, :fitting))
    tab.type("Waist", "64")
    line = tab.bounding_box(css(waist_line))

    // An earlier press on the hint's words doesn't count for this one.
    tab.press("tab")
    press_line_at(tab, :mouse, line.width - 150.0, line.height - 14.0)
    tab.focus("Waist")
    tab.finger_down(css(waist_line), line.width - 50.0, line.height - 14.0)
    tab.press("tab")
    tab.finger_up()
    expect waist_unit(tab) == ["in"]
  })
}

// Each press begins with the figure still being typed, when the line offers no other unit.
test "wherever a figure is typed, neither a press on its line nor Tab reaches a hidden button"
    with scenarios, test_tabs {
  set_time_limit(5m)
  play(() => {
    tab = open_waist_field(each(Place.all))
    tab.type("Waist", "64")
    line = tab.bounding_box(css(waist_line))
    (width, height) = (line.width.to_int_clamped(0, 390), line.height.to_int_clamped(0, 844))
    for pointer in Pointer.all {
      for y in 10..height by 16 {
        for x in 40..width by 70 {
          tab.focus("Waist")
          press_line_at(tab, pointer, F64(x), F64(y))
          expect waist_unit(tab) == ["in"]
        }
      }
    }

    // Someone who is watching their tape types on, and the space in 40 1/2 would press it.
    tab.press_in("Waist", "tab")
    expect not tab.is_focused("I meant 64 cm")
  })
}

test "wherever a figure is typed, \"I meant…\" works by finger, mouse or keyboard once it shows"
    with scenarios, test_tabs {
  set_time_limit(5m)
  play(() => {
    tab = open_waist_field(each(Place.all))
    for way in ["finger", "mouse", "enter", "space"] {
      tab.type("Waist", "")
      tab.type("Waist", "64")
      tab.press("tab")
      expect waist_unit(tab) == ["in"] and tab.is_visible("I meant 64 cm")
      match way {
        "finger" => tab.tap("I meant 64 cm")
        "mouse" => tab.click("I meant 64 cm")
        else => for key in ["shift+tab", way] { tab.press(key) }
      }

      expect waist_unit(tab) == ["cm"] and tab.value("Waist") == "64"
    }
  })
}

// ## The question before an unusual figure is sent

// What the open question says of each figure. It's empty if nothing is being asked.
fn queried(tab: BrowserTab) -> List<Text> {
  tab.texts(css("dialog.confirm p")).flat_map(it => it.split_text(", ").map(line => Text(line)))
}

fn send_by(tab: BrowserTab, field: Str, is_by_enter: Bool) {
  if is_by_enter { tab.press_in(field, "enter") } else { tab.click("Send to the wardrobe") }
}

// A line's figures as staff see them, newest first, with its status and whether it's circled.
fn staff_see(sheet: Received, measure: Measure) -> (List<Text>, Status, Bool) {
  line = copy sheet.designer.send(Server.review.open(sheet.id)).lines[Int(measure)]
  (line.figures.map(it => it.length.written()), line.standing.status, line.standing.is_circled)
}

test "an unusual retake is asked about, and going back sends nothing and keeps it"
    with scenarios, test_tabs {
  play(() => {
    tom = sample_sheet("Tom Okafor")
    tab = open_tab("/sheet#{tom.link}")
    tab.type("Neck", "40")
    tab.press("enter")
    expect queried(tab) == ["Neck: 40 in"]
    tab.click("Go back")
    expect tab.value("Neck") == "40" and staff_see(tom, :neck) == (["39 in"], :sent_back, true)
    tab.type("Neck", "15½")
    tab.press("enter")
    expect staff_see(tom, :neck) == (["15½ in", "39 in"], :unchecked, false)
  })
}

test "going ahead with an unusual retake saves it once, unchecked and circled"
    with scenarios, test_tabs {
  set_time_limit(120s)
  play(() => {
    tom = sample_sheet("Tom Okafor")
    tab = open_tab("/sheet#{tom.link}")
    tab.type("Neck", "40")
    send_by(tab, "Neck", each(true, false))
    tab.set_network(each(:ok, :lost_reply(1)))
    tab.click("Send it anyway")
    wait(10s)
    expect staff_see(tom, :neck) == (["40 in", "39 in"], :unchecked, true)
    expect tab.texts(on_line(:neck, ".figure")) == ["40 in"] and not warns_of_lost_text(tab)
  })
}

test "an unusual figure that's already on the sheet isn't asked about" with scenarios, test_tabs {
  play(() => {
    tom = sample_sheet("Tom Okafor")
    tab = open_tab("/sheet#{tom.link}")
    tab.type("Inside leg", "32")
    tab.press("enter")
    expect tab.count(css("dialog")) == 0 and own_line(tom.link, :inside_leg).length == inches("32")
  })
}

test "the form asks once about its unusual figures, and never about those that disagree"
    with scenarios, test_tabs {
  play(() => {
    Received { designer, production_id, .. } = sample_sheet("Tom Okafor")
    tab = open_tab("/measure/{production_id}")
    tab.type("Your name", "Ann")
    has_unusual = each(true, false)
    if has_unusual {
      for (label, typed) in [("Head", "55"), ("Waist", "64")] { tab.type(label, typed) }
    }

    arm = [(Measure.shoulder_to_elbow, "14"), (:elbow_to_wrist, "11"), (:whole_arm, "22")]
    for (measure, typed) in arm { tab.type(measure.label, typed) }
    tab.click("Send to the wardrobe")
    if has_unusual {
      expect queried(tab) == ["Head: 55 in", "Waist: 64 in"]
      tab.click("Send it anyway")
      expect staff_see(sheet_named(designer, production_id, "Ann"), :waist)
        == (["64 in"], :unchecked, true)
    }

    ann = sheet_named(designer, production_id, "Ann")
    expect link_in(tab) == ann.link
    for (measure, typed) in arm {
      expect staff_see(ann, measure) == (["{typed} in"], :unchecked, true)
    }
  })
}

test "staff aren't asked about an unusual figure of their own" with scenarios, test_tabs {
  play(() => {
    ann = receive_anns_sheet()
    tab = open_review(ann)
    tab.click("Enter Waist")
    tab.type("Waist", "64")
    tab.press("enter")
    expect tab.count(css("dialog")) == 0
    expect staff_see(ann, :waist) == (["64 in", "30 in"], :unchecked, true)
  })
}

// Each is typed in centimeters, at or just past an end of its line's usual range.
type Edge = least | most | under | over

fn at_edge(measure: Measure, edge: Edge) -> Text {
  (least, most) = measure.usual_cm
  match edge {
    :least => "{least}"
    :most => "{most}"
    :under => "{least - 1}.999"
    :over => "{most}.001"
  }
}

test "wherever an actor types, the question names just the unusual figures, and all go as typed"
    with scenarios, test_tabs {
  set_time_limit(5m)
  play(() => {
    ana = listed_sheet("Ana Silva")
    place = each(Place.form, :blank_sheet, :retake, :correction)
    if place is :retake | :correction { send_corrections(ana.link, [(:waist, "30")]) }
    if place is :retake { send_lines_back(ana, Measure.all) }
    tab = open_tab(
      if place is :form { "/measure/{ana.production_id}" } else { "/sheet#{ana.link}" }
    )
    if place is :form { tab.type("Your name", "Ann") }
    tab.click("centimeters")

    // Each line is usual in one run and unusual in the other.
    shift = each(0, 2)
    typed = Measure.all.map(it => (it, Edge.all[(Int(it) + shift) % 4]))
    for (measure, edge) in typed {
      if place is :correction {
        tab.click("{if measure is :waist { "Correct" } else { "Add" }} {measure.label}")
      }

      tab.type(measure.label, at_edge(measure, edge))
    }

    tab.click("inches")
    (before, unusual) = (stored_rows("sheets"), typed.filter(it => it.1 is :under | :over))
    for way_back in ["Go back", "escape"] {
      tab.click("Send to the wardrobe")
      expect queried(tab) == unusual.map(((it, edge)) => "{it.label}: {at_edge(it, edge)} cm")
      if way_back == "escape" { tab.press("escape") } else { tab.click(way_back) }
    }

    wait(2s)
    tab.reload()
    expect stored_rows("sheets") == before
    expect tab.is_visible("You typed this earlier, and it hasn't been saved.")
    tab.click("Send to the wardrobe")
    tab.click("Send it anyway")
    lines = anonymous().send(Server.actors.own_sheet(link_in(tab))).lines
    for (measure, edge) in typed {
      expect lines[Int(measure)].length == centimeters(at_edge(measure, edge))
    }
  })
}

test "pressing Enter twice doesn't send an unusual figure unseen" with scenarios, test_tabs {
  play(() => {
    tom = sample_sheet("Tom Okafor")
    tab = open_tab("/sheet#{tom.link}")
    tab.type("Neck", "40")
    tab.press("enter")
    wait(each(0s, 2s))
    tab.press("enter")
    expect own_line(tom.link, :neck).status is :sent_back and tab.value("Neck") == "40"
  })
}

test "a figure that's relabeled as it was meant is sent with no question"
    with scenarios, test_tabs {
  play(() => {
    tab = form_with_name()
    tab.type("Waist", "64")
    tab.press("tab")
    tab.click("I meant 64 cm")
    tab.click("Send to the wardrobe")
    expect own_line(link_in(tab), :waist).length == centimeters("64")
  })
}

test "a question about all twenty lines opens at its top, even on a small screen"
    with scenarios, test_tabs {
  set_time_limit(120s)
  play(() => {
    tab = form_with_name()
    for measure in Measure.all { tab.type(measure.label, "299 7/8") }
    (width, height) = each((360, 640), (844, 390))
    tab.resize(width, height)
    tab.click("Send to the wardrobe")
    (frame, title) = (tab.bounding_box(css("dialog")), tab.bounding_box(css("dialog h2")))
    expect 0.0 <= frame.y <= title.y and queried(tab).size == 20
    expect not tab.overflows_horizontally(css("dialog"))
    tab.click("Send it anyway")
    expect own_line(link_in(tab), :rise).length == inches("299.875")
  })
}

test "a reload with the question open sends nothing, and keeps what was typed"
    with scenarios, test_tabs {
  play(() => {
    tom = sample_sheet("Tom Okafor")
    tab = open_tab("/sheet#{tom.link}")
    tab.type("Neck", "40")
    tab.press("enter")
    wait(2s)
    tab.reload()
    expect tab.value("Neck") == "40" and own_line(tom.link, :neck).status is :sent_back
    tab.press_in("Neck", "enter")
    expect queried(tab) == ["Neck: 40 in"]
  })
}

// ## A browser that staff use too

// Opens the form, or a link that has every line to fill in.
fn open_blank_lines() -> BrowserTab {
  ana = listed_sheet("Ana Silva")
  open_tab(if each(false, true) { "/sheet#{ana.link}" } else { "/measure/{ana.production_id}" })
}

fn type_neck(tab: BrowserTab) {
  tab.type("Neck", "15")
  wait(3s)
}

fn sign_in_beside() -> BrowserTab {
  tab = open_tab("/wardrobe")
  sign_in_by_form(tab, "admin", "a-password")
  wait(3s)
  tab
}

fn sign_out(tab: BrowserTab) {
  tab.click("Account menu")
  tab.click("Sign out")
  wait(3s)
}

fn neck_after_reload(tab: BrowserTab) -> Text {
  tab.reload()
  tab.value("Neck")
}

test "typing is lost at the next reload once staff sign in, and signing out doesn't restore it"
    with scenarios, test_tabs {
  set_time_limit(120s)
  play(() => {
    tab = open_blank_lines()
    type_neck(tab)
    workroom = sign_in_beside()
    expect tab.value("Neck") == "15" and neck_after_reload(tab) == ""
    sign_out(workroom)
    expect neck_after_reload(tab) == ""
  })
}

test "typing that's begun while staff are signed in stays with their account, and outlasts its tab"
    with scenarios, test_tabs {
  set_time_limit(120s)
  play(() => {
    tab = open_blank_lines()
    workroom = sign_in_beside()
    tab.reload()
    type_neck(tab)
    address = tab.address()
    tab.close()
    next = open_tab(address)
    expect next.value("Neck") == "15"
    sign_out(workroom)
    expect next.value("Neck") == ""
    sign_in_by_form(workroom, "admin", "a-password")
    expect neck_after_reload(next) == "15"
  })
}

test "if staff sign out first, typing survives a reload and ends with its tab"
    with scenarios, test_tabs {
  set_time_limit(120s)
  play(() => {
    tab = open_blank_lines()
    sign_out(sign_in_beside())
    type_neck(tab)
    expect neck_after_reload(tab) == "15"
    address = tab.address()
    tab.close()
    expect open_tab(address).value("Neck") == ""
  })
}
