// "I meant…", which gives a figure the other unit.
import test_tabs { BoundingBox, BrowserTab, css, open_tab }
import server/scenarios
import ../share/lengths { centimeters, inches }
import ./helpers/actor { own_line, send_corrections }
import ./helpers/page { form_with_name, link_in, open_review, queried }
import ./helpers/sheets { listed_sheet }
import ./helpers/staff { send_lines_back }
import ./main { play }

test "a figure in the wrong unit is queried, and only the actor relabels it"
    with scenarios, test_tabs {
  play(() => {
    tab = form_with_name()
    tab.type("Neck", "38")
    tab.type("Head", "57")
    tab.click("I meant 38 cm")
    tab.click("Send to the wardrobe")
    expect queried(tab) == ["Head: 57 in"]
    tab.click("Send it anyway")
    expect own_line(link_in(tab), :neck).length == centimeters("38")
    expect own_line(link_in(tab), :head).length == inches("57")
  })
}

test "a figure whose unit was spelled out isn't offered a relabeling that can't be read"
    with scenarios, test_tabs {
  play(() => {
    tab = form_with_name()
    for typed in ["38\"", "38 in", "3'2"] {
      tab.type("Neck", typed)
      tab.press("tab")
      expect tab.texts(css(".hint")) == ["That's unusual, so please check it."]
    }
  })
}

type Place = form | blank_sheet | retake | correction | fitting

// Opens a phone's screen at a place that has a field for Waist.
fn open_waist_field(place: Place) -> BrowserTab {
  ana = listed_sheet("Ana Silva")
  if place is :retake | :correction { send_corrections(ana.link, [(:waist, "30")]) }
  if place is :retake { send_lines_back(ana, [:waist]) }
  tab = match place {
    :form => open_tab("/measure/{ana.production_id}")
    :fitting => open_review(ana)
    else => open_tab("/sheet#{ana.link}")
  }

  tab.resize(390, 844)
  match place {
    :form => tab.type("Your name", "Ann")
    :correction => tab.click("Correct Waist")
    :fitting => tab.click("Enter Waist")
    else => {}
  }

  tab
}

const waist_field = "[aria-label=Waist]"
const waist_line = ":has(> .answer > {waist_field})"

fn waist_unit(tab: BrowserTab) -> List<Text> { tab.texts(css("{waist_field} + .unit")) }

type Pointer = finger | mouse

// `x` and `y` are from the top left corner of Waist's line.
fn press_line_at(tab: BrowserTab, pointer: Pointer, x: F64, y: F64) {
  if pointer is :finger {
    tab.finger_down(css(waist_line), x, y)
    tab.finger_up()
  } else {
    tab.point_at(css(waist_line), x, y)
    tab.pointer_down()
    tab.pointer_up()
  }
}

test "a press on the blank paper where \"I meant 64 cm\" will appear leaves 64 in"
    with scenarios, test_tabs {
  set_time_limit(120s)
  play(() => {
    place = each(Place.form, :fitting)
    tab = open_waist_field(place)
    tab.type("Waist", "64")
    line = tab.bounding_box(css(waist_line))
    (x, y) = (line.width - 50.0, line.height - 14.0)
    press_line_at(tab, each(Pointer.all), x, y)
    expect waist_unit(tab) == ["in"]
    pressed = BoundingBox { x: line.x + x, y: line.y + y, width: 1.0, height: 1.0 }
    expect tab.bounding_box("I meant 64 cm").overlaps(pressed)
  })
}

test "a finger that's already down when \"I meant 64 cm\" appears under it doesn't press it"
    with scenarios, test_tabs {
  set_time_limit(120s)
  play(() => {
    tab = open_waist_field(each(Place.form, :fitting))
    tab.type("Waist", "64")
    line = tab.bounding_box(css(waist_line))

    // An earlier press on the hint's words doesn't count for this one.
    tab.press("tab")
    press_line_at(tab, :mouse, line.width - 150.0, line.height - 14.0)
    tab.focus("Waist")
    tab.finger_down(css(waist_line), line.width - 50.0, line.height - 14.0)
    tab.press("tab")
    tab.finger_up()
    expect waist_unit(tab) == ["in"]
  })
}

// Each press begins with the figure still being typed, when the line offers no other unit.
test "wherever a figure is typed, neither a press on its line nor Tab reaches a hidden button"
    with scenarios, test_tabs {
  set_time_limit(5m)
  play(() => {
    tab = open_waist_field(each(Place.all))
    tab.type("Waist", "64")
    line = tab.bounding_box(css(waist_line))
    (width, height) = (line.width.to_int_clamped(0, 390), line.height.to_int_clamped(0, 844))
    for pointer in Pointer.all {
      for y in 10..height by 16 {
        for x in 40..width by 70 {
          tab.focus("Waist")
          press_line_at(tab, pointer, F64(x), F64(y))
          expect waist_unit(tab) == ["in"]
        }
      }
    }

    // Someone who is watching their tape types on, and the space in 40 1/2 would press it.
    tab.press_in("Waist", "tab")
    expect not tab.is_focused("I meant 64 cm")
  })
}

test "wherever a figure is typed, \"I meant…\" works by finger, mouse or keyboard once it shows"
    with scenarios, test_tabs {
  set_time_limit(5m)
  play(() => {
    tab = open_waist_field(each(Place.all))
    for way in ["finger", "mouse", "enter", "space"] {
      tab.type("Waist", "")
      tab.type("Waist", "64")
      tab.press("tab")
      expect waist_unit(tab) == ["in"] and tab.is_visible("I meant 64 cm")
      match way {
        "finger" => tab.tap("I meant 64 cm")
        "mouse" => tab.click("I meant 64 cm")
        else => for key in ["shift+tab", way] { tab.press(key) }
      }

      expect waist_unit(tab) == ["cm"] and tab.value("Waist") == "64"
    }
  })
}
