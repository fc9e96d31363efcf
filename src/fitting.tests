// Figures that staff enter themselves, as at a fitting.
import test_tabs { css }
import server/scenarios { wait }
import ../share/lengths { Length, centimeters, inches }
import ./helpers/actor { own_line }
import ./helpers/page { on_line, open_review }
import ./helpers/sheets { receive_anns_sheet }
import ./helpers/staff { send_lines_back }
import ./main { play }

test "staff who work in centimeters enter a figure in centimeters" with scenarios, test_tabs {
  play(() => {
    ann = receive_anns_sheet()
    tab = open_review(ann)
    tab.click("centimeters")
    tab.click("Enter Waist")
    tab.type("Waist", "78,55")
    expect tab.texts(css(".answer .unit")) == ["cm"]
    tab.click("Add the figure")
    expect own_line(ann.link, :waist).length == Length { thousandths: 78_550, unit: :centimeters }
    expect tab.texts(on_line(:waist, ".reading > *")) == ["78.55 cm"]
    tab.click("inches")
    expect tab.texts(on_line(:waist, ".reading > *")) == ["≈ 30⅞ in", "entered as 78.55 cm"]
    expect tab.texts(css(".history li"))
      == ["78.55 cm from Admin, Mar 1, 2027", "30 in from Ann, Mar 1, 2027"]
  })
}

// The dialog covers its own page's switch, but the choice is shared by every tab on the device.
test "a figure from a fitting keeps its unit if another tab switches before it's added"
    with scenarios, test_tabs {
  play(() => {
    ann = receive_anns_sheet()
    (tab, other_tab) = (open_review(ann), open_review(ann))
    tab.click("centimeters")
    tab.click("Enter Waist")
    tab.type("Waist", "78")
    other_tab.click("inches")
    wait(1s)
    expect tab.texts(css(".hint")) == ["Kept as you entered it, which is ≈ 30¾ in."]
    tab.click("Add the figure")
    expect own_line(ann.link, :waist).length == centimeters("78")
  })
}

test "a figure from a fitting answers the retake, and says who took it" with scenarios, test_tabs {
  play(() => {
    ann = receive_anns_sheet()
    send_lines_back(ann, [:whole_arm])
    tab = open_review(ann)
    tab.click("Enter Whole arm")
    tab.type("Whole arm", "23 1/4")
    tab.click("Add the figure")
    expect tab.is_visible("23¼ in from Admin, Mar 1, 2027")
    expect own_line(ann.link, :whole_arm).status is :unchecked
  })
}
