// Answering retakes, filling in blanks and correcting figures, on the page that a link opens.
import test_tabs { css, open_tab }
import server/scenarios { checkpoint, wait }
import ../share/lengths { Unit, centimeters, inches }
import ../share/measures { Measure }
import ./helpers/actor { own_line, send_corrections }
import ./helpers/inbox { lines_of }
import ./helpers/page { on_line, open_review, warns_of_lost_text }
import ./helpers/sheets { listed_cy, listed_sheet, receive_anns_sheet }
import ./helpers/staff { accept_lines, enter, send_lines_back }
import ./main { play }

test "an actor is asked only for the retakes, and the designer sees the answer come in"
    with scenarios, test_tabs {
  play(() => {
    ann = receive_anns_sheet()
    send_lines_back(ann, [:whole_arm])
    (workroom, phone) = (open_review(ann), open_tab("/sheet#{ann.link}", browser: "phone"))
    expect phone.is_visible("Please take 1 measurement again")
      and phone.is_visible("Bend your elbow.")
    expect phone.count(css("input")) == 1
    phone.click("centimeters")
    phone.type("Whole arm", "59")
    phone.set_network(each(:ok, :lost_reply(1)))
    phone.click("Send to the wardrobe")
    wait(10s)
    expect phone.is_visible("Nothing needs retaking.")
    expect workroom.is_visible("0 circled, 0 sent back, 0 accepted")
    expect workroom.texts(on_line(:whole_arm, ".reading > *")) == ["≈ 23¼ in", "entered as 59 cm"]
    expect workroom.texts(css(".history li"))
      == ["59 cm from Ann, Mar 1, 2027", "26 in from Ann, Mar 1, 2027"]
  })
}

test "whatever staff do to a sheet, a figure that's being typed stays, and isn't said to be lost"
    with scenarios, test_tabs {
  set_time_limit(5m)
  play(() => {
    ana = listed_sheet("Ana Silva")
    if each(false, true) { send_corrections(ana.link, [(:waist, "30")]) }
    if each(false, true) { send_lines_back(ana, [:waist]) }
    tab = open_tab("/sheet#{ana.link}", browser: "phone")
    if tab.is_visible("Correct Waist") { tab.click("Correct Waist") }
    tab.type("Waist", "32")
    tab.hide()
    measure = each(Measure.waist, :height)
    news = each("40 in", "Once more.")
    if news == "40 in" {
      enter(ana, measure, inches("40"))
    } else {
      send_lines_back(ana, [measure], message: news)
    }

    wait(5m)
    tab.show()
    wait(3s)
    expect tab.is_visible(news) and tab.value("Waist") == "32" and not warns_of_lost_text(tab)
  })
}

test "an actor can tell which line each message is about" with scenarios, test_tabs {
  play(() => {
    ann = receive_anns_sheet()
    for (measure, message) in [(Measure.waist, "Pull it tighter."), (:neck, "Leave it looser.")] {
      send_lines_back(ann, [measure], message: message)
    }

    expect open_tab("/sheet#{ann.link}").texts(css(".message"))
      == ["Neck: Leave it looser.", "Waist: Pull it tighter."]
  })
}

test "a line is named by the message that it was sent back with, and by no other"
    with scenarios, test_tabs {
  set_time_limit(120s)
  play(() => {
    ann = receive_anns_sheet()
    sent = [
      (Measure.waist, "Tighter."),
      (:neck, each("", "Tighter.", "Looser.")),
      (:rise, each("", "Tighter.", "Looser.")),
    ]
    for (measure, message) in sent { send_lines_back(ann, [measure], message: message) }

    shown = open_tab("/sheet#{ann.link}").texts(css(".message"))
    for (measure, message) in sent {
      about_it = shown.filter(it => it.contains(measure.label))
      expect about_it.size == (if message.is_empty() { 0 } else { 1 })
      expect about_it.all(it => it.ends_with(message))
    }
  })
}

test "an actor corrects an accepted figure and fills in a blank" with scenarios, test_tabs {
  play(() => {
    ann = receive_anns_sheet()
    accept_lines(ann, [:waist, :hips])
    tab = open_tab("/sheet#{ann.link}")
    tab.click("Correct Waist")
    tab.type("Waist", "31")
    tab.click("Add Neck")
    tab.type("Neck", "14")
    if each(false, true) {
      tab.click("centimeters")
      wait(2s)
      tab.reload()
      tab.click("inches")
    }

    tab.click("Send to the wardrobe")
    expect tab.texts(on_line(:waist, ".figure")) == ["31 in"] and tab.count(css("input")) == 0
    expect [Measure.neck, :waist, :hips].map(it => own_line(ann.link, it).status)
      == [:unchecked, :unchecked, :accepted]
  })
}

test "an actor's link sends each figure in the unit it was typed in, whichever is showing"
    with scenarios, test_tabs {
  play(() => {
    ann = receive_anns_sheet()
    send_lines_back(ann, [:whole_arm])
    tab = open_tab("/sheet#{ann.link}")

    // A retake, a correction and a blank. Each would be a valid length in the other unit too.
    (typed_in, showing) = each((Unit.inches, Unit.centimeters), (:centimeters, :inches))
    tab.click(typed_in.name)
    tab.type("Whole arm", "23")
    tab.click("Correct Waist")
    tab.type("Waist", "31")
    tab.click("Add Neck")
    tab.type("Neck", "14")
    tab.click(showing.name)
    tab.click("Correct Hips")
    tab.type("Hips", "60")
    if each(false, true) {
      wait(2s)
      tab.reload()
    }

    expect tab.attribute(showing.name, "aria-pressed") == "true"
    tab.click("Send to the wardrobe")
    if typed_in is :centimeters { tab.click("Send it anyway") }
    for (measure, typed) in [(Measure.whole_arm, "23"), (:waist, "31"), (:neck, "14")] {
      expect own_line(ann.link, measure).length?.written() == "{typed} {typed_in.symbol}"
    }

    expect own_line(ann.link, :hips).length?.written() == "60 {showing.symbol}"
  })
}

test "a listed actor whose blank waist is sent back is mailed, and answers with every line open"
    with scenarios, test_tabs {
  play(() => {
    (since, cy) = (checkpoint(), listed_cy())
    send_lines_back(cy, [:waist], message: "")
    wait(1m)
    expect since.outgoing_calls("MAIL").map(it => lines_of(it.body)) == [
      [
        "The wardrobe doesn't have your measurements for Twelfth Night (sample) yet.",
        "The wardrobe would like you to take these again:",
        "- Waist",
        "Answer by your private link:",
        "https://app.example/sheet#{cy.link}",
      ],
    ]

    tab = open_tab("/sheet#{cy.link}", browser: "phone")
    expect tab.is_visible("Please take 1 measurement again")
    expect tab.texts(css(".question b"))[..2] == ["Waist", "Head"]
    expect tab.count(css(".line input")) == 20 and tab.count(css("textarea")) == 1
    tab.type("Waist", "32")
    tab.press("enter")
    expect tab.is_focused("Hips") and own_line(cy.link, :waist).length is none
    tab.click("Send to the wardrobe")
    expect tab.is_visible("Nothing needs retaking.") and tab.count(css("input, textarea")) == 0
  })
}
