// The remarks that a listed actor sends by their link.
import email { Email }
import tasks
import test_tabs { css, open_tab }
import server/scenarios { anonymous, kill, start, wait }
import ../share/lengths { inches }
import ../share/measures { Measure }
import ./actors
import ./helpers/actor { in_inches, own_line }
import ./helpers/page { on_line, open_review, warns_of_lost_text }
import ./helpers/sheets { Received, beside, listed_sheet, names_and_emails }
import ./helpers/staff { edit_particulars, enter }
import ./main { play }
import ./review

fn remarks_on(sheet: Received) -> Text { sheet.designer.send(Server.review.open(sheet.id)).remarks }

fn send_remarks(sheet: Received, figures: [(Measure, Str)], remarks: Str) {
  anonymous().send(Server.actors.add_figures(sheet.link, in_inches(figures), remarks: remarks))
}

test "remarks are refused whole with no figure, over 500 characters, or in place of others"
    with scenarios {
  play(() => {
    ed = listed_sheet("Ed Fox", pasted: names_and_emails)
    marcus = beside(ed, "Marcus Bell")
    before = [ed.id, marcus.id].map(id => ed.designer.send(Server.review.open(id)))
    expect send_remarks(ed, [], "No wool") fails e
      and e.message == "Enter at least one measurement."
    too_long = `{"link":"LINK","entries":[{"measure":"waist","length":{"thousandths":32000,"unit":"inches"}}],"remarks":"WORDS"}`.replace(
      "LINK",
      ed.link,
    )
    refusal =
      anonymous().post("/_calls/actors/add_figures", too_long.replace("WORDS", "é".repeat(501)))
    expect refusal.status() == 400 and refusal.contains("500 characters")
    for remarks in ["None", "Wool makes me itch."] {
      expect send_remarks(marcus, [(:waist, "36")], remarks) fails e
        and e.message.contains("already has remarks")
    }

    expect [ed.id, marcus.id].map(id => ed.designer.send(Server.review.open(id))) == before
    send_remarks(ed, [(:waist, "32")], "é".repeat(500))
    expect remarks_on(ed) == "é".repeat(500)
  })
}

test "a blank box neither leaves remarks nor removes them" with scenarios {
  play(() => {
    (ed, blank) = (listed_sheet("Ed Fox", pasted: names_and_emails), each("", " \n"))
    for (sent, saved) in [(blank, ""), ("No wool", "No wool"), (blank, "No wool")] {
      send_remarks(ed, [(:waist, "32")], sent)
      expect remarks_on(ed) == saved
    }
  })
}

test "of remarks that are sent at once, just one is saved, with just its figure" with scenarios {
  play(() => {
    ed = listed_sheet("Ed Fox", pasted: names_and_emails)
    sent = [Measure.chest, :waist, :hips]
    statuses = tasks.map_index(3, i => {
      entries = in_inches([(sent[i], "36")])
      anonymous()
        .post_call(Server.actors.add_figures(ed.link, entries, remarks: sent[i].label))
        .status()
    })

    expect statuses.count(it => it == 200) == 1
    for i, measure in sent {
      expect (own_line(ed.link, measure).length is not none) == (statuses[i] == 200)
      expect (remarks_on(ed) == measure.label) == (statuses[i] == 200)
    }
  })
}

const remarks_box = "Anything else we should know? (optional)"

test "a listed actor's remarks head their sheet, and outlast a correction and a restart"
    with scenarios, test_tabs {
  play(() => {
    cy = listed_sheet("Cy Dunn", pasted: names_and_emails)
    (workroom, phone) = (open_review(cy), open_tab("/sheet#{cy.link}", browser: "phone"))
    phone.type("Waist", "32")
    phone.type(remarks_box, "Latex allergy")
    phone.set_network(each(:ok, :lost_reply(1)))
    phone.click("Send to the wardrobe")
    wait(10s)
    expect workroom.texts(css(".remarks")) == ["“Latex allergy”"]
    expect workroom.texts(on_line(:waist, ".figure")) == ["32 in"]
    expect own_line(cy.link, :waist).status is :unchecked
    expect phone.count(css("textarea")) == 0 and not phone.screen().contains("Latex")

    phone.click("Correct Waist")
    phone.type("Waist", "33")
    phone.click("Send to the wardrobe")
    for _ in 0..2 {
      workroom.reload()
      expect workroom.texts(css(".remarks")) == ["“Latex allergy”"]
      expect workroom.texts(on_line(:waist, ".figure")) == ["33 in"]
      kill()
      start([])
    }
  })
}

type Meanwhile = nothing | looked_away | reloaded

test "remarks that are being typed outlast a figure that staff enter" with scenarios, test_tabs {
  play(() => {
    di = listed_sheet("Di Eng", pasted: names_and_emails)
    tab = open_tab("/sheet#{di.link}", browser: "phone")
    tab.type("Chest", "36")
    tab.type(remarks_box, "No wool")
    enter(di, :height, inches("66"))
    wait(3s)
    meanwhile = each(Meanwhile.all)
    match meanwhile {
      :nothing => {}
      :looked_away => {
        tab.hide()
        wait(5m)
        tab.show()
        wait(3s)
      }
      :reloaded => tab.reload()
    }

    expect tab.is_visible("Correct Height") == (meanwhile is not :nothing)
    expect tab.value(remarks_box) == "No wool" and not warns_of_lost_text(tab)
    tab.type(remarks_box, "")
    tab.type(remarks_box, "No wool")
    tab.click("Send to the wardrobe")
    expect remarks_on(di) == "No wool"
    expect [Measure.height, :chest].map(it => own_line(di.link, it).length?.written())
      == [some("66 in"), some("36 in")]
  })
}

test "remarks that are refused say why, and stay on the page with their figure"
    with scenarios, test_tabs {
  play(() => {
    ed = listed_sheet("Ed Fox", pasted: names_and_emails)
    tab = open_tab("/sheet#{ed.link}", browser: "phone")
    tab.type(remarks_box, "No wool")
    tab.click("Send to the wardrobe")
    expect tab.is_visible("Enter at least one measurement.")
    tab.type("Waist", "32")
    tab.type(remarks_box, "")
    tab.paste(remarks_box, "é".repeat(501))
    tab.click("Send to the wardrobe")
    expect tab.is_visible("Keep this to 500 characters.")

    tab.type(remarks_box, "No wool")
    send_remarks(ed, [(:hips, "40")], "No latex")
    tab.click("Send to the wardrobe")
    wait(3s)
    expect tab.has_text(css("form"), "Your sheet already has remarks, so nothing was saved.")
    expect tab.value(remarks_box) == "No wool" and tab.value("Waist") == "32"
    expect not warns_of_lost_text(tab)
    expect own_line(ed.link, :waist).length is none and not tab.received_text().contains("No latex")

    tab.type(remarks_box, "")
    tab.click("Send to the wardrobe")
    expect remarks_on(ed) == "No latex" and own_line(ed.link, :waist).status is :unchecked
  })
}

test "unsent remarks are shown by their own link, even once it's replaced, and by no other"
    with scenarios, test_tabs {
  play(() => {
    ed = listed_sheet("Ed Fox", pasted: names_and_emails)
    flo = beside(ed, "Flo King")
    (own, form) = ("/sheet#{ed.link}", "/measure/{ed.production_id}")
    tab = open_tab(own, browser: "phone")
    tab.type(remarks_box, "No wool")
    wait(3s)
    edit_particulars(ed, it => { it.email = Email.read("ed@example.com") })
    for address in ["/sheet#{flo.link}", form, own] {
      tab.visit(address)
      wait(3s)
      expect tab.screen().contains("No wool") == (address == own)
    }
  })
}
