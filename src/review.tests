import test_tabs { css, open_tab }
import server/scenarios { anonymous }
import ./account { joined }
import ./cast
import ./helpers/actor { send_corrections }
import ./helpers/page { on_line, open_review }
import ./helpers/sheets { receive_anns_sheet }
import ./main { play }
import ./people { invited }

test "the designer sees a slipped tape circled, on the lines and on the figure, and is told why"
    with scenarios, test_tabs {
  play(() => {
    tab = open_review(receive_anns_sheet())
    expect tab.texts(css(".figure.circled")) == ["13 in", "10 in", "26 in"]
    expect tab.texts(css(".tape.doubted")) == ["9", "10", "11"]
    expect tab.texts(css(".doubt")) == [
      "Shoulder to elbow and elbow to wrist add up to 23 in, which is 3 in off whole arm. They should be within ¾ in.",
    ]
    tab.click("centimeters")
    expect tab.has_text(
      css(".doubt"),
      "58.4 cm, which is 7.6 cm off whole arm. They should be within 1.9 cm.",
    )
    expect tab.texts(on_line(:waist, ".reading > *")) == ["≈ 76.2 cm", "entered as 30 in"]
  })
}

test "a figure isn't circled for being outside a range that includes it" with scenarios, test_tabs {
  play(() => {
    ann = receive_anns_sheet()
    send_corrections(ann.link, [(:head, each("18 7/8", "26"))])
    expect open_review(ann).texts(css(".doubt"))[0] == "Head is usually between 19 in and 25⅞ in."
  })
}

test "nobody but staff opens the wardrobe's copy" with scenarios, test_tabs {
  play(() => {
    ann = receive_anns_sheet()
    expect anonymous().send(Server.review.open(ann.id)) fails e and e.kind is :signed_out
    expect joined("bo").send(Server.review.open(ann.id)) fails e and e.kind is :forbidden
    expect open_tab("/wardrobe/sheets/{ann.id}").is_visible("Sign in")
  })
}

test "someone who is no longer staff can't go on browsing in the session that they had"
    with scenarios {
  play(() => {
    (ann, (cutter, cutter_id)) = (receive_anns_sheet(), invited("cutter", :staff))
    expect cutter.send(Server.review.open(ann.id)).name == "Ann"
    ann.designer.send(Server.people.set_role(cutter_id, :member))
    expect cutter.send(Server.review.open(ann.id)) fails e and e.kind is :forbidden
    expect cutter.send(Server.cast.list(ann.production_id)) fails e and e.kind is :forbidden
  })
}
