import test_tabs { css }
import server/scenarios { anonymous }
import ./account { joined }
import ./helpers/actor { send_in }
import ./helpers/sheets { Received, add_production, receive_anns_sheet, slipped_tape }
import ./main { play }

test "a production lists its own sheets, and counts their circles" with scenarios, test_tabs {
  play(() => {
    Received { designer, production_id, .. } = receive_anns_sheet()
    _ = send_in(production_id, "Bo", [(:neck, "38")])
    _ = send_in(add_production(designer, title: "Our Town"), "Cy", slipped_tape)
    tab = designer.open_tab("/wardrobe")
    expect tab.texts(css(".progress")) == ["1 sheet, 1 to check", "2 sheets, 2 to check"]
    tab.click("Hamlet")
    expect tab.texts(css(".stats dd")) == ["2", "4", "0", "0", "0"]
    expect tab.texts(css("tbody a")) == ["Ann", "Bo"]
    expect tab.texts(css("tbody .circled")) == ["3", "1"]
    tab.click("Copy the form's link")
    expect (tab.copied() else "").ends_with("/measure/{production_id}")
  })
}

test "a second sheet under the same name is pointed out, and replaces nothing" with scenarios {
  play(() => {
    Received { designer, production_id, .. } = receive_anns_sheet()
    for name in ["Bo", " ANN"] { _ = send_in(production_id, name, [(:waist, "31")]) }
    expect designer.send(Server.cast.list(production_id)).rows.map(it => it.has_namesake)
      == [true, false, true]
  })
}

test "nobody but staff lists the sheets" with scenarios {
  play(() => {
    listing = Server.cast.list(receive_anns_sheet().production_id)
    expect anonymous().send(listing) fails e and e.kind is :signed_out
    expect joined("bo").send(listing) fails e and e.kind is :forbidden
  })
}
