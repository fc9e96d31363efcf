import test_tabs { css }
import server/scenarios { TestClient, anonymous }
import ./account { joined, signed_in }
import ./actors { add_production, send_in }
import ./main { play }

// The whole arm is three inches more than its parts. The waist and hips are sound.
pub const slipped_tape: [(Measure, Str)] = [
  (:waist, "30"), (:hips, "40"), (:shoulder_to_elbow, "13"), (:elbow_to_wrist, "10"),
  (:whole_arm, "26"),
]

pub data Received { designer: TestClient, production_id: Text, id: Text, link: Text }

// A production in which Ann has sent that sheet.
pub fn receive_anns_sheet() -> Received {
  designer = signed_in("admin")
  production_id = add_production(designer)
  link = send_in(production_id, "Ann", slipped_tape)
  id = copy designer.send(Server.cast.list(production_id)).rows[0].id
  Received { designer, production_id, id, link }
}

test "a production lists its own sheets, and counts their circles" with scenarios, test_tabs {
  play(() => {
    Received { designer, production_id, .. } = receive_anns_sheet()
    _ = send_in(production_id, "Bo", [(:neck, "38")])
    _ = send_in(add_production(designer, title: "Our Town"), "Cy", slipped_tape)
    tab = designer.open_tab("/wardrobe")
    expect tab.texts(css(".progress")) == ["1 sheet, 1 to check", "2 sheets, 2 to check"]
    tab.click("Hamlet")
    expect tab.texts(css(".stats dd")) == ["2", "4", "0", "0", "0"]
    expect tab.texts(css("tbody a")) == ["Ann", "Bo"]
    expect tab.texts(css("tbody .circled")) == ["3", "1"]
    tab.click("Copy the form's link")
    expect (tab.copied() else "").ends_with("/measure/{production_id}")
  })
}

test "a second sheet under the same name is pointed out, and replaces nothing" with scenarios {
  play(() => {
    Received { designer, production_id, .. } = receive_anns_sheet()
    for name in ["Bo", " ANN"] { _ = send_in(production_id, name, [(:waist, "31")]) }
    expect designer.send(Server.cast.list(production_id)).rows.map(it => it.has_namesake)
      == [true, false, true]
  })
}

test "nobody but staff lists the sheets" with scenarios {
  play(() => {
    listing = Server.cast.list(receive_anns_sheet().production_id)
    expect anonymous().send(listing) fails e and e.kind is :signed_out
    expect joined("bo").send(listing) fails e and e.kind is :forbidden
  })
}
