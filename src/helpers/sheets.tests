// Productions and sheets for a scene to start from.
import calls
import time
import server/scenarios { TestClient }
import ../../share/measures { Measure }
import ../account { signed_in }
import ../as_seen
import ../cast
import ../cast_list
import ../productions { Details }
import ../sample
import ./actor { send_in }

// A sheet as a scene knows it. `link` is the one that it had when it was found.
pub data Received { designer: TestClient, production_id: Text, id: Text, link: Text }

pub fn add_production(staff: TestClient, title: Str = "Hamlet") -> Text {
  staff.send(Server.productions.add(Details {
    title,
    due: time.Date.of(2027, 3, 2),
    is_open: true,
  }))
}

pub fn close_production(staff: TestClient) {
  listed = copy staff.send(Server.productions.list())[0]
  closed = Details { ..listed.production, is_open: false }
  _ = staff.send(Server.productions.update(listed.id, calls.Edit.of(listed.production, closed)))
}

// The whole arm is three inches more than its parts. The waist and hips are sound.
pub const slipped_tape: [(Measure, Str)] = [
  (:waist, "30"), (:hips, "40"), (:shoulder_to_elbow, "13"), (:elbow_to_wrist, "10"),
  (:whole_arm, "26"),
]

// A production in which Ann has sent that sheet.
pub fn receive_anns_sheet() -> Received {
  designer = signed_in("admin")
  production_id = add_production(designer)
  link = send_in(production_id, "Ann", slipped_tape)
  id = copy designer.send(Server.cast.list(production_id)).rows[0].id
  Received { designer, production_id, id, link }
}

// Loads the sample, and finds one actor's sheet in it.
pub fn sample_sheet(name: Str) -> Received {
  designer = signed_in("admin")
  sheet_named(designer, designer.send(Server.sample.load()), name)
}

// The newest sheet that has this name.
pub fn sheet_named(designer: TestClient, production_id: Str, name: Str) -> Received {
  rows = designer.send(Server.cast.list(production_id)).rows
  id = rows.last_where(row => row.name == name)?.id else panic("they're in the production")
  link = designer.send(Server.as_seen.outline(id)).contact.link
  Received { designer, production_id, id, link }
}

pub fn beside(sheet: Received, name: Str) -> Received {
  sheet_named(sheet.designer, sheet.production_id, name)
}

pub const four_lines =
  "Ana Silva, Maria, ana@example.com\nBen Cho\tSebastian, her twin\npriya raman, Viola\nDee Ford"

pub const names_and_emails =
  "Cy Dunn, cy@example.com\nDi Eng\tdi@example.com\nEd Fox, Curio\nFlo King,, flo@example.com"

// Loads the sample, pastes a cast into it, and finds one actor's sheet.
pub fn listed_sheet(name: Str, pasted: Str = four_lines) -> Received {
  designer = signed_in("admin")
  production_id = designer.send(Server.sample.load())
  _ = designer.send(Server.cast_list.paste(production_id, pasted))
  sheet_named(designer, production_id, name)
}

pub fn listed_cy() -> Received { listed_sheet("Cy Dunn", pasted: "Cy Dunn, cy@example.com") }
