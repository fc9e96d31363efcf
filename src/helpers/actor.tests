// What an actor does, by calling the server as the page would.
import email { Email }
import server/scenarios { anonymous }
import ../../share/lengths { inches }
import ../../share/measures { Entry, Measure }
import ../actors { Actor, OwnLine }

pub fn in_inches(figures: [(Measure, Str)]) -> List<Entry> {
  figures.map(((measure, typed)) => Entry { measure, length: inches(typed) })
}

pub fn actor_named(name: Str) -> Actor {
  Actor { name, part: "Ghost", email: Email.read("{name.lower_ascii()}@example.com"), remarks: "" }
}

// Sends in a sheet with these figures, in inches, and returns its link.
pub fn send_in(production_id: Str, name: Str, figures: [(Measure, Str)]) -> Text {
  anonymous().send(Server.actors.send_sheet(production_id, in_inches(figures), actor_named(name)))
}

pub fn send_corrections(link: Str, figures: [(Measure, Str)]) {
  anonymous().send(Server.actors.add_figures(link, in_inches(figures)))
}

pub fn own_line(link: Str, measure: Measure) -> OwnLine {
  copy anonymous().send(Server.actors.own_sheet(link)).lines[Int(measure)]
}
