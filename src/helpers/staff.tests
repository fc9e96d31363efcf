// What the designer does to a sheet, by calling the server as the page would. She decides on what
// she would see just then.
import calls { Edit, Seen }
import server/scenarios { wait }
import ../../share/measures { Measure }
import ../contact { Particulars }
import ../cutting { ShownGarment }
import ../decisions
import ../garment { Stroke }
import ../merging
import ../reminders
import ../review { Standing }
import ./sheets { Received }

// ## Figures

// These lines, as the designer would see them now.
pub fn seen_lines(ann: Received, measures: [Measure]) -> Seen<List<Standing>> {
  shown = ann.designer.send(Server.review.open(ann.id))
  Seen.of(measures.map(measure => shown.lines[Int(measure)].standing))
}

pub fn accept_lines(ann: Received, measures: [Measure]) {
  ann.designer.send(Server.decisions.accept(ann.id, seen_lines(ann, measures)))
}

pub fn send_lines_back(ann: Received, measures: [Measure]) {
  ann.designer.send(
    Server.decisions.send_back(ann.id, seen_lines(ann, measures), "Bend your elbow.")
  )
}

// ## Garments

pub fn cut(ann: Received, name: Str, measures: [Measure]) {
  numbers = seen_lines(ann, measures).value.filter_map(line => line.figure)
  ann.designer.send(Server.cutting.record(ann.id, numbers, name))
}

pub fn garments(ann: Received) -> List<ShownGarment> {
  ann.designer.send(Server.cutting.for_sheet(ann.id))
}

pub fn garment_named(ann: Received, name: Str) -> ShownGarment {
  garments(ann).first_where(it => it.name == name) else panic("it has been cut")
}

pub fn strike_as_seen(ann: Received, garment: ShownGarment, stroke: Stroke) {
  ann.designer.send(Server.cutting.strike(ann.id, garment.id, Seen.of(garment), stroke))
}

// ## The sheet and its link

pub fn link_now(sheet: Received) -> Text {
  sheet.designer.send(Server.contact.details(sheet.id)).link
}

pub fn edit_particulars(sheet: Received, make_edit: fn(edit Particulars)) {
  saved = sheet.designer.send(Server.contact.particulars(sheet.id))
  var typed = copy saved
  make_edit(edit typed)
  _ = sheet.designer.send(Server.contact.correct(sheet.id, Edit.of(saved, typed)))
}

pub fn remind(sheet: Received) {
  seen = Seen.of(sheet.designer.send(Server.reminders.preview(sheet.production_id)))
  sheet.designer.send(Server.reminders.send(sheet.production_id, seen))
  wait(1m)
}

pub fn merge_into(kept: Received, other: Received) {
  seen = Seen.of(kept.designer.send(Server.merging.preview(kept.id, other.id)))
  kept.designer.send(Server.merging.merge(kept.id, other.id, seen))
  wait(1m)
}
