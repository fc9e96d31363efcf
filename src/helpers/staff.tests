// What the designer does to a sheet, by calling the server as the page would. She decides on what
// she would see just then.
import calls { Edit, Seen }
import server/scenarios { wait }
import ../../share/lengths { Length }
import ../../share/measures { Entry, Measure }
import ../as_seen { Outline }
import ../contact { Particulars }
import ../cutting { ShownGarment }
import ../decisions
import ../garment { Stroke }
import ../merging
import ../reminders
import ../removal
import ../review { Standing }
import ../sheet { Remark }
import ./sheets { Received }

// ## Figures

// Enters a figure that she took herself.
pub fn enter(sheet: Received, measure: Measure, length: Length) {
  sheet.designer.send(Server.review.add_figures(sheet.id, [Entry { measure, length }]))
}

// These lines, as the designer would see them now.
pub fn seen_lines(sheet: Received, measures: [Measure]) -> Seen<List<Standing>> {
  shown = sheet.designer.send(Server.review.open(sheet.id))
  Seen.of(measures.map(measure => shown.lines[Int(measure)].standing))
}

pub fn accept_lines(sheet: Received, measures: [Measure]) {
  sheet.designer.send(Server.decisions.accept(sheet.id, seen_lines(sheet, measures)))
}

pub fn send_lines_back(sheet: Received, measures: [Measure], message: Remark = "Bend your elbow.") {
  sheet.designer.send(Server.decisions.send_back(sheet.id, seen_lines(sheet, measures), message))
}

pub fn undo(sheet: Received, measure: Measure) {
  sheet.designer.send(Server.decisions.undo(sheet.id, seen_lines(sheet, [measure])))
}

pub fn remove_newest_on(sheet: Received, measure: Measure) {
  number = seen_lines(sheet, [measure]).value[0].figure else panic("the line isn't blank")
  asked = sheet.designer.send(Server.removal.preview(sheet.id, number))
  sheet.designer.send(Server.removal.remove(sheet.id, Seen.of(asked)))
}

// ## Garments

pub fn cut(sheet: Received, name: Str, measures: [Measure]) {
  numbers = seen_lines(sheet, measures).value.filter_map(line => line.figure)
  sheet.designer.send(Server.cutting.record(sheet.id, numbers, name))
}

pub fn garments(sheet: Received) -> List<ShownGarment> {
  sheet.designer.send(Server.cutting.for_sheet(sheet.id))
}

pub fn garment_named(sheet: Received, name: Str) -> ShownGarment {
  garments(sheet).first_where(it => it.name == name) else panic("it has been cut")
}

pub fn strike_as_seen(sheet: Received, garment: ShownGarment, stroke: Stroke) {
  sheet.designer.send(Server.cutting.strike(sheet.id, garment.id, Seen.of(garment), stroke))
}

// ## The sheet and its link

pub fn outline_of(sheet: Received) -> Outline {
  sheet.designer.send(Server.as_seen.outline(sheet.id))
}

pub fn link_now(sheet: Received) -> Text { outline_of(sheet).contact.link }

fn owes_retakes(sheet: Received) -> Bool {
  seen_lines(sheet, Measure.all).value.any(line => line.status is :sent_back)
}

pub fn replace_link(sheet: Received) {
  seen = Seen.of(outline_of(sheet))
  sheet.designer.send(Server.contact.replace_link(sheet.id, seen, owes_retakes(sheet)))
}

pub fn edit_particulars(sheet: Received, make_edit: fn(edit Particulars)) {
  saved = sheet.designer.send(Server.contact.particulars(sheet.id))
  var typed = copy saved
  make_edit(edit typed)
  _ = sheet.designer.send(
    Server.contact.correct(sheet.id, Edit.of(saved, typed), owes_retakes(sheet))
  )
}

pub fn remind(sheet: Received) {
  seen = Seen.of(sheet.designer.send(Server.reminders.preview(sheet.production_id)))
  sheet.designer.send(Server.reminders.send(sheet.production_id, seen))
  wait(1m)
}

pub fn merge_into(kept: Received, other: Received) {
  seen = Seen.of(kept.designer.send(Server.merging.preview(kept.id, other.id)))
  kept.designer.send(Server.merging.merge(kept.id, other.id, seen))
  wait(1m)
}
