// These tests break each rule in `State.rules` on purpose. The mutations never do, so nothing else
// would notice if a rule were weakened or removed.
import email { Email }
import ../share/lengths { inches }
import ../share/measures { Measure }
import ./garment { Remedy, Settlement, Striking, Stroke }
import ./sheet { Figure, Remark, correct, sheet_with }

const staff = Role.staff.rank()
const admin = Role.admin.rank()

// Her waist has been accepted, and her hips haven't.
fn anns_sheet() -> Sheet {
  Sheet { ..sheet_with([(:waist, "30"), (:hips, "40")]), accepted: Set.of([0]) }
}

fn belt(number: Int = 0, measure: Measure = :waist, typed: Str = "30") -> Garment {
  used = UsedFigure { number, measure, length: inches(typed) }
  Garment { name: "Belt", cut_from: [used], cut_by: "dee", cut_at: Moment.epoch() }
}

fn belt_after(done: [(Remedy, Str)]) -> Garment {
  settlements = done.map(((remedy, typed)) => Settlement {
    measure: :waist,
    length: inches(typed),
    remedy,
    settled_by: "dee",
    at: Moment.epoch(),
  })

  Garment { ..belt(), settlements }
}

fn belt_with(strokes: [Stroke], made_by: Str = "dee") -> Garment {
  strikings = strokes.map(stroke => Striking { stroke, made_by, at: Moment.epoch() })
  Garment { ..belt(), strikings }
}

// Returns whether the rules let `user_id` make this edit to a State that has Ann's sheet, and one
// of Cy's that two belts were cut from. One of those has been altered. Di's one belt is struck out.
fn is_allowed(user_id: Str, role: Int = 0, make_edit: fn(edit State)) -> Bool {
  var before = State {}
  before.productions.insert("hamlet", Production { title: "Hamlet", due: none, is_open: true })
  before.save_sheet("ann", anns_sheet())
  before.save_sheet("cy", Sheet { ..anns_sheet(), link: "cy's", remarks: "No wool" })
  before.save_garment("cy", "belt", belt())
  before.save_garment("cy", "altered", belt_after([(:altered, "31")]))
  before.save_sheet("di", Sheet { ..anns_sheet(), link: "di's" })
  before.save_garment("di", "belt", belt_with([:struck_out]))
  var after = copy before, tx = saved_state.fake_tx(user_id, Moment.epoch(), role)
  make_edit(edit after)
  saved_state.run_rules(before, after, edit tx)
  tx.broken_rule is none
}

fn may_edit_sheet(role: Int, make_edit: fn(edit Sheet)) -> Bool {
  var edited = anns_sheet()
  make_edit(edit edited)
  is_allowed("dee", role, current => current.save_sheet("ann", edited))
}

test "only staff can set someone else's name" {
  expect is_allowed("ann", current => current.names.put("ann", "Ann"))
  expect not is_allowed("bo", current => current.names.put("ann", "Ann"))
  expect is_allowed("bo", staff, current => current.names.put("ann", "Ann"))
}

test "only staff change a production" {
  closed = Production { title: "Hamlet", due: none, is_open: false }
  id = each("hamlet", "another")
  expect is_allowed("dee", staff, current => current.productions.put(id, closed))
  expect not is_allowed(each("", "bo"), current => current.productions.put(id, closed))
}

test "a figure is never overwritten, even by staff" {
  expect may_edit_sheet(staff, it => correct(edit it, :waist, "31"))
  expect not may_edit_sheet(staff, it => { it.figures[0].length = inches("31") })
  expect not may_edit_sheet(staff, it => it.figures.truncate(1))
  expect not may_edit_sheet(staff, it => it.figures.reverse())
}

test "only staff remove a figure, and only a newest one that isn't accepted, with nothing else" {
  role = each(0, staff)
  expect may_edit_sheet(role, it => it.remove_figure(1)) == (role == staff)
  expect not may_edit_sheet(role, it => it.remove_figure(0))
  removed = removing_hips(anns_sheet())
  for later in [
    Sheet { ..removed, accepted: Set.of([0, 1]) },
    Sheet { ..removed, retakes: Map.of([Measure.hips], it => (it, Remark(""))) },
    Sheet { ..removed, figures: removed.figures.map(it => Figure { ..it, is_removed: true }) },
    Sheet { ..removed, figures: removed.figures.map(it => Figure { ..it, length: inches("40") }) },
  ] {
    expect not is_allowed("dee", role, current => current.save_sheet("ann", later))
  }
}

// This sets the mark itself, since `remove_figure` only takes a line's newest figure.
fn removing_hips(take edited: Sheet) -> Sheet {
  edited.figures[1].is_removed = true
  edited
}

// Whether an admin may change a sheet like this, when this garment has been recorded on it.
fn may_change(earlier: Sheet, later: Sheet, garment: Garment) -> Bool {
  var before = State {}
  before.save_sheet("ann", earlier)
  before.save_garment("ann", "belt", garment)
  var after = copy before, tx = saved_state.fake_tx("dee", Moment.epoch(), admin)
  after.save_sheet("ann", later)
  saved_state.run_rules(before, after, edit tx)
  tx.broken_rule is none
}

test "a figure that was cut from or corrected isn't removed, and a removed one isn't put back" {
  (ann, bustle) = (anns_sheet(), belt(number: 1, measure: :hips, typed: "40"))
  expect may_change(ann, removing_hips(ann), belt())
  expect not may_change(ann, removing_hips(ann), bustle)
  expect not may_change(removing_hips(ann), ann, belt())
  corrected = sheet_with([(:waist, "30"), (:hips, "40"), (:hips, "41")])
  expect not may_change(corrected, removing_hips(corrected), belt())
}

test "a sheet's remarks are never overwritten, even by staff" {
  role = each(0, staff)
  expect may_edit_sheet(role, it => { it.remarks = "No latex" })
  for remarks in ["No wool", "No wool or latex", "None", ""] {
    edited = Sheet { ..anns_sheet(), link: "cy's", remarks }
    expect is_allowed("dee", role, current => current.save_sheet("cy", edited))
      == (remarks == "No wool")
  }
}

test "only staff accept, send back or delete" {
  role = each(0, staff)
  expect may_edit_sheet(role, it => correct(edit it, :waist, "31"))
  expect may_edit_sheet(role, it => it.accepted.add(1)) == (role == staff)
  expect may_edit_sheet(role, it => { it.retakes[:hips] = "" }) == (role == staff)
  expect is_allowed("dee", role, current => current.sheets.remove("ann")) == (role == staff)
  approved = Sheet { ..anns_sheet(), link: "another", accepted: Set.of([0]) }
  expect is_allowed("dee", role, current => current.add_sheet("bo", approved)) == (role == staff)
}

test "a correction isn't accepted before it's saved" {
  expect may_edit_sheet(staff, it => it.accepted.add(1))
  expect not may_edit_sheet(staff, it => it.accepted.add(2))
  expect not may_edit_sheet(staff, it => {
    correct(edit it, :waist, "31")
    it.accepted.add(2)
  })
}

test "only staff change a link, or where it's mailed" {
  role = each(0, staff)
  expect may_edit_sheet(role, it => { it.link = "another" }) == (role == staff)
  readdressed = Sheet { ..anns_sheet(), link: "another", email: Email.read("bo@example.com") }
  expect is_allowed("dee", role, current => current.save_sheet("ann", readdressed))
    == (role == staff)
}

test "only staff list an actor, or change a name or a part" {
  role = each(0, staff)
  expect may_edit_sheet(role, it => { it.name = "Amy" }) == (role == staff)
  expect may_edit_sheet(role, it => { it.part = "Ghost" }) == (role == staff)
  listed = Sheet { ..sheet_with([]), link: "another" }
  expect is_allowed("dee", role, current => current.add_sheet("bo", listed)) == (role == staff)
}

test "a link doesn't outlast the address that it was mailed to" {
  expect not may_edit_sheet(each(0, staff), it => { it.email = Email.read("bo@example.com") })
}

test "only staff change a garment" {
  role = each(0, staff)
  expect is_allowed("dee", role, current => current.add_garment("ann", "new", belt()))
    == (role == staff)
  struck = belt_with([:struck_out])
  expect is_allowed("dee", role, current => current.save_garment("cy", "belt", struck))
    == (role == staff)
}

test "a garment is cut from accepted figures, and keeps them" {
  wrong = each(belt(number: 1, measure: :hips, typed: "40"), belt(typed: "31"), belt(number: 7))
  id = each("new", "belt")
  expect not is_allowed("dee", staff, current => current.save_garment("cy", id, wrong))
  expect not is_allowed("dee", staff, current => current.add_garment("nobody", "new", belt()))
}

fn may_save_record(id: Str, done: [(Remedy, Str)]) -> Bool {
  is_allowed("dee", staff, current => current.save_garment("cy", id, belt_after(done)))
}

test "a garment's record starts empty, and is only added to" {
  expect may_save_record("new", []) and not may_save_record("new", [(:altered, "31")])
  expect may_save_record("altered", [(:altered, "31"), (:recut, "30")])
  expect not may_save_record("altered", [])
  expect not may_save_record("altered", [(:left_as_cut, "31")])
  expect not may_save_record("altered", [(:altered, "30")])
  expect not may_save_record("altered", [(:recut, "30"), (:altered, "31")])
}

fn may_save_for_di(id: Str, garment: Garment) -> Bool {
  is_allowed("dee", staff, current => current.save_garment("di", id, garment))
}

test "a striking out is never taken off the record" {
  expect may_save_for_di("belt", belt_with([:struck_out, :put_back]))
  expect not may_save_for_di("belt", belt_with([]))
  expect not may_save_for_di("belt", belt_with([:struck_out], made_by: "bo"))
  expect not may_save_for_di("new", belt_with([:struck_out]))
}

fn may_erase(role: Int, sheet_id: Str, with_sheet: Bool) -> Bool {
  is_allowed("dee", role, current => {
    for key in current.garments.all().under(sheet_id).keys() { current.garments.remove(key) }
    if with_sheet { current.sheets.remove(sheet_id) }
  })
}

test "only an admin erases a garment, once it's struck out, with its sheet" {
  role = each(0, staff, admin)
  expect may_erase(role, "di", true) == (role == admin)
  expect not may_erase(role, "di", false)
  expect not may_erase(role, "cy", each(false, true))
}

test "a sheet that has garments isn't deleted" {
  id = each("cy", "di")
  expect not is_allowed("dee", each(staff, admin), current => current.sheets.remove(id))
}

test "only staff change a note" {
  (role, note) = (each(0, staff), Note { text: "Hello", author_id: "dee", at: Moment.epoch() })
  expect is_allowed("dee", role, current => current.add_note("ann", "1", note)) == (role == staff)
}

test "a sheet or a garment can't be hidden from the rules by giving it another owner" {
  for owner in ["cy", "bo"] {
    edited = Private(owner, Sheet { ..anns_sheet(), link: "cy's", remarks: "No wool" })
    expect is_allowed("dee", admin, current => current.sheets.put("cy", edited)) == (owner == "cy")
    cut = Private(owner, belt())
    expect is_allowed("dee", admin, current => current.garments.put(("cy", "belt"), cut))
      == (owner == "cy")
  }
}
