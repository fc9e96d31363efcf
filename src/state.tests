// These tests break each rule in `State.rules` on purpose. The mutations never do, so nothing else
// would notice if a rule were weakened or removed.
import ../share/lengths { inches }
import ./sheet { correct, sheet_with }

const staff = Role.staff.rank()

fn anns_sheet() -> Sheet { sheet_with([(:waist, "30"), (:hips, "40")]) }

// Returns whether the rules let `user_id` make this edit to a State that has Ann's sheet.
fn is_allowed(user_id: Str, role: Int = 0, make_edit: fn(edit State)) -> Bool {
  var before = State {}
  before.productions.insert("hamlet", Production { title: "Hamlet", due: none, is_open: true })
  before.save_sheet("ann", anns_sheet())
  var after = copy before, tx = saved_state.fake_tx(user_id, Moment.epoch(), role)
  make_edit(edit after)
  saved_state.run_rules(before, after, edit tx)
  tx.broken_rule is none
}

fn may_edit_sheet(role: Int, make_edit: fn(edit Sheet)) -> Bool {
  var edited = anns_sheet()
  make_edit(edit edited)
  is_allowed("dee", role, current => current.save_sheet("ann", edited))
}

test "only staff can set someone else's name" {
  expect is_allowed("ann", current => current.names.put("ann", "Ann"))
  expect not is_allowed("bo", current => current.names.put("ann", "Ann"))
  expect is_allowed("bo", staff, current => current.names.put("ann", "Ann"))
}

test "only staff change a production" {
  closed = Production { title: "Hamlet", due: none, is_open: false }
  id = each("hamlet", "another")
  expect is_allowed("dee", staff, current => current.productions.put(id, closed))
  expect not is_allowed(each("", "bo"), current => current.productions.put(id, closed))
}

test "a figure is never overwritten, even by staff" {
  expect may_edit_sheet(staff, it => correct(edit it, :waist, "31"))
  expect not may_edit_sheet(staff, it => { it.figures[0].length = inches("31") })
  expect not may_edit_sheet(staff, it => it.figures.truncate(1))
  expect not may_edit_sheet(staff, it => it.figures.reverse())
}

test "only staff accept, send back or delete" {
  role = each(0, staff)
  expect may_edit_sheet(role, it => correct(edit it, :waist, "31"))
  expect may_edit_sheet(role, it => it.accepted.add(1)) == (role == staff)
  expect may_edit_sheet(role, it => { it.retakes[:hips] = "" }) == (role == staff)
  expect is_allowed("dee", role, current => current.sheets.remove("ann")) == (role == staff)
  approved = Sheet { ..anns_sheet(), link: "another", accepted: Set.of([0]) }
  expect is_allowed("dee", role, current => current.add_sheet("bo", approved)) == (role == staff)
}
