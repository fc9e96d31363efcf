// These tests break each rule in `State.rules` on purpose. The mutations never do, so nothing else
// would notice if a rule were weakened or removed.

// Returns whether the rules let `user_id` make this edit, starting from a State that has one
// production.
fn is_allowed(user_id: Str, role: Int = 0, make_edit: fn(edit State)) -> Bool {
  var before = State {}
  before.productions.insert("hamlet", Production { title: "Hamlet", due: none, is_open: true })
  var after = copy before, tx = saved_state.fake_tx(user_id, Moment.epoch(), role)
  make_edit(edit after)
  saved_state.run_rules(before, after, edit tx)
  tx.broken_rule is none  // It's an Error, whose text() is the rule's message, or else its name.
}

test "only staff can set someone else's name" {
  expect is_allowed("ann", current => current.names.put("ann", "Ann"))
  expect not is_allowed("bo", current => current.names.put("ann", "Ann"))
  expect is_allowed("bo", Role.staff.rank(), current => current.names.put("ann", "Ann"))
}

test "only staff change a production" {
  closed = Production { title: "Hamlet", due: none, is_open: false }
  id = each("hamlet", "another")
  expect is_allowed("dee", Role.staff.rank(), current => current.productions.put(id, closed))
  expect not is_allowed(each("", "bo"), current => current.productions.put(id, closed))
}
