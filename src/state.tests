// These tests break each rule on purpose. The mutations never do, so nothing else would notice if
// a rule were weakened or removed.

fn chili(organizer_id: Str) -> CookOff {
  CookOff { organizer_id, code: "CODE", title: "Chili", description: "" }
}

// Returns whether the rules let `user_id` make this edit to Ann's cook-off.
fn is_allowed(user_id: Str, role: Int = 0, make_edit: fn(edit State)) -> Bool {
  var before = State {}
  before.cook_offs.insert("chili", chili("ann"))
  var after = copy before, tx = saved_state.fake_tx(user_id, Moment.epoch(), role)
  make_edit(edit after)
  saved_state.run_rules(before, after, edit tx)
  tx.broken_rule is none
}

test "only staff can set someone else's name" {
  expect is_allowed("ann", current => current.names.put("ann", "Ann"))
  expect not is_allowed("bo", current => current.names.put("ann", "Ann"))
  expect is_allowed("bo", Role.staff.rank(), current => current.names.put("ann", "Ann"))
}

test "only its organizer changes a cook-off" {
  expect is_allowed("ann", db => db.cook_offs.remove("chili"))
  expect not is_allowed("bo", db => db.cook_offs.remove("chili"))
  expect not is_allowed("bo", db => db.cook_offs.put("chili", chili("bo")))
  expect not is_allowed("bo", db => db.cook_offs.put("other", chili("ann")))
}

fn address_of(name: Str) -> Email {
  Email.read("{name}@example.com") else panic("that's an address")
}

test "tasters join by themselves" {
  di = Taster { email: address_of("di") }
  expect is_allowed("di", db => db.tasters.put(("chili", "di"), di))
  expect not is_allowed("ann", db => db.tasters.put(("chili", "di"), di))
}

test "only the organizer changes the pots" {
  pot = Pot { dish: Dish { name: "Verde" }, cooks: [] }
  expect is_allowed("ann", db => db.pots.put(("chili", 1), pot))
  expect not is_allowed("bo", db => db.pots.put(("chili", 1), pot))
}
