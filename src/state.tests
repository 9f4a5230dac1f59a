// These tests break each rule on purpose. The mutations never do, so nothing else would notice if
// a rule were weakened or removed.

const drum = Exhibit {
  builder_id: "ann",
  details: Details { name: "Drum", noise: 8, tolerance: 5 },
}

// Returns whether the rules let `user_id` make this edit to a gallery that has Ann's drum.
fn is_allowed(user_id: Str, role: Role = :builder, make_edit: fn(edit State)) -> Bool {
  var before = State {}
  before.exhibits.insert("drum", drum)
  var after = copy before, tx = saved_state.fake_tx(user_id, Moment.epoch(), role.rank())
  make_edit(edit after)
  saved_state.run_rules(before, after, edit tx)
  tx.broken_rule is none
}

test "only a designer can set someone else's name" {
  expect is_allowed("ann", db => db.names.put("ann", "Ann"))
  expect not is_allowed("bo", db => db.names.put("ann", "Ann"))
  expect is_allowed("bo", :designer, db => db.names.put("ann", "Ann"))
}

test "only its builder can add, edit or delete an exhibit" {
  quieter = Exhibit { ..drum, details: Details { ..drum.details, noise: 1 } }
  (id, role) = (each("drum", "another"), each(Role.builder, Role.designer, Role.admin))
  expect is_allowed("ann", db => db.exhibits.put(id, quieter))
  expect not is_allowed("bo", role, db => db.exhibits.put(id, quieter))
  expect is_allowed("ann", db => db.exhibits.remove("drum"))
  expect not is_allowed("bo", role, db => db.exhibits.remove("drum"))
}

test "an exhibit never changes hands" {
  given = Exhibit { ..drum, builder_id: "bo" }
  expect not is_allowed(each("ann", "bo"), :admin, db => db.exhibits.put("drum", given))
}
