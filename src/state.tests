// These tests break each rule in rules.stet on purpose. The mutations never do, so nothing else
// would notice if a rule were weakened or removed.

fn sample_state() -> State {
  var sample = State {}
  sample.needle_types.insert("long", NeedleType { name: "DB×1", length: 38 })
  sample
}

// Returns the name of the rule that stops Ann from making this edit, or "" if none does.
fn broken_rule(role: Role, make_edit: fn(edit State)) -> Text {
  before = sample_state()
  var after = copy before, tx = saved_state.fake_tx("ann", Moment.epoch(), role.rank())
  make_edit(edit after)
  saved_state.run_rules(before, after, edit tx)
  if tx.broken_rule is some(broken) { "{broken.text()}" } else { "" }
}

test "only an admin can set someone else's name" {
  expect broken_rule(:clerk, db => db.set_name("ann", "Ann")) == ""
  expect broken_rule(:admin, db => db.set_name("bo", "Bo")) == ""
  expect broken_rule(:officer, db => db.set_name("bo", "Bo"))
    == "only an admin can set someone else's name"
}

test "an inspector changes nothing" {
  needle = NeedleType { name: "DC×27", length: 33 }
  expect broken_rule(:clerk, db => db.needle_types.put("new", needle)) == ""
  expect broken_rule(:inspector, db => db.needle_types.put("new", needle))
    == "an inspector changes nothing"
}
