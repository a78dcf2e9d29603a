// These tests break each rule in rules.stet on purpose. The mutations never do, so nothing else
// would notice if a rule were weakened or removed.
import ../share/lengths { Mm }

fn sample_state() -> State {
  var sample = State {}
  sample.needle_types.insert("long", needle_of(38))
  sample.needle_types.insert("short", needle_of(33))
  sample.machines.insert("A-07", machine_with("long"))
  sample.changes.insert(1, change_by("bo"))
  sample
}

fn stamp_of(user_id: Str) -> Stamp { Stamp { user_id, at: Moment.epoch() } }

fn change_by(user_id: Str) -> Change {
  Change { stamp: stamp_of(user_id), what: :needle_type(none, needle_of(38)) }
}

fn needle_of(length: Mm) -> NeedleType { NeedleType { name: "DB×1", length } }

fn machine_with(needle_type_id: Str) -> Machine {
  Machine { line: "Line A", needle_type_id, is_in_use: true }
}

fn fit(edit db: State, needle_type_id: Str) {
  db.machines.put("A-07", machine_with(needle_type_id))
  db.changes.put(2, change_by("ann"))
}

fn set_length(edit db: State, length: Mm) {
  db.needle_types.put("long", needle_of(length))
  db.changes.put(2, change_by("ann"))
}

// Returns the name of the rule that stops Ann from making this edit, or "" if none does.
fn broken_rule(role: Role, make_edit: fn(edit State)) -> Text {
  before = sample_state()
  var after = copy before, tx = saved_state.fake_tx("ann", Moment.epoch(), role.rank())
  make_edit(edit after)
  saved_state.run_rules(before, after, edit tx)
  if tx.broken_rule is some(broken) { "{broken.text()}" } else { "" }
}

test "only an admin can set someone else's name" {
  expect broken_rule(:clerk, db => db.set_name("ann", "Ann")) == ""
  expect broken_rule(:admin, db => db.set_name("bo", "Bo")) == ""
  expect broken_rule(:officer, db => db.set_name("bo", "Bo"))
    == "only an admin can set someone else's name"
}

test "an inspector changes nothing" {
  expect broken_rule(:clerk, db => set_length(edit db, 39)) == ""
  expect broken_rule(:inspector, db => set_length(edit db, 39)) == "an inspector changes nothing"
}

test "only the compliance officer can lower a needle type's length" {
  expect broken_rule(:officer, db => set_length(edit db, 37.99)) == ""
  expect broken_rule(each(:clerk, :admin), db => set_length(edit db, 37.99))
    == "only the compliance officer can lower a needle type's length"
}

test "only the compliance officer can give a machine a shorter needle" {
  rule = "only the compliance officer can give a machine a shorter needle"
  expect broken_rule(:officer, db => fit(edit db, "short")) == ""
  expect broken_rule(each(:clerk, :admin), db => fit(edit db, "short")) == rule
  expect broken_rule(:clerk, db => db.machines.remove("A-07")) == rule
}

fn widen_tolerance(edit db: State) {
  db.tolerance = 2
  db.changes.put(2, change_by("ann"))
}

test "only the compliance officer can change the tolerance" {
  expect broken_rule(:officer, widen_tolerance) == ""
  expect broken_rule(each(:clerk, :admin), widen_tolerance)
    == "only the compliance officer can change the tolerance"
}

test "a machine's needle type exists" {
  expect broken_rule(:officer, db => fit(edit db, "nothing")) == "a machine's needle type exists"
}

test "a change to the equipment is logged" {
  expect broken_rule(:officer, db => db.needle_types.put("long", needle_of(30)))
    == "a change to the equipment is logged"
}

test "the log of changes is only added to, in the caller's name" {
  rule = "the log of changes is only added to, in the caller's name"
  expect broken_rule(:admin, db => db.changes.put(2, change_by("ann"))) == ""
  expect broken_rule(:admin, db => db.changes.put(2, change_by("bo"))) == rule
  expect broken_rule(:admin, db => db.changes.put(1, change_by("ann"))) == rule
  expect broken_rule(:admin, db => db.changes.remove(1)) == rule
}
