// These tests break each rule in rules.stet on purpose. The mutations never do, so nothing else
// would notice if a rule were weakened or removed.
import ../share/findings { Origin }
import ../share/lengths { Mm }
import ./breakage {
  Strike, breakage_of, bundle_of, piece_of, search_by, stamp_of, with_nearby, with_search,
}

fn sample_state() -> State {
  var sample = State {}
  for name in ["ann", "bo", "cy", "dara"] { sample.add_name(name, name) }
  sample.needle_types.insert("long", needle_of(38))
  sample.needle_types.insert("short", NeedleType { name: "DC×27", length: 33 })
  sample.machines.insert("A-07", machine_with("long"))
  sample.machines.insert("A-08", Machine { ..machine_with("long"), is_in_use: false })
  sample.breakages.insert(1, breakage_of([30]))
  sample.changes.insert(1, change_by("bo"))
  sample
}

fn change_by(
  user_id: Str,
  take what: Altered = :person(Who { name: "cy", number: 3 }, :enabled),
) -> Change {
  Change { stamp: stamp_of(user_id), what }
}

fn anns_tx() -> Tx { saved_state.fake_tx("ann", Moment.epoch()) }

fn needle_of(length: Mm) -> NeedleType { NeedleType { name: "DB×1", length } }

fn machine_with(needle_type_id: Str) -> Machine {
  Machine { line: "Line A", needle_type_id, is_in_use: true }
}

fn fit(edit db: State, needle_type_id: Str) {
  db.put_machine(anns_tx(), "A-07", machine_with(needle_type_id))
}

fn set_length(edit db: State, length: Mm) {
  db.put_needle_type(anns_tx(), "long", needle_of(length))
}

// Returns the name of the rule that stops Ann from making this edit, or "" if none does.
fn broken_rule(role: Role, make_edit: fn(edit State)) -> Text {
  broken_rule_from(sample_state(), role, make_edit)
}

fn broken_rule_from(before: State, role: Role, make_edit: fn(edit State)) -> Text {
  var after = copy before, tx = saved_state.fake_tx("ann", Moment.epoch(), role.rank)
  make_edit(edit after)
  saved_state.run_rules(before, after, edit tx)
  if tx.broken_rule is some(broken) { "{broken.text()}" } else { "" }
}

test "only an admin can set a name, even the caller's own" {
  user_id = each("ann", "cy", "someone new")
  expect broken_rule(:admin, db => db.set_name(user_id, "Sokha") catch e { panic("{e}") }) == ""
  expect broken_rule(each(:inspector, :clerk, :officer), db => db.names.put(user_id, "Sokha"))
    == "only an admin can set a name"
}

test "a name that's in the history is never changed or removed" {
  var before = sample_state()
  plain = breakage_of([30])
  strike = Strike { reason: "Wrong", stamp: stamp_of("cy") }
  match each("records", "names", "adds", "strikes", "signs", "changes") {
    "records" => before.breakages.put(2, breakage_of([], "cy"))
    "adds" => before.breakages.put(2, Breakage { ..plain, pieces: [late_piece("cy")] })
    "strikes" => before.breakages.put(2, Breakage {
      ..plain,
      pieces: [Piece { ..piece_of(8, "dara"), strike }],
    })
    "signs" => before.breakages.put(2, with_search(with_nearby(plain, "B-2"), "cy", each(0, 1)))
    "names" => before.breakages.put(2, with_nearby(plain, "B-2", "cy"))
    else => before.changes.put(2, change_by("cy"))
  }

  rule = "a name that's in the history is never changed or removed"
  expect broken_rule_from(before, :admin, db => db.names.put("cy", "Sokha")) == rule
  expect broken_rule_from(before, :admin, db => db.names.remove("cy")) == rule
  expect before.set_name("cy", "Sokha") fails e and e.kind is :invalid
  expect before.remove_person("cy") fails e and e.kind is :invalid
}

test "an account's number is never changed or removed, even with its invitation" {
  rule = "an account's number is never changed or removed"
  expect broken_rule(:admin, db => db.numbers.put("cy", 9)) == rule
  expect broken_rule(:admin, db => {
    db.names.remove("cy")
    db.numbers.remove("cy")
  }) == rule
}

test "an account that's given a name has a number" {
  expect broken_rule(:admin, db => db.names.put("eve", "Eve"))
    == "an account that's given a name has a number"
}

test "no two accounts have the same number" {
  rule = "no two accounts have the same number"
  expect broken_rule(:admin, db => db.numbers.put("eve", 5)) == ""
  expect broken_rule(:admin, db => db.numbers.put("eve", 4)) == rule
  expect broken_rule(:admin, db => {
    for user_id in ["eve", "fay"] { db.numbers.put(user_id, 5) }
  }) == rule
}

test "whoever writes in the history has a name" {
  var before = sample_state()
  before.names.remove("ann")
  rule = "whoever writes in the history has a name"
  expect broken_rule_from(before, :clerk, db => db.breakages.put(2, breakage_of([], "ann"))) == rule
  expect broken_rule_from(before, :clerk, db => set_length(edit db, 39)) == rule
}

test "only an admin can extend an inspector's visit" {
  last_day = time.Date { year: 2030, month: 1, day: 1 }
  expect broken_rule(:admin, db => db.set_last_day(anns_tx(), "ann", last_day)) == ""
  expect broken_rule(each(:inspector, :officer), db => db.last_days.put("ann", last_day))
    == "only an admin can extend an inspector's visit"
}

test "an inspector can't change the equipment" {
  expect broken_rule(:clerk, db => set_length(edit db, 39)) == ""
  expect broken_rule(:inspector, db => set_length(edit db, 39))
    == "an inspector can't change the equipment"
}

const lengths_rule =
  "only the compliance officer can lower a needle type's length, or add, rename or remove one"

test "only the compliance officer can lower a needle type's length" {
  expect broken_rule(:officer, db => set_length(edit db, 37.99)) == ""
  expect broken_rule(each(:clerk, :admin), db => set_length(edit db, 37.99)) == lengths_rule
}

test "nobody else can add, rename or remove a needle type, which could lower a length too" {
  (id, needle) = (each("long", "new"), NeedleType { name: "DBx1", length: each(38, 40) })
  expect broken_rule(:officer, db => db.put_needle_type(anns_tx(), id, needle)) == ""
  expect broken_rule(each(:clerk, :admin), db => db.put_needle_type(anns_tx(), id, needle))
    == lengths_rule
  expect broken_rule(each(:clerk, :admin), db => db.needle_types.remove("short")) == lengths_rule
}

test "only the compliance officer can give a machine a shorter needle" {
  rule = "only the compliance officer can give a machine a shorter needle"
  expect broken_rule(:officer, db => fit(edit db, "short")) == ""
  expect broken_rule(each(:clerk, :admin), db => fit(edit db, "short")) == rule
  expect broken_rule(:clerk, db => db.machines.remove("A-07")) == rule
}

fn widen_tolerance(edit db: State) { db.set_tolerance(anns_tx(), 2) }

test "only the compliance officer can change the tolerance" {
  expect broken_rule(:officer, widen_tolerance) == ""
  expect broken_rule(each(:clerk, :admin), widen_tolerance)
    == "only the compliance officer can change the tolerance"
}

// A change can't log such a machine, so that rule stops it first. A start has only the invariant.
test "a machine's needle type exists" {
  var rows = sample_state()
  expect keeps_fitted_needle_types(State {}, rows)
  rows.machines.put("A-07", machine_with("nothing"))
  expect not keeps_fitted_needle_types(State {}, rows)
  expect broken_rule(:officer, db => db.machines.put("A-07", machine_with("nothing"))) == is_logged
}

test "a machine is never removed, even by the officer" {
  expect broken_rule(:officer, db => db.machines.remove("A-07")) == "a machine is never removed"
}

test "no two needle types have the same name" {
  twin = NeedleType { name: each("DB×1", " db×1"), length: 40 }
  rule = "no two needle types have the same name"
  expect broken_rule(:officer, db => db.add_needle_type(anns_tx(), "new", twin)) == rule
  expect broken_rule(:officer, db => db.put_needle_type(anns_tx(), "short", twin)) == rule
  expect broken_rule(:officer, db => db.put_needle_type(anns_tx(), "long", twin)) == ""
}

// ## The log of changes

const is_logged = "a change to the equipment is logged, with what it was and what it is now"

// The officer makes the edit, and logs these entries.
fn rule_against_logging(entries: [Altered], make_edit: fn(edit State)) -> Text {
  broken_rule(:officer, db => {
    make_edit(edit db)
    for i, what in entries { db.changes.put(2 + i, change_by("ann", what)) }
  })
}

fn lower_length(edit db: State) { db.needle_types.put("long", needle_of(30)) }

test "a change to a needle type is logged as it is" {
  expect rule_against_logging([:needle_type(needle_of(38), needle_of(30))], lower_length) == ""
  expect rule_against_logging([], lower_length) == is_logged
  wrong: Altered = each(
    :needle_type(none, needle_of(30)),
    :needle_type(needle_of(29), needle_of(30)),
    :needle_type(needle_of(38), needle_of(39)),
    :person(Who { name: "cy", number: 3 }, :enabled),
  )
  expect rule_against_logging([wrong], lower_length) == is_logged
}

fn setup_on(line: Str) -> Setup { Setup { line, needle: needle_of(38), is_in_use: true } }

fn move_machine(edit db: State) {
  db.machines.put("A-07", Machine { ..machine_with("long"), line: "Line B" })
}

test "a change to a machine is logged as it is" {
  (was, now) = (setup_on("Line A"), setup_on("Line B"))
  expect rule_against_logging([:machine("A-07", was, now)], move_machine) == ""
  wrong: Altered =
    each(:machine("A-08", was, now), :machine("A-07", none, now), :machine("A-07", was, was))
  expect rule_against_logging([wrong], move_machine) == is_logged
}

test "a change to the tolerance is logged as it is" {
  expect rule_against_logging([:tolerance(0.5, 2)], db => { db.tolerance = 2 }) == ""
  wrong: Altered = each(:tolerance(1, 2), :tolerance(0.5, 1), :tolerance(2, 0.5))
  expect rule_against_logging([wrong], db => { db.tolerance = 2 }) == is_logged
}

test "one entry doesn't cover a second change" {
  expect rule_against_logging([:tolerance(0.5, 2)], db => {
    db.tolerance = 2
    lower_length(edit db)
  }) == is_logged
}

test "what's logged about the equipment is true" {
  made_up: Altered = each(
    :needle_type(needle_of(30), needle_of(38)),
    :machine("A-07", setup_on("Line B"), setup_on("Line A")),
    :tolerance(2, 0.5),
  )
  expect rule_against_logging([made_up], _ => {}) == "what's logged about the equipment is true"
}

test "a new machine is marked just if it has less than the longest needle, and isn't the officer's" {
  (role, id, is_marked) =
    (each(Role.clerk, Role.officer, Role.admin), each("long", "short"), each(true, false))
  broken = broken_rule(role, db => {
    db.put_machine(anns_tx(), "C-1", machine_with(id))
    _ = db.changes.update(2, change => { change.adds_short_machine = is_marked })
  })

  rule =
    "a new machine is marked just if it has less than the longest needle, and isn't the officer's"
  expect broken == if is_marked == (id == "short" and role is not :officer) { "" } else { rule }
  other = Change { ..change_by("ann"), adds_short_machine: true }
  expect broken_rule(role, db => db.changes.put(2, other)) == rule
}

test "a change to an inspector's last day is logged" {
  rule = "a change to an inspector's last day is logged"
  (first, second) =
    (time.Date { year: 2030, month: 1, day: 1 }, time.Date { year: 2030, month: 1, day: 2 })
  var before = sample_state()
  before.last_days.put("cy", first)
  expect broken_rule_from(before, :admin, db => db.last_days.remove("cy")) == rule

  who = Who { name: each("cy", "bo"), number: each(3, 2) }
  logged_day = each(first, second)
  broken = broken_rule_from(before, :admin, db => {
    db.last_days.put("cy", second)
    db.changes.put(2, change_by("ann", :person(who, :may_read_until(logged_day))))
  })

  expect broken
    == if who == Who { name: "cy", number: 3 } and logged_day == second { "" } else { rule }
}

test "only an admin can give a role, and it's logged" {
  (caller, logged) = (each(Role.admin, Role.officer), each(Role.officer, Role.clerk))
  var tx = saved_state.fake_tx("ann", Moment.epoch(), caller.rank), before = sample_state()
  member = members.add_account(edit tx, "eve", members.no_password(), database)
  before.add_name(member.id, "Eve")
  members.set_role(edit tx, member.id, Role.officer.rank, members.allowed_by_app(), database)
  var after = copy before
  after.log_access_change(tx, member.id, :given_role(logged))
  saved_state.run_rules(before, after, edit tx)
  expect (tx.broken_rule is none) == (caller is :admin and logged is :officer)
}

test "the log of changes is only added to, in the caller's name" {
  rule = "the log of changes is only added to, in the caller's name"
  expect broken_rule(:admin, db => db.changes.put(2, change_by("ann"))) == ""
  expect broken_rule(:admin, db => db.changes.put(2, change_by("bo"))) == rule
  expect broken_rule(:admin, db => db.changes.put(1, change_by("ann"))) == rule
  expect broken_rule(:admin, db => db.changes.remove(1)) == rule
}

// ## The log of breakages

fn rule_against_adding(role: Role, added: Breakage) -> Text {
  broken_rule(role, db => db.breakages.put(2, added))
}

// The first entry is Dara's, and has one piece of 30 mm.
fn rule_against_editing(role: Role, make_edit: fn(edit Breakage)) -> Text {
  rule_against_changing(breakage_of([30]), role, make_edit)
}

fn rule_against_changing(saved: Breakage, role: Role, make_edit: fn(edit Breakage)) -> Text {
  var before = sample_state()
  before.breakages.put(1, saved)
  broken_rule_from(before, role, db => { _ = db.breakages.update(1, make_edit) })
}

fn late_piece(user_id: Str, origin: Origin = :found_later("On the floor")) -> Piece {
  Piece { ..piece_of(8, user_id), origin }
}

fn searched_breakage() -> Breakage { with_search(breakage_of([30]), "bo") }

test "only a clerk or the compliance officer writes in the log of breakages" {
  expect rule_against_adding(each(:clerk, :officer), breakage_of([30], "ann")) == ""
  expect rule_against_adding(each(:inspector, :admin), breakage_of([30], "ann"))
    == "only a clerk or the compliance officer writes in the log of breakages"
}

test "a breakage is measured against its machine's needle and the factory's tolerance" {
  fair = breakage_of([30], "ann")
  unfair = each(
    Breakage { ..fair, needle: needle_of(33) },
    Breakage { ..fair, tolerance: 2 },
    Breakage { ..fair, machine: "Z-1" },
  )
  expect rule_against_adding(:officer, unfair)
    == "a breakage is measured against its machine's needle and the factory's tolerance"
}

test "a breakage is only added to, in the caller's name" {
  rule = "a breakage is only added to, in the caller's name"
  expect rule_against_editing(:clerk, saved => saved.pieces.push(late_piece("ann"))) == ""
  expect rule_against_editing(:officer, saved => saved.pieces.push(late_piece("bo"))) == rule
  expect rule_against_editing(:officer, saved => { saved.pieces[0].length = 38 }) == rule
  expect rule_against_editing(:officer, saved => saved.pieces.clear()) == rule
  expect rule_against_editing(:officer, saved => { saved.bundles[0].code = "B-2" }) == rule
  expect rule_against_editing(:officer, saved => { saved.needle.length = 30 }) == rule
  expect rule_against_adding(:officer, breakage_of([], "bo")) == rule
  expect broken_rule(:officer, db => db.breakages.remove(1)) == rule
}

test "only the compliance officer can sign off a search, in their own name" {
  expect rule_against_editing(:officer, saved => { saved.bundles[0].search = search_by("ann") })
    == ""
  expect rule_against_editing(:officer, saved => { saved.bundles[0].search = search_by("bo") })
    != ""
  expect rule_against_editing(:clerk, saved => { saved.bundles[0].search = search_by("ann") })
    == "only the compliance officer can sign off a search"
}

test "a search is never replaced or taken back" {
  unsearched = breakage_of([30])
  searched = with_search(unsearched, "bo")
  later = each(unsearched, with_search(unsearched, "ann"))
  expect not is_only_added_to(searched, later, stamp_of("ann"))
}

test "a piece is struck out in the caller's name" {
  (anns, bos) = (
    Strike { reason: "Wrong", stamp: stamp_of("ann") },
    Strike { reason: "Wrong", stamp: stamp_of("bo") },
  )
  expect rule_against_editing(:clerk, saved => { saved.pieces[0].strike = anns }) == ""
  expect rule_against_editing(:clerk, saved => { saved.pieces[0].strike = bos }) != ""
}

test "a piece that's struck out stays so" {
  counted = piece_of(8, "ann")
  struck = Piece { ..counted, strike: Strike { reason: "Wrong", stamp: stamp_of("bo") } }
  struck_again = Piece { ..counted, strike: Strike { reason: "Wrong", stamp: stamp_of("ann") } }
  expect not piece_is_kept(struck, each(counted, struck_again), stamp_of("ann"))
}

test "the pieces don't add up to more than a needle" {
  expect rule_against_adding(:clerk, breakage_of([30, 8.51], "ann"))
    == "the pieces don't add up to more than a needle"
}

test "a breakage has at most 30 pieces" {
  expect rule_against_adding(:clerk, breakage_of(List.filled(30, 1), "ann")) == ""
  expect rule_against_adding(:clerk, breakage_of(List.filled(31, 1), "ann"))
    == "a breakage has at most 30 pieces"
}

test "a breakage is recorded at a machine that's in use, on that machine's line" {
  fair = breakage_of([30], "ann")
  unfair = each(Breakage { ..fair, machine: "A-08" }, Breakage { ..fair, line: "Line B" })
  expect rule_against_adding(:clerk, unfair)
    == "a breakage is recorded at a machine that's in use, on that machine's line"
}

fn sign(edit saved: Breakage) { saved = with_search(saved, "ann") }
fn sign_nearby(edit saved: Breakage) { saved = with_search(saved, "ann", 1) }

test "a search is only signed on a breakage that holds its bundle" {
  expect rule_against_changing(breakage_of([37.49]), :officer, sign) == ""
  expect rule_against_changing(breakage_of([37.5]), :officer, sign)
    == "a search is only signed on a breakage that holds its bundle"
}

test "a bundle is named in the caller's name, and is never taken off, moved or put down to another" {
  rule = "a breakage is only added to, in the caller's name"
  expect rule_against_editing(:clerk, saved => saved.bundles.push(bundle_of("B-2", "ann"))) == ""
  expect rule_against_editing(:clerk, saved => saved.bundles.push(bundle_of("B-2", "bo"))) == rule
  expect rule_against_adding(:clerk, with_nearby(breakage_of([], "ann"), "B-2", "bo")) == rule

  two = with_nearby(breakage_of([30]), "B-2")
  expect rule_against_changing(two, :officer, saved => saved.bundles.truncate(1)) == rule
  expect rule_against_changing(two, :officer, saved => saved.bundles.reverse()) == rule
  expect rule_against_changing(two, :officer, saved => { saved.bundles[1].named = stamp_of("ann") })
    == rule
}

test "a nearby bundle's search is the officer's, of a held bundle, and counts every piece" {
  short = with_nearby(searched_breakage(), "B-2")
  expect rule_against_changing(short, :officer, sign_nearby) == ""
  expect rule_against_changing(short, :clerk, sign_nearby)
    == "only the compliance officer can sign off a search"
  expect rule_against_changing(with_nearby(breakage_of([38]), "B-2"), :officer, sign_nearby)
    == "a search is only signed on a breakage that holds its bundle"
  miscounted = search_by("ann", each(0, 2))
  expect rule_against_changing(short, :officer, saved => { saved.bundles[1].search = miscounted })
    == "a breakage is only added to, in the caller's name"
}

test "a breakage never again holds a bundle that was searched for it" {
  expect rule_against_changing(searched_breakage(), :officer, saved => {
    saved.bundles[0].search = none
  }) == "a breakage never again holds a bundle that was searched for it"
}

const origins: List<Origin> = [
  :handed_in, :found_later("On the floor"),
  :found_in_search("B-1"), :found_in_search("B-2"), :found_after_search("In a hem"),
]

fn strike_first(edit saved: Breakage) {
  saved.pieces[0].strike = Strike { reason: "Wrong", stamp: stamp_of("ann") }
}

test "a piece that a search was signed with is never struck out, even as it's signed" {
  rule = "a piece that a search was signed with is never struck out"
  (piece_count, index) = (each(0, 1), each(0, 1))
  var searched = Breakage {
    ..with_nearby(breakage_of([]), "B-2"),
    pieces: [late_piece("dara", each(origins))],
  }

  searched.bundles[index].search = search_by("bo", piece_count)
  if each(false, true) { searched.bundles[1 - index].search = search_by("bo", 0) }
  expect rule_against_changing(searched, each(:clerk, :officer), strike_first)
    == if piece_count == 0 { "" } else { rule }
  expect rule_against_editing(:officer, saved => {
    strike_first(edit saved)
    sign(edit saved)
  }) == rule
}

test "a piece says truly whether it was handed in, or found before, in or after the search" {
  rule = "a piece says truly whether it was handed in, or found before, in or after the search"
  origin = each(origins)
  piece = late_piece("ann", origin)

  at_the_desk = rule_against_adding(:clerk, Breakage { ..breakage_of([], "ann"), pieces: [piece] })
  expect at_the_desk == if origin is :handed_in { "" } else { rule }

  afterward = rule_against_editing(:clerk, saved => saved.pieces.push(piece))
  expect afterward == if origin is :found_later(_) { "" } else { rule }

  after_search =
    rule_against_changing(searched_breakage(), :clerk, saved => saved.pieces.push(piece))
  expect after_search == if origin is :found_after_search(_) { "" } else { rule }

  in_search = rule_against_editing(:officer, saved => {
    saved.pieces.push(piece)
    sign(edit saved)
  })

  expect in_search == if origin == :found_in_search("B-1") { "" } else { rule }
}

test "a breakage is saved under a tidy code" {
  rule = "a breakage is saved under a tidy code"
  untidy = bundle_of(each("b-1", "B1", "B-1 ", "B-១", ""), "ann")
  expect rule_against_adding(:clerk, Breakage { ..breakage_of([30], "ann"), bundles: [untidy] })
    == rule
  expect rule_against_editing(:clerk, saved => saved.bundles.push(untidy)) == rule
}

test "a machine is saved under a tidy code" {
  tx = anns_tx()
  expect broken_rule(:clerk, db => db.put_machine(tx, "A-09", machine_with("long"))) == ""
  expect broken_rule(:clerk, db => db.put_machine(tx, "a09", machine_with("long")))
    == "a machine is saved under a tidy code"
}

// A factory with no breakages, where Ann may work. Its machine A-07 has the needle type "long".
pub fn new_factory() -> State {
  var factory = sample_state()
  factory.breakages.remove(1)
  factory
}
