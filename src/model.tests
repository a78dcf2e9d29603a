// Compares the mutations with a plain model of NOTES.md. The store makes one change at a time, so
// people who act at once come down to some order of calls, each made from a screen that may be out
// of date. These tests need no server, and so can try thousands of such orders.
import calls { Edit, Seen }
import random
import server/saved_state
import ../share/findings { Status }
import ../share/lengths { Mm }
import ../share/roles { Role }
import ./bundles { Bundle }
import ./desk { Slip }
import ./nearby
import ./needles { NeedleDetails }
import ./pieces
import ./searches { FoundPiece }
import ./state { State, new_factory }
import ./tolerance

// ## The model

// Lengths are in hundredths of a millimeter. A piece that's struck out is negative.
pub data Row {
  number: Int,
  needle: Int,
  tolerance: Int,
  pieces: List<Int>,
  handed_in: Int,               // How many of them came with the breakage.
  signed_for: Int = 0,          // How many there were when its latest search was signed.
  bundles: List<(Text, Bool)>,  // Each one's code, and whether it has been searched.
}

fn Row.missing(self) -> Int { @needle - @pieces.filter(piece => piece > 0).sum() }
fn Row.is_short(self) -> Bool { @missing() > @tolerance }
fn Row.names_bundle(self, code: Str) -> Bool { @bundles.any(it => it.0 == code) }
fn Row.holds(self, code: Str) -> Bool { @is_short() and @bundles.has((code, false)) }

fn Row.is_possible(self) -> Bool {
  -@missing() <= @tolerance and @pieces.size <= 30 and @bundles.size <= 21
}

fn Row.name(edit self, code: Str) {
  if not @names_bundle(code) { @bundles.push((code, false)) }
}

fn Row.status(self) -> Status {
  if @bundles.any(it => @holds(it.0)) { return :on_hold }
  if @bundles.any(it => it.1) {
    return if @is_short() { :not_found } else { :recovered }
  }

  at_desk = Row { ..self, pieces: @pieces[..@handed_in] }
  if at_desk.is_short() { :made_whole } else { :whole }
}

// Each act is on one bundle's screen. An act that edits picks the oldest or newest entry on the
// screen.
pub type Act =
  | record(pieces: List<Int>, nearby: List<Text>)
  | name(Which, bundle: Text)
  | add(Which, length: Int)
  | strike(Which, piece: Which)
  | sign(found: Int?)
  | sign_all(Which)
  | set_length(Int)
  | set_tolerance(Int)

pub type Which = oldest | newest

pub data Model { log: List<Row> = [], needle: Int = 3800, tolerance: Int = 50 }

pub fn Model.rows(self, code: Str) -> List<Row> { @log.filter(row => row.names_bundle(code)) }
pub fn Model.holds(self, code: Str) -> Bool { @log.any(row => row.holds(code)) }

// Returns the model after the act, or none if it's refused. `shown` is what the caller's screen
// has.
pub fn Model.after(self, role: Role, code: Str, shown: [Row], act: Act) -> Model? {
  var next = copy self, rows = @rows(code)
  works_at_desk = role is :clerk | :officer
  match act {
    :record(lengths, others) => {
      if not works_at_desk { return none }
      var added = Row {
        number: @log.size + 1,
        needle: @needle,
        tolerance: @tolerance,
        pieces: lengths,
        handed_in: lengths.size,
        bundles: [(code, false)],
      }

      for other in others { added.name(other) }
      next.log.push(added)
      rows.push(added)
    }
    :name(which, other) => {
      at = rows.find(shown[position(which, shown.size)]) else return none
      if not works_at_desk { return none }
      rows[at].name(other)
    }
    :add(which, length) => {
      at = rows.find(shown[position(which, shown.size)]) else return none
      if not works_at_desk { return none }
      rows[at].pieces.push(length)
    }
    :strike(which, piece) => {
      at = rows.find(shown[position(which, shown.size)]) else return none
      if not works_at_desk or rows[at].pieces.is_empty() { return none }
      index = position(piece, rows[at].pieces.size)
      if rows[at].pieces[index] < 0 or index < rows[at].signed_for { return none }
      rows[at].pieces[index] *= -1
    }
    :sign(found) => {
      if role is not :officer or rows != shown or not @holds(code) { return none }
      if found is some(length) and not rows[0].holds(code) { return none }
      for i in 0..rows.size {
        if not rows[i].holds(code) { continue }
        if i == 0 and found is some(length) { rows[i].pieces.push(length) }
        rows[i].signed_for = rows[i].pieces.size
        rows[i].bundles = rows[i].bundles.map(it => (it.0, it.1 or it.0 == code))
      }
    }
    :sign_all(which) => {
      at = rows.find(shown[position(which, shown.size)]) else return none
      if role is not :officer or rows[at].status() is not :on_hold { return none }
      rows[at].signed_for = rows[at].pieces.size
      rows[at].bundles = rows[at].bundles.map(it => (it.0, true))
    }
    :set_length(length) => {
      if role is :inspector or (length < @needle and role is not :officer) { return none }
      next.needle = length
    }
    :set_tolerance(amount) => {
      if role is not :officer { return none }
      next.tolerance = amount
    }
  }

  if not rows.all(row => row.is_possible()) { return none }
  for row in rows { next.log[row.number - 1] = row }
  next
}

pub fn position(which: Which, count: Int) -> Int {
  if which is :oldest { 0 } else { count - 1 }
}

// A screen with no entries has no buttons for these.
pub fn needs_an_entry(act: Act) -> Bool {
  act is :name(_, _) | :add(_, _) | :strike(_, _) | :sign(some(_)) | :sign_all(_)
}

pub fn rows_of(bundle: Bundle) -> List<Row> {
  bundle.entries.map(entry => Row {
    number: entry.number,
    needle: entry.tally.needle.units,
    tolerance: entry.tally.tolerance.units,
    pieces: entry.pieces.map(
      piece => piece.length.units * if piece.strike is none { 1 } else { -1 }
    ),
    handed_in: entry.pieces.count(piece => piece.origin is :handed_in),
    signed_for: entry.signed_piece_count,
    bundles: entry.bundles.map(it => (it.code, it.search is not none)),
  })
}

// ## The real code beside it

const codes: List<Text> = ["B-1", "B-2", "B-3"]

type Both { db: State = new_factory(), model: Model = Model {} }

fn Both.screen(self, code: Str) -> Bundle {
  tx = saved_state.fake_tx("ann", Moment.epoch(), Role.clerk.rank)
  Bundle(@db, state.permit(tx, :work_at_desk), code)
}

// Makes one change as the store does, and expects it to end as the model's does.
fn Both.try_act(edit self, role: Role, shown: Bundle, act: Act) {
  if shown.entries.is_empty() and needs_an_entry(act) { return }
  var draft = copy @db, tx = saved_state.fake_tx("ann", Moment.epoch(), role.rank)
  is_saved = {
    call(edit draft, edit tx, @model, shown, act)
    true
  } catch _ {
    false
  }

  expected = @model.after(role, shown.code, rows_of(shown), act)
  expect is_saved == (expected is not none)
  @model = expected else return

  saved_state.run_rules(@db, draft, edit tx)
  expect tx.broken_rule is none
  @db = draft
  for code in codes {
    bundle = @screen(code)
    expect rows_of(bundle) == @model.rows(code) and bundle.is_on_hold == @model.holds(code)
    expect bundle.entries.map(entry => entry.status) == @model.rows(code).map(row => row.status())
    expect bundle.entries.map(entry => entry.holds(code))
      == @model.rows(code).map(row => row.holds(code))
  }
}

fn call(edit db: State, edit tx: saved_state.Tx, model: Model, shown: Bundle, act: Act) {
  match act {
    :record(lengths, others) => {
      slip = Slip {
        machine: "a07",
        bundle: untidy(shown.code),
        pieces: lengths.map(it => "{Mm.units(it)}") + [""],
        nearby: others.map(it => untidy(it)) + [""],
        note: "",
      }

      _ = desk.record(edit db, edit tx, slip)
    }
    :name(which, other) => {
      seen = Seen.of(shown.entries[position(which, shown.entries.size)])
      nearby.add(edit db, edit tx, seen, untidy(other))
    }
    :add(which, length) => {
      seen = Seen.of(shown.entries[position(which, shown.entries.size)])
      pieces.add(edit db, edit tx, seen, Mm.units(length), "On the floor")
    }
    :strike(which, piece) => {
      seen = Seen.of(shown.entries[position(which, shown.entries.size)])
      pieces.strike_out(edit db, edit tx, seen, position(piece, seen.value.pieces.size), "Wrong")
    }
    :sign(found) =>
      searches.sign_off(edit db, edit tx, Seen.of(shown), :both, "", found_pieces(shown, found))
    :sign_all(which) => {
      seen = Seen.of(shown.entries[position(which, shown.entries.size)])
      outcome = searches.sign_off_together(edit db, edit tx, seen, :both, "")
      row = model.log[seen.value.number - 1]
      listed = row.bundles.map(it => it.0).filter(code => row.holds(code))
      others = Model { log: model.log.filter(other => other != row) }
      expect outcome.released == listed.filter(code => not others.holds(code))
      expect outcome.still_held == listed.filter(code => others.holds(code))
    }
    :set_length(length) => {
      was = NeedleDetails { name: "DB×1", length: Mm.units(model.needle) }
      _ = needles.update(edit db, edit tx, "long", Edit.of(was, NeedleDetails {
        ..was,
        length: Mm.units(length),
      }))
    }
    :set_tolerance(amount) => {
      _ = tolerance.update(edit db, edit tx, Edit.of(Mm.units(model.tolerance), Mm.units(amount)))
    }
  }
}

fn untidy(code: Str) -> Text { code.lower_ascii().replace("-", "") }

// What a search finds is put down to the oldest entry.
pub fn found_pieces(shown: Bundle, found: Int?) -> List<FoundPiece> {
  length = found else return []
  [FoundPiece { number: shown.entries[0].number, length: Mm.units(length) }]
}

test "every order of six calls that are made from the same screen ends as the model's does" {
  set_time_limit(2m)
  var start = Both {}
  start.try_act(:clerk, start.screen("B-1"), :record([3000], []))
  start.try_act(:clerk, start.screen("B-1"), :record([3000, 750], []))
  calls_to_make: List<(Role, Act)> = [
    (:officer, :sign(none)),
    (:officer, :sign(800)),
    (:clerk, :record([2000], [])),
    (:clerk, :add(:oldest, 400)),
    (:officer, :add(:oldest, 400)),
    (:clerk, :strike(:newest, :oldest)),
  ]
  shown = start.screen("B-1")
  expect try_each_order(start, calls_to_make.map(((role, act)) => (role, copy shown, act))) == 720
}

test "every order of six calls from the screens of one breakage's bundles ends as the model's does" {
  set_time_limit(2m)
  var start = Both {}
  start.try_act(:clerk, start.screen("B-2"), :record([3000], ["B-1"]))
  (nearby_screen, sewn_screen) = (start.screen("B-1"), start.screen("B-2"))
  calls_to_make: List<(Role, Bundle, Act)> = [
    (:officer, nearby_screen, :sign(400)),
    (:officer, sewn_screen, :sign(800)),
    (:clerk, start.screen("B-3"), :record([2000], ["B-1"])),
    (:clerk, sewn_screen, :add(:oldest, 400)),
    (:clerk, nearby_screen, :name(:oldest, "B-3")),
    (:clerk, sewn_screen, :strike(:oldest, :oldest)),
  ]
  expect try_each_order(start, calls_to_make) == 720
}

test "every order of six calls that include signing off together ends as the model's does" {
  set_time_limit(2m)
  var start = Both {}
  start.try_act(:clerk, start.screen("B-2"), :record([3000], ["B-1"]))
  (nearby_screen, sewn_screen) = (start.screen("B-1"), start.screen("B-2"))
  calls_to_make: List<(Role, Bundle, Act)> = [
    (:officer, nearby_screen, :sign_all(:oldest)),
    (:officer, sewn_screen, :sign_all(:oldest)),
    (:officer, sewn_screen, :sign(400)),
    (:clerk, start.screen("B-3"), :record([2000], ["B-1"])),
    (:clerk, sewn_screen, :add(:oldest, 800)),
    (:clerk, nearby_screen, :name(:oldest, "B-3")),
  ]
  expect try_each_order(start, calls_to_make) == 720
}

// Returns how many orders there were.
fn try_each_order(so_far: Both, left: [(Role, Bundle, Act)]) -> Int {
  // Whoever gets in first, the needle that breaks meanwhile holds B-1.
  if left.is_empty() {
    expect so_far.screen("B-1").is_on_hold
    return 1
  }

  var orders = 0
  for i, (role, shown, act) in left {
    var next = copy so_far
    next.try_act(role, shown, act)
    orders += try_each_order(next, left[..i] + left[i + 1..])
  }

  orders
}

// These sit on each side of the limits, for a 38 mm needle and a tolerance of 0.5 mm.
const acts: List<Act> = [
  :record([], []), :record([3000], []), :record([3000, 749], []), :record([3000, 750], []),
  :record([3000, 851], []),
  :record([3000], ["B-1", "B-2", "B-1"]), :record([3000, 750], ["B-3", "B-2"]),
  :record([3000, 749], ["B-2", "B-3"]), :name(:oldest, "B-1"), :name(:newest, "B-2"),
  :name(:oldest, "B-3"),
  :add(:oldest, 1), :add(:newest, 1), :add(:oldest, 750), :add(:newest, 850),
  :strike(:oldest, :oldest), :strike(:newest, :oldest), :strike(:oldest, :newest),
  :strike(:newest, :newest),
  :sign(none), :sign(none), :sign(1), :sign(850), :sign_all(:oldest), :sign_all(:newest),
  :set_length(3799), :set_length(3801), :set_tolerance(0), :set_tolerance(200),
]

test "a day of calls from screens that may be out of date ends as the model's does" (seed: u32) {
  var rng = random.new(seed), both = Both {}
  var screens = codes.map(code => both.screen(code))
  roles: List<Role> = [:officer, :officer, :officer, :clerk, :clerk, :admin, :inspector]
  for _ in 0..60 {
    edit shown = screens[rng.below(codes.size)]
    if rng.below(3) > 0 { shown = both.screen(shown.code) }
    both.try_act(roles[rng.below(roles.size)], shown, acts[rng.below(acts.size)])
  }
}
