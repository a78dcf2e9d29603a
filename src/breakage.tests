pub fn stamp_of(user_id: Str) -> Stamp { Stamp { user_id, at: Moment.epoch() } }

pub fn piece_of(length: PieceLength, user_id: Str) -> Piece {
  Piece { length, origin: :handed_in, added: stamp_of(user_id) }
}

pub fn search_by(user_id: Str, piece_count: Int = 1) -> Search {
  Search { method: :both, note: "", signed: stamp_of(user_id), piece_count }
}

pub fn bundle_of(code: Str, user_id: Str) -> NamedBundle {
  NamedBundle { code, named: stamp_of(user_id) }
}

pub fn with_nearby(take breakage: Breakage, code: Str, user_id: Str = "dara") -> Breakage {
  breakage.bundles.push(bundle_of(code, user_id))
  breakage
}

pub fn with_search(take breakage: Breakage, user_id: Str, index: Int = 0) -> Breakage {
  breakage.bundles[index].search = search_by(user_id, breakage.pieces.size)
  breakage
}

// A 38 mm needle that broke at A-07.
pub fn breakage_of(pieces: [PieceLength], user_id: Str = "dara") -> Breakage {
  Breakage {
    bundles: [bundle_of("B-1", user_id)],
    machine: "A-07",
    line: "Line A",
    needle: NeedleType { name: "DB×1", length: 38 },
    tolerance: 0.5,
    note: "",
    recorded: stamp_of(user_id),
    pieces: pieces.map(length => piece_of(length, user_id)),
  }
}

test "a breakage holds its bundle until it adds up or is searched" {
  (short, whole) = (breakage_of([30, 7.49]), breakage_of([30, 7.5]))
  expect short.status() is :on_hold and whole.status() is :whole
  expect with_search(short, "sokha").status() is :not_found
  expect with_search(whole, "sokha").status() is :recovered
}

test "a short breakage is on hold until each of its bundles is searched" {
  first = with_search(with_nearby(breakage_of([30]), "B-2"), "sokha")
  expect first.status() is :on_hold and first.holds_bundle("B-2")
  expect not first.holds_bundle("B-1") and not first.holds_bundle("B-3")
  expect with_search(first, "sokha", 1).status() is :not_found
}

test "a whole needle holds no bundle, and one search is enough to call it searched" {
  whole = with_nearby(breakage_of([38]), "B-2")
  expect whole.status() is :whole and not whole.holds_bundle("B-2")
  expect with_search(whole, "sokha", 1).status() is :recovered
}

test "a piece that's struck out doesn't count" {
  var breakage = breakage_of([30, 8])
  breakage.pieces[1].strike = Strike { reason: "Typed twice", stamp: stamp_of("dara") }
  expect breakage.holds_bundle("B-1") and breakage.tally().missing() == 8
}

test "a needle is made whole later if it would be short without its late pieces" {
  late = Piece { ..piece_of(0.5, "dara"), origin: :found_later("On the floor") }
  for (second, status) in [(Mm.units(749), Status.made_whole), (Mm.units(750), Status.whole)] {
    var breakage = breakage_of([30, second])
    breakage.pieces.push(late)
    expect breakage.status() == status and not breakage.holds_bundle("B-1")
  }
}

test "a piece that's struck out and entered again was still added later" {
  var breakage = breakage_of([30, 8])
  breakage.pieces[1].strike = Strike { reason: "It was 7.8 mm", stamp: stamp_of("dara") }
  breakage.pieces.push(Piece { ..piece_of(7.8, "dara"), origin: :found_later("At the desk") })
  expect breakage.status() is :made_whole
}
