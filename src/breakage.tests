pub fn stamp_of(user_id: Str) -> Stamp { Stamp { user_id, at: Moment.epoch() } }

pub fn piece_of(length: PieceLength, user_id: Str) -> Piece {
  Piece { length, origin: :handed_in, added: stamp_of(user_id) }
}

pub fn search_by(user_id: Str) -> Search {
  Search { method: :both, note: "", signed: stamp_of(user_id) }
}

// A 38 mm needle that broke at A-07.
pub fn breakage_of(pieces: [PieceLength], user_id: Str = "dara") -> Breakage {
  Breakage {
    bundle: "B-1",
    machine: "A-07",
    line: "Line A",
    needle: NeedleType { name: "DB×1", length: 38 },
    tolerance: 0.5,
    note: "",
    recorded: stamp_of(user_id),
    pieces: pieces.map(length => piece_of(length, user_id)),
  }
}

test "a breakage holds its bundle until it adds up or is searched" {
  (short, whole) = (breakage_of([30, 7.49]), breakage_of([30, 7.5]))
  expect short.status() is :on_hold and whole.status() is :whole
  expect Breakage { ..short, search: search_by("sokha") }.status() is :not_found
  expect Breakage { ..whole, search: search_by("sokha") }.status() is :recovered
}

test "a piece that's struck out doesn't count" {
  var breakage = breakage_of([30, 8])
  breakage.pieces[1].strike = Strike { reason: "Typed twice", stamp: stamp_of("dara") }
  expect breakage.holds_bundle() and breakage.tally().missing() == 8
}

test "a needle is made whole later if it would be short without its late pieces" {
  late = Piece { ..piece_of(0.5, "dara"), origin: :found_later("On the floor") }
  for (second, status) in [(Mm.units(749), Status.made_whole), (Mm.units(750), Status.whole)] {
    var breakage = breakage_of([30, second])
    breakage.pieces.push(late)
    expect breakage.status() == status and not breakage.holds_bundle()
  }
}

test "a piece that's struck out and entered again was still added later" {
  var breakage = breakage_of([30, 8])
  breakage.pieces[1].strike = Strike { reason: "It was 7.8 mm", stamp: stamp_of("dara") }
  breakage.pieces.push(Piece { ..piece_of(7.8, "dara"), origin: :found_later("At the desk") })
  expect breakage.status() is :made_whole
}

// ## What earlier releases saved

fn piece_at(minute: Int, origin: Origin = :found_later("On the floor")) -> Piece {
  Piece { length: 1, origin, added: Stamp { user_id: "dara", at: Moment.epoch() + 1m * minute } }
}

// The search is signed at minute 5.
fn come_after_search(pieces: [Piece]) -> List<Bool> {
  search = Search { ..search_by("sokha"), signed: piece_at(5).added }
  labeled_by_search(pieces, search).map(piece => piece.origin is :found_after_search(_))
}

test "an old piece came after a search that found none if it's later, and a tie is signed for" {
  expect come_after_search([piece_at(0, :handed_in), piece_at(4), piece_at(5), piece_at(6)])
    == [false, false, false, true]
  expect come_after_search([piece_at(6)]) == [true] and come_after_search([]).is_empty()
}

test "the order of old pieces counts for more than a clock that was put back" {
  expect come_after_search([piece_at(9), piece_at(5, :found_in_search), piece_at(2)])
    == [false, false, true]
  expect come_after_search([piece_at(9), piece_at(4), piece_at(6)]) == [false, false, true]
  struck = Piece { ..piece_at(9), strike: Strike { reason: "Wrong", stamp: piece_at(9).added } }
  expect come_after_search([struck, piece_at(6)]) == [false, true]
}
