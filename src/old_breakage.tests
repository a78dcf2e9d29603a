fn piece_at(minute: Int, origin: OriginV2 = :found_later("On the floor")) -> PieceV2 {
  PieceV2 { length: 1, origin, added: Stamp { user_id: "dara", at: Moment.epoch() + 1m * minute } }
}

// The search is signed at minute 5.
fn come_after_search(pieces: [PieceV2]) -> List<Bool> {
  search = SearchV2 { method: :both, note: "", signed: piece_at(5).added }
  labeled_by_search(pieces, search).map(piece => piece.origin is :found_after_search(_))
}

test "an old piece came after a search that found none if it's later, and a tie is signed for" {
  expect come_after_search([piece_at(0, :handed_in), piece_at(4), piece_at(5), piece_at(6)])
    == [false, false, false, true]
  expect come_after_search([piece_at(6)]) == [true] and come_after_search([]).is_empty()
}

test "the order of old pieces counts for more than a clock that was put back" {
  expect come_after_search([piece_at(9), piece_at(5, :found_in_search), piece_at(2)])
    == [false, false, true]
  expect come_after_search([piece_at(9), piece_at(4), piece_at(6)]) == [false, false, true]
  struck = PieceV2 { ..piece_at(9), strike: Strike { reason: "Wrong", stamp: piece_at(9).added } }
  expect come_after_search([struck, piece_at(6)]) == [false, true]
}
