// The compliance officer's search of a bundle that's on hold.
import calls { Seen }
import server/backend { Tx }
import ../share/findings { Method }
import ../share/lengths { PieceLength }
import ./breakage { Breakage, Note, Piece, Search }
import ./bundles { Bundle }
import ./stamp { Stamp }
import ./state { State }

// A piece that the search turned up, and the number of the breakage that it's from.
pub data FoundPiece { number: Int, length: PieceLength }

// Signs off each breakage that holds the bundle. If the bundle has changed since the officer saw
// it, as when another needle has broken in it, nothing is signed.
export mutation sign_off(
  edit db: State,
  edit tx: Tx,
  seen: Seen<Bundle>,
  method: Method,
  note: Note,
  found: List<FoundPiece>,
) {
  // A search covers only the breakages that the officer was shown as holding, just as they were
  // shown, and changes nothing else.
  claim if succeeds {
    search = Search { method, note, signed: Stamp(tx) }
    every number: Int {
      db.saved_breakage(number) == (old db).saved_breakage(number)
        or (seen.value.entries.any(
          entry => entry.number == number and entry.status is :on_hold and entry.is_true_of(old db)
        ) and is_signed_off(old db, db, number, search, found))
    }
  }

  // It releases this bundle, and no other.
  claim if succeeds { not db.holds(seen.value.code) }
  claim if succeeds {
    every other: Text {
      other == seen.value.code or db.holds(other) == (old db).holds(other)
    }
  }

  viewer = state.permit(tx, :sign_off_search)
  bundle = Bundle(db, viewer, seen.value.code)
  seen.check_unchanged(bundle)

  holding = bundle.entries.filter(entry => entry.status is :on_hold).map(entry => entry.number)
  if holding.is_empty() {
    fail calls.invalid("This bundle isn't on hold, so there's nothing to sign off.")
  }

  if found.any(piece => not holding.has(piece.number)) {
    fail calls.invalid("A piece has to be from one of the breakages that hold this bundle.")
  }

  search = Search { method, note, signed: Stamp(tx) }
  for done, number in holding {
    invariant every other: Int {
      if holding[..done].has(other) {
        is_signed_off(old db, db, other, search, found)
      } else {
        db.saved_breakage(other) == (old db).saved_breakage(other)
      }
    }

    var saved = db.breakage(viewer, number)

    // The proofs that no search is replaced, or signed for nothing, rest on this test.
    if not saved.holds_bundle() { panic("each of these breakages holds its bundle") }

    saved.pieces.append(pieces_for(number, found, Stamp(tx)))
    saved.search = search
    db.put_searched_breakage(number, saved)
  }
}

fn pieces_for(number: Int, found: [FoundPiece], added: Stamp) -> List<Piece> {
  found
    .filter(piece => piece.number == number)
    .map(piece => Piece { length: piece.length, origin: :found_in_search, added })
}

// Whether the breakage held its bundle, and has gained just this search and the pieces that it
// found.
spec fn is_signed_off(
  before: State,
  after: State,
  number: Int,
  search: Search,
  found: [FoundPiece],
) -> Bool {
  (some(earlier), some(later)) =
    (before.saved_breakage(number), after.saved_breakage(number)) else return false
  own = found.filter(piece => piece.number == number)
  earlier.is_short_and_unsearched()
    and later == Breakage { ..earlier, pieces: later.pieces, search }
    and later.pieces.size == earlier.pieces.size + own.size
    and every i in 0..earlier.pieces.size { later.pieces[i] == earlier.pieces[i] }
    and every i in earlier.pieces.size..later.pieces.size {
      later.pieces[i] == Piece {
        length: own[i - earlier.pieces.size].length,
        origin: :found_in_search,
        added: search.signed,
      }
    }
}
