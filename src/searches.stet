// The compliance officer's search of a bundle that's on hold.
import calls { Seen }
import server/backend { Tx }
import ../share/findings { Method }
import ../share/lengths { PieceLength }
import ./breakage { Breakage, Note, Piece, Search }
import ./bundles { Bundle }
import ./stamp { Stamp }
import ./state { State }

// A piece that the search turned up, and the number of the breakage that it's from.
pub data FoundPiece { number: Int, length: PieceLength }

// Signs off each breakage that holds the bundle. If the bundle has changed since the officer saw
// it, as when another needle has broken in it, nothing is signed.
export mutation sign_off(
  edit db: State,
  edit tx: Tx,
  seen: Seen<Bundle>,
  method: Method,
  note: Note,
  found: List<FoundPiece>,
) {
  viewer = state.permit(tx, :sign_off_search)
  bundle = Bundle(db, viewer, seen.value.code)
  seen.check_unchanged(bundle)

  holding = bundle.entries.filter(entry => entry.status is :on_hold).map(entry => entry.number)
  if holding.is_empty() {
    fail calls.invalid("This bundle isn't on hold, so there's nothing to sign off.")
  }

  if found.any(piece => not holding.has(piece.number)) {
    fail calls.invalid("A piece has to be from one of the breakages that hold this bundle.")
  }

  for number in holding {
    invariant every other: Int {
      db.saved_breakage(other) == (old db).saved_breakage(other)
        or is_signed_off((old db).saved_breakage(other), db.saved_breakage(other), Stamp(tx))
    }

    var saved = db.breakage(viewer, number)

    // The proofs that no search is replaced, or signed for nothing, rest on this test.
    if not saved.holds_bundle() { panic("each of these breakages holds its bundle") }

    saved.pieces.append(pieces_for(number, found, Stamp(tx)))
    saved.search = Search { method, note, signed: Stamp(tx) }
    db.put_breakage(number, saved)
  }
}

fn pieces_for(number: Int, found: [FoundPiece], added: Stamp) -> List<Piece> {
  found
    .filter(piece => piece.number == number)
    .map(piece => Piece { length: piece.length, origin: :found_in_search, added })
}

// Whether `now` is the hold `was`, with a search and the pieces that it found.
spec fn is_signed_off(was: Breakage?, now: Breakage?, stamp: Stamp) -> Bool {
  (some(earlier), some(later)) = (was, now) else return false
  earlier.is_short_and_unsearched()
    and later == Breakage { ..earlier, pieces: later.pieces, search: later.search }
    and later.search?.signed == stamp
    and later.pieces.size >= earlier.pieces.size
    and every i in 0..earlier.pieces.size { later.pieces[i] == earlier.pieces[i] }
    and every i in earlier.pieces.size..later.pieces.size {
      later.pieces[i].origin is :found_in_search
        and later.pieces[i].added == stamp
        and later.pieces[i].strike is none
    }
}
