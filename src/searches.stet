// The compliance officer's search of a bundle that's on hold.
import calls { Seen }
import server/backend { Tx }
import ../share/findings { Method }
import ../share/lengths { PieceLength }
import ./breakage { Note, Piece, Search }
import ./bundles { Bundle }
import ./stamp { Stamp }
import ./state { State }

// A piece that the search turned up, and the number of the breakage that it's from.
pub data FoundPiece { number: Int, length: PieceLength }

// Signs off each breakage that holds the bundle. If the bundle has changed since the officer saw
// it, as when another needle has broken in it, nothing is signed.
export mutation sign_off(
  edit db: State,
  edit tx: Tx,
  seen: Seen<Bundle>,
  method: Method,
  note: Note,
  found: List<FoundPiece>,
) {
  viewer = state.permit(tx, :sign_off_search)
  bundle = Bundle(db, viewer, seen.value.code)
  seen.check_unchanged(bundle)

  holding = bundle.entries.filter(entry => entry.status is :on_hold).map(entry => entry.number)
  if holding.is_empty() {
    fail calls.invalid("This bundle isn't on hold, so there's nothing to sign off.")
  }

  if found.any(piece => not holding.has(piece.number)) {
    fail calls.invalid("A piece has to be from one of the breakages that hold this bundle.")
  }

  for number in holding {
    var saved = db.breakage(viewer, number)

    // The proof that no search is replaced rests on this test.
    if saved.search is not none {
      panic("a breakage that holds its bundle hasn't been searched")
    }

    saved.pieces.append(pieces_for(number, found, Stamp(tx)))
    saved.search = Search { method, note, signed: Stamp(tx) }
    db.put_breakage(number, saved)
  }
}

fn pieces_for(number: Int, found: [FoundPiece], added: Stamp) -> List<Piece> {
  found
    .filter(piece => piece.number == number)
    .map(piece => Piece { length: piece.length, origin: :found_in_search, added })
}
