// Changes to a breakage's pieces, after it has been recorded. Each takes the entry as its caller
// saw it, so that two people who enter the same piece can't count it twice.
import calls { Seen }
import server/backend { Tx }
import ../share/lengths { PieceLength }
import ./breakage { Breakage, Piece, Reason, Strike }
import ./entry { Entry }
import ./stamp { Stamp }
import ./state { State, Viewer }

export mutation add(
  edit db: State,
  edit tx: Tx,
  seen: Seen<Entry>,
  length: PieceLength,
  place: Reason,
) {
  viewer = state.permit(tx, :work_at_desk)
  var saved = as_seen(db, viewer, seen)
  saved.pieces.push(Piece { length, origin: :found_later(place), added: Stamp(tx) })
  db.put_breakage(seen.value.number, saved)
}

export mutation strike_out(
  edit db: State,
  edit tx: Tx,
  seen: Seen<Entry>,
  index: Int,
  reason: Reason,
) {
  viewer = state.permit(tx, :work_at_desk)
  var saved = as_seen(db, viewer, seen)
  if saved.search is not none {
    fail calls.invalid(
      "This breakage's search has been signed off, so its pieces can't be struck out."
    )
  }

  if not (0 <= index < saved.pieces.size) { fail calls.not_found("There's no such piece.") }
  if saved.pieces[index].strike is not none {
    fail calls.invalid("That piece is already struck out.")
  }

  saved.pieces[index].strike = Strike { reason, stamp: Stamp(tx) }
  db.put_breakage(seen.value.number, saved)
}

fn as_seen(db: State, viewer: Viewer, seen: Seen<Entry>) -> Breakage {
  number = seen.value.number
  saved = db.breakage(viewer, number)
  seen.check_unchanged(Entry(db, viewer, number, saved))
  saved
}
