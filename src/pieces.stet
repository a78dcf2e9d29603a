// Changes to a breakage's pieces, after it has been recorded. Each takes the entry as its caller
// saw it, so that two people who enter the same piece can't count it twice.
import calls { Seen }
import server/backend { Tx }
import ../share/lengths { PieceLength }
import ./breakage { Breakage, Piece, Reason, Strike }
import ./entry { Entry }
import ./stamp { Stamp }
import ./state { State, Viewer }

export mutation add(
  edit db: State,
  edit tx: Tx,
  seen: Seen<Entry>,
  length: PieceLength,
  place: Reason,
) {
  claim if succeeds {
    seen.value.is_true_of(old db) and changes_only(old db, db, seen.value.number)
  }

  claim if succeeds {
    (old db).saved_breakage(seen.value.number) is some(earlier)
      and db.saved_breakage(seen.value.number) is some(later)
      and later.shortfall() == earlier.shortfall() - length
  }

  viewer = state.permit(tx, :work_at_desk)
  var saved = as_seen(db, viewer, seen)
  saved.pieces.push(Piece { length, origin: :found_later(place), added: Stamp(tx) })
  db.put_breakage(seen.value.number, saved)
}

export mutation strike_out(
  edit db: State,
  edit tx: Tx,
  seen: Seen<Entry>,
  index: Int,
  reason: Reason,
) {
  claim if succeeds {
    seen.value.is_true_of(old db) and changes_only(old db, db, seen.value.number)
  }

  claim if succeeds {
    (old db).saved_breakage(seen.value.number) is some(earlier)
      and db.saved_breakage(seen.value.number) is some(later)
      and later.pieces.size == earlier.pieces.size
      and every i in 0..earlier.pieces.size {
        if i == index {
          later.pieces[i].strike?.reason == reason
        } else {
          later.pieces[i] == earlier.pieces[i]
        }
      }
  }

  viewer = state.permit(tx, :work_at_desk)
  var saved = as_seen(db, viewer, seen)
  if saved.search is not none {
    fail calls.invalid(
      "This breakage's search has been signed off, so its pieces can't be struck out."
    )
  }

  if not (0 <= index < saved.pieces.size) { fail calls.not_found("There's no such piece.") }
  if saved.pieces[index].strike is not none {
    fail calls.invalid("That piece is already struck out.")
  }

  saved.pieces[index].strike = Strike { reason, stamp: Stamp(tx) }
  db.put_breakage(seen.value.number, saved)
}

fn as_seen(db: State, viewer: Viewer, seen: Seen<Entry>) -> Breakage {
  number = seen.value.number
  saved = db.breakage(viewer, number)
  seen.check_unchanged(Entry(db, viewer, number, saved))
  saved
}

spec fn changes_only(before: State, after: State, number: Int) -> Bool {
  every other: Int {
    other == number or after.saved_breakage(other) == before.saved_breakage(other)
  }
}
