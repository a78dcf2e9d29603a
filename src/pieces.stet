// Changes to a breakage's pieces, after it has been recorded.
import calls { Seen }
import server/backend { Tx }
import ../share/entry { Entry }
import ../share/findings { Origin, Reason }
import ../share/lengths { PieceLength }
import ./breakage { Piece, Strike }
import ./breakage_saves { as_seen, changes_only }
import ./showing { is_true_entry }
import ./stamp { Stamp }
import ./state { State }

export mutation add(
  edit db: State,
  edit tx: Tx,
  seen: Seen<Entry>,
  length: PieceLength,
  place: Reason,
) {
  claim if succeeds {
    is_true_entry(seen.value, old db) and changes_only(old db, db, seen.value.number)
  }

  claim if succeeds {
    (old db).saved_breakage(seen.value.number) is some(earlier)
      and db.saved_breakage(seen.value.number) is some(later)
      and later.shortfall() == earlier.shortfall() - length
  }

  claim if succeeds { respects_searches(old db, db, seen.value.number) }

  viewer = state.permit(tx, :work_at_desk)
  var saved = as_seen(db, viewer, seen)
  origin: Origin = if saved.is_searched() {
    :found_after_search(place)
  } else {
    :found_later(place)
  }

  saved.pieces.push(Piece { length, origin, added: Stamp(tx) })
  db.put_breakage(seen.value.number, saved)
}

export mutation strike_out(
  edit db: State,
  edit tx: Tx,
  seen: Seen<Entry>,
  index: Int,
  reason: Reason,
) {
  claim if succeeds {
    is_true_entry(seen.value, old db) and changes_only(old db, db, seen.value.number)
  }

  claim if succeeds {
    (old db).saved_breakage(seen.value.number) is some(earlier)
      and db.saved_breakage(seen.value.number) is some(later)
      and later.pieces.size == earlier.pieces.size
      and every i in 0..earlier.pieces.size {
        if i == index {
          later.pieces[i].strike?.reason == reason
        } else {
          later.pieces[i] == earlier.pieces[i]
        }
      }
  }

  claim if succeeds { respects_searches(old db, db, seen.value.number) }

  viewer = state.permit(tx, :work_at_desk)
  var saved = as_seen(db, viewer, seen)
  if not (0 <= index < saved.pieces.size) { fail calls.not_found("There's no such piece.") }
  if index < saved.signed_piece_count() {
    fail calls.invalid(
      "This breakage's search has been signed off with that piece, so it can't be struck out."
    )
  }

  if saved.pieces[index].strike is not none {
    fail calls.invalid("That piece is already struck out.")
  }

  saved.pieces[index].strike = Strike { reason, stamp: Stamp(tx) }
  db.put_breakage(seen.value.number, saved)
}

// The searches are as they were, and so are the pieces that the officer signed for. The only holds
// that may change are those of this breakage's unsearched bundles.
spec fn respects_searches(before: State, after: State, number: Int) -> Bool {
  earlier = before.saved_breakage(number) else return false
  later = after.saved_breakage(number) else return false
  later.bundles == earlier.bundles
    and every bundle in earlier.bundles {
      every i in 0..min(bundle.search?.piece_count else 0, earlier.pieces.size) {
        later.pieces.get(i) == earlier.pieces[i]
      }
    }
    and every code: Text {
      after.holds(code) == before.holds(code)
        or (earlier.names_bundle(code) and not earlier.has_search_of(code))
    }
}
