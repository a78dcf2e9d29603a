// The compliance officer's search of a bundle that's on hold, or of all that one breakage holds.
import calls { Seen }
import server/backend { Tx }
import ../share/entry { Entry }
import ../share/findings { Method }
import ../share/lengths { PieceLength }
import ../share/roles { Role }
import ./breakage { Breakage, NamedBundle, Note, Piece, Search }
import ./breakage_saves { as_seen, changes_only }
import ./bundles { Bundle }
import ./showing { is_true_entry }
import ./stamp { Stamp }
import ./state { State }

// A piece that the search turned up, and the number of the breakage that it's from.
pub data FoundPiece { number: Int, length: PieceLength }

// Signs off this one bundle, for each breakage that holds it. If any of its breakages has changed
// since the officer saw it, or another has named it, nothing is signed.
export mutation sign_off(
  edit db: State,
  edit tx: Tx,
  seen: Seen<Bundle>,
  method: Method,
  note: Note,
  found: List<FoundPiece>,
) {
  // A search covers only the breakages that the officer was shown as holding this bundle, just as
  // they were shown, and changes nothing else.
  claim if succeeds {
    wanted = Signing { code: seen.value.code, method, note, signed: Stamp(tx) }
    every number: Int {
      db.saved_breakage(number) == (old db).saved_breakage(number)
        or (seen.value.entries.any(
          entry => entry.number == number
            and entry.holds(seen.value.code)
            and is_true_entry(entry, old db)
        ) and is_signed_off(old db, db, number, wanted, found))
    }
  }

  // It releases this bundle, and holds no other.
  claim if succeeds { not db.holds(seen.value.code) }
  claim if succeeds {
    every other: Text {
      if db.holds(other) { (old db).holds(other) }
    }
  }

  // It releases another only by making whole every needle that held it.
  claim if succeeds {
    every other: Text {
      other == seen.value.code or db.holds(other) or every number: Int {
        if (old db).saved_breakage(number)?.holds(other) == true {
          db.saved_breakage(number) is some(later) and later.shortfall() <= later.tolerance
        }
      }
    }
  }

  viewer = state.permit(tx, :sign_off_search)
  bundle = Bundle(db, viewer, seen.value.code)
  seen.check_unchanged(bundle)

  holding = bundle.entries.filter(entry => entry.holds(bundle.code)).map(entry => entry.number)
  if holding.is_empty() {
    fail calls.invalid("This bundle isn't on hold, so there's nothing to sign off.")
  }

  if found.any(piece => not holding.has(piece.number)) {
    fail calls.invalid("A piece has to be from one of the breakages that hold this bundle.")
  }

  prove every number: Int {
    if db.saved_breakage(number) is some(saved) and saved.holds(bundle.code) { holding.has(number) }
  }

  signing = Signing { code: bundle.code, method, note, signed: Stamp(tx) }
  for done, number in holding {
    invariant every other: Int {
      if holding[..done].has(other) {
        is_signed_off(old db, db, other, signing, found)
      } else {
        db.saved_breakage(other) == (old db).saved_breakage(other)
      }
    }

    saved = db.breakage(viewer, number)

    // The proofs that no search is replaced, or signed for nothing, rest on this test.
    if not saved.holds_bundle(bundle.code) { panic("each of these breakages holds this bundle") }

    db.put_searched_breakage(
      number,
      searched(saved, signing, found.filter(piece => piece.number == number)),
    )
  }
}

data Signing { code: Text, method: Method, note: Note, signed: Stamp }

fn searched(take saved: Breakage, signing: Signing, found: [FoundPiece]) -> Breakage {
  proved require saved.holds(signing.code)
  claim gains_just(old saved, result, signing, found)
  claim releases_just(old saved, result, signing.code)

  Signing { code, method, note, signed } = signing
  at = saved.bundles.find_where(bundle => bundle.code == code) else panic("it names that bundle")
  saved.pieces.append(found.map(piece => Piece {
    length: piece.length,
    origin: :found_in_search(code),
    added: signed,
  }))

  saved.bundles[at].search = Search { method, note, signed, piece_count: saved.pieces.size }
  saved
}

// Whether the breakage held the bundle, and has gained just this search of it and the pieces that
// it found.
spec fn is_signed_off(
  before: State,
  after: State,
  number: Int,
  signing: Signing,
  found: [FoundPiece],
) -> Bool {
  (some(earlier), some(later)) =
    (before.saved_breakage(number), after.saved_breakage(number)) else return false
  earlier.holds(signing.code)
    and gains_just(earlier, later, signing, found.filter(piece => piece.number == number))
    and releases_just(earlier, later, signing.code)
}

spec fn gains_just(
  earlier: Breakage,
  later: Breakage,
  signing: Signing,
  found: [FoundPiece],
) -> Bool {
  Signing { code, method, note, signed } = signing
  search = Search { method, note, signed, piece_count: later.pieces.size }
  later == Breakage { ..earlier, bundles: later.bundles, pieces: later.pieces }
    and later.bundles.size == earlier.bundles.size
    and every i in 0..earlier.bundles.size {
      was = earlier.bundles[i]
      later.bundles[i] == if was.code == code { NamedBundle { ..was, search } } else { was }
    }
    and later.pieces.size == earlier.pieces.size + found.size
    and every i in 0..earlier.pieces.size { later.pieces[i] == earlier.pieces[i] }
    and every i in earlier.pieces.size..later.pieces.size {
      later.pieces[i] == Piece {
        length: found[i - earlier.pieces.size].length,
        origin: :found_in_search(code),
        added: signed,
      }
    }
}

// That bundle is newly searched, and the others are still held unless the needle is now whole.
spec fn releases_just(earlier: Breakage, later: Breakage, code: Str) -> Bool {
  later.has_search_of(code) and every other: Text {
    later.holds(other)
      == (other != code and earlier.holds(other) and later.shortfall() > later.tolerance)
  }
}

// ## A breakage's bundles together

// What became of the bundles that were signed off, in the order named. Those that are `still_held`
// are held by another breakage.
pub data SignedOff { released: List<Text>, still_held: List<Text> }

// Signs off each bundle that this breakage holds, with nothing found. The officer isn't shown any
// other breakage, so no other is signed.
export mutation sign_off_together(
  edit db: State,
  edit tx: Tx,
  seen: Seen<Entry>,
  method: Method,
  note: Note,
) -> SignedOff {
  claim if succeeds { tx.role == Role.officer.rank }

  // The searches cover only the breakage that the officer was shown, just as it was shown.
  claim if succeeds {
    is_true_entry(seen.value, old db) and changes_only(old db, db, seen.value.number)
  }

  // Every bundle that was listed gets its search, or none does.
  claim if succeeds {
    (old db).saved_breakage(seen.value.number) is some(earlier)
      and db.saved_breakage(seen.value.number) is some(later)
      and gains_listed_searches(earlier, later, seen.value, Search {
        method,
        note,
        signed: Stamp(tx),
        piece_count: earlier.pieces.size,
      })
  }

  claim if fails {
    every number: Int { db.saved_breakage(number) == (old db).saved_breakage(number) }
  }

  // A listed bundle is released unless another breakage holds it, and no other hold changes.
  claim if succeeds {
    every code: Text {
      db.holds(code) == any number: Int {
        number != seen.value.number and (old db).saved_breakage(number)?.holds(code) == true
      }
    }
  }

  // The officer is told of each listed bundle, and never to take the tag off one that's on hold.
  claim if succeeds {
    every code: Text {
      result.released.has(code) == (seen.value.holds(code) and not db.holds(code))
        and result.still_held.has(code) == (seen.value.holds(code) and db.holds(code))
    }
  }

  viewer = state.permit(tx, :sign_off_search)
  saved = as_seen(db, viewer, seen)
  listed = saved.bundles.map(bundle => bundle.code).filter(code => saved.holds_bundle(code))
  if listed.is_empty() {
    fail calls.invalid("This breakage holds no bundle, so there's nothing to sign off.")
  }

  // The form's list is the server's.
  prove showing.shows(seen.value, db, saved)
  prove every code: Text { seen.value.holds(code) == saved.holds(code) }
  prove every code: Text { listed.has(code) == saved.holds(code) }

  search = Search { method, note, signed: Stamp(tx), piece_count: saved.pieces.size }
  bundles = saved.bundles.map(bundle => NamedBundle { ..bundle, search: bundle.search else search })
  db.put_searched_breakage(seen.value.number, Breakage { ..saved, bundles })
  still_held = listed.filter(code => db.is_on_hold(viewer, code))
  SignedOff { released: listed.filter(code => not still_held.has(code)), still_held }
}

// Whether each bundle that was shown as held has gained this search, its first, and nothing else
// has changed.
spec fn gains_listed_searches(
  earlier: Breakage,
  later: Breakage,
  shown: Entry,
  search: Search,
) -> Bool {
  later == Breakage { ..earlier, bundles: later.bundles }
    and later.bundles.size == earlier.bundles.size
    and every i in 0..earlier.bundles.size {
      was = earlier.bundles[i]
      if shown.holds(was.code) {
        earlier.holds(was.code) and later.bundles[i] == NamedBundle { ..was, search }
      } else {
        later.bundles[i] == was
      }
    }
}
