// Shows a saved breakage as an Entry, and says what it takes for that to be true.
import ../share/entry { Entry, ShownBundle, ShownPiece, ShownSearch, ShownStrike, Signature }
import ../share/lengths { Mm }
import ./breakage { Breakage, NamedBundle, Piece }
import ./stamp { Stamp }
import ./state { State, Viewer }

pub fn entry_of(db: State, viewer: Viewer, number: Int, saved: Breakage) -> Entry {
  claim result.number == number and shows(result, db, saved)

  Entry {
    number,
    bundles: saved.bundles.map(bundle => shown_bundle(db, viewer, saved, bundle)),
    machine: saved.machine,
    line: saved.line,
    needle: saved.needle.name,
    tally: saved.tally(),
    status: saved.status(),
    note: saved.note,
    recorded: signature(db, viewer, saved.recorded),
    pieces: saved.pieces.map(piece => shown_piece(db, viewer, piece)),
    signed_piece_count: saved.signed_piece_count(),
  }
}

fn shown_bundle(db: State, viewer: Viewer, saved: Breakage, bundle: NamedBundle) -> ShownBundle {
  ShownBundle {
    code: bundle.code,
    state: saved.state_of(bundle),
    named: signature(db, viewer, bundle.named),
    search: bundle.search.map(search => ShownSearch {
      method: search.method,
      note: search.note,
      signed: signature(db, viewer, search.signed),
    }),
  }
}

fn shown_piece(db: State, viewer: Viewer, piece: Piece) -> ShownPiece {
  ShownPiece {
    length: piece.length,
    origin: piece.origin,
    added: signature(db, viewer, piece.added),
    strike: piece.strike.map(strike => ShownStrike {
      reason: strike.reason,
      struck: signature(db, viewer, strike.stamp),
    }),
  }
}

fn signature(db: State, viewer: Viewer, stamp: Stamp) -> Signature {
  Signature { who: db.who_is(viewer, stamp.user_id).label(), at: stamp.at }
}

// ## What it takes for an entry to be true

// Whether this is the breakage that's saved under its number.
pub spec fn is_true_entry(entry: Entry, db: State) -> Bool {
  db.saved_breakage(entry.number) is some(saved) and shows(entry, db, saved)
}

pub spec fn shows(entry: Entry, db: State, saved: Breakage) -> Bool {
  opaque

  Entry { bundles, tally, status, pieces, .. } = entry
  (entry.machine, entry.line) == (saved.machine, saved.line)
    and (entry.needle, entry.note) == (saved.needle.name, saved.note)
    and (tally.needle, tally.tolerance) == (saved.needle.length, saved.tolerance)
    and tally.needle - tally.pieces.sum(piece => Mm(piece)) == saved.shortfall()
    and (status is :on_hold) == saved.holds_any()
    and (status is :whole | :made_whole | :recovered) == (saved.shortfall() <= saved.tolerance)
    and (if status is :whole { saved.shortfall_at_desk() <= saved.tolerance })
    and (if status is :made_whole { saved.shortfall_at_desk() > saved.tolerance })
    and (status is :recovered | :not_found) == (saved.has_search() and not saved.holds_any())
    and shows_stamp(entry.recorded, db, saved.recorded)
    and pieces.size == saved.pieces.size
    and every i in 0..pieces.size { shows_piece(pieces[i], db, saved.pieces[i]) }
    and every i in 0..pieces.size { (i < entry.signed_piece_count) == saved.was_signed_with(i) }
    and bundles.size == saved.bundles.size
    and every i in 0..bundles.size { shows_bundle(bundles[i], db, saved, saved.bundles[i]) }
}

spec fn shows_bundle(
  bundle: ShownBundle,
  db: State,
  breakage: Breakage,
  saved: NamedBundle,
) -> Bool {
  bundle.code == saved.code
    and (bundle.state is :on_hold) == breakage.holds(bundle.code)
    and (bundle.state is :searched) == (saved.search is not none)
    and shows_stamp(bundle.named, db, saved.named)
    and match (bundle.search, saved.search) {
      (none, none) => true
      (some(shown), some(search)) => (shown.method, shown.note) == (search.method, search.note)
        and shows_stamp(shown.signed, db, search.signed)
      else => false
    }
}

spec fn shows_piece(piece: ShownPiece, db: State, saved: Piece) -> Bool {
  (piece.length, piece.origin) == (saved.length, saved.origin)
    and shows_stamp(piece.added, db, saved.added)
    and match (piece.strike, saved.strike) {
      (none, none) => true
      (some(shown), some(strike)) =>
        shown.reason == strike.reason and shows_stamp(shown.struck, db, strike.stamp)
      else => false
    }
}

spec fn shows_stamp(shown: Signature, db: State, stamp: Stamp) -> Bool {
  shown.at == stamp.at and shown.who == db.saved_who(stamp.user_id).label()
}

// The rules keep the name and number of each account that `Breakage.names_person` finds, and this
// shows that it misses none.
pub proof fn shows_no_other_name(entry: Entry, saved: Breakage, before: State, after: State) {
  require every id: Text {
    if saved.names_person(id) { after.saved_who(id) == before.saved_who(id) }
  }

  claim if shows(entry, before, saved) { shows(entry, after, saved) }
}
