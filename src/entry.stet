// A breakage as the page is sent it, with people's names and numbers in place of their ids.
import ../share/findings { BundleState, Method, Status }
import ../share/lengths { Mm, PieceLength }
import ../share/tally { Tally }
import ./breakage { Breakage, NamedBundle, Origin, Piece }
import ./stamp { Stamp }
import ./state { State, Viewer }

pub data Entry {
  key number: Int,
  bundles: List<ShownBundle>,  // The sewn one is first.
  machine: Text,
  line: Text,
  needle: Text,
  tally: Tally,
  status: Status,
  note: Text,
  recorded: Signature,
  pieces: List<ShownPiece>,
  signed_piece_count: Int,  // The first this many can't be struck out.
}

// `who` is as in "Sokha (no. 3)".
pub data Signature { who: Text, at: Moment }

pub data ShownBundle { key code: Text, state: BundleState, named: Signature, search: ShownSearch? }
pub data ShownPiece { length: PieceLength, origin: Origin, added: Signature, strike: ShownStrike? }
pub data ShownStrike { reason: Text, struck: Signature }
pub data ShownSearch { method: Method, note: Text, signed: Signature }

pub fn Entry.new(db: State, viewer: Viewer, number: Int, saved: Breakage) -> Entry {
  claim result.number == number and result.shows(db, saved)

  Entry {
    number,
    bundles: saved.bundles.map(bundle => shown_bundle(db, viewer, saved, bundle)),
    machine: saved.machine,
    line: saved.line,
    needle: saved.needle.name,
    tally: saved.tally(),
    status: saved.status(),
    note: saved.note,
    recorded: signature(db, viewer, saved.recorded),
    pieces: saved.pieces.map(piece => shown_piece(db, viewer, piece)),
    signed_piece_count: saved.signed_piece_count(),
  }
}

pub fn Entry.holds(self, code: Str) -> Bool {
  @bundles.any(bundle => bundle.code == code and bundle.state is :on_hold)
}

fn shown_bundle(db: State, viewer: Viewer, saved: Breakage, bundle: NamedBundle) -> ShownBundle {
  ShownBundle {
    code: bundle.code,
    state: saved.state_of(bundle),
    named: signature(db, viewer, bundle.named),
    search: bundle.search.map(search => ShownSearch {
      method: search.method,
      note: search.note,
      signed: signature(db, viewer, search.signed),
    }),
  }
}

fn shown_piece(db: State, viewer: Viewer, piece: Piece) -> ShownPiece {
  ShownPiece {
    length: piece.length,
    origin: piece.origin,
    added: signature(db, viewer, piece.added),
    strike: piece.strike.map(strike => ShownStrike {
      reason: strike.reason,
      struck: signature(db, viewer, strike.stamp),
    }),
  }
}

fn signature(db: State, viewer: Viewer, stamp: Stamp) -> Signature {
  Signature { who: db.who_is(viewer, stamp.user_id).label(), at: stamp.at }
}

// ## What it takes for an entry to be true

// Whether this is the breakage that's saved under its number.
pub spec fn Entry.is_true_of(self, db: State) -> Bool {
  db.saved_breakage(@number) is some(saved) and @shows(db, saved)
}

pub spec fn Entry.shows(self, db: State, saved: Breakage) -> Bool {
  opaque

  (@machine, @line) == (saved.machine, saved.line)
    and (@needle, @note) == (saved.needle.name, saved.note)
    and (@tally.needle, @tally.tolerance) == (saved.needle.length, saved.tolerance)
    and @tally.needle - @tally.pieces.sum(piece => Mm(piece)) == saved.shortfall()
    and (@status is :on_hold) == saved.holds_any()
    and (@status is :whole | :made_whole | :recovered) == (saved.shortfall() <= saved.tolerance)
    and (if @status is :whole { saved.shortfall_at_desk() <= saved.tolerance })
    and (if @status is :made_whole { saved.shortfall_at_desk() > saved.tolerance })
    and (@status is :recovered | :not_found) == (saved.has_search() and not saved.holds_any())
    and @recorded.shows(db, saved.recorded)
    and @pieces.size == saved.pieces.size
    and every i in 0..@pieces.size { @pieces[i].shows(db, saved.pieces[i]) }
    and every i in 0..@pieces.size { (i < @signed_piece_count) == saved.was_signed_with(i) }
    and @bundles.size == saved.bundles.size
    and every i in 0..@bundles.size { @bundles[i].shows(db, saved, saved.bundles[i]) }
}

spec fn ShownBundle.shows(self, db: State, breakage: Breakage, saved: NamedBundle) -> Bool {
  @code == saved.code
    and (@state is :on_hold) == breakage.holds(@code)
    and (@state is :searched) == (saved.search is not none)
    and @named.shows(db, saved.named)
    and match (@search, saved.search) {
      (none, none) => true
      (some(shown), some(search)) => (shown.method, shown.note) == (search.method, search.note)
        and shown.signed.shows(db, search.signed)
      else => false
    }
}

spec fn ShownPiece.shows(self, db: State, saved: Piece) -> Bool {
  (@length, @origin) == (saved.length, saved.origin)
    and @added.shows(db, saved.added)
    and match (@strike, saved.strike) {
      (none, none) => true
      (some(shown), some(strike)) =>
        shown.reason == strike.reason and shown.struck.shows(db, strike.stamp)
      else => false
    }
}

spec fn Signature.shows(self, db: State, stamp: Stamp) -> Bool {
  @at == stamp.at and @who == db.saved_who(stamp.user_id).label()
}

// The rules keep the name and number of each account that `Breakage.names` finds, and this shows
// that it misses none.
pub proof fn shows_no_other_name(entry: Entry, saved: Breakage, before: State, after: State) {
  require every id: Text {
    if saved.names(id) { after.saved_who(id) == before.saved_who(id) }
  }

  claim if entry.shows(before, saved) { entry.shows(after, saved) }
}
