// One broken needle as it's saved, and which of its bundles it holds.
import calls
import server/store
import ../share/findings { BundleState, Method, Origin, Reason, Status }
import ../share/lengths { Mm, PieceLength, Tolerance }
import ../share/nearby_codes { max_nearby }
import ../share/tally { Tally, max_pieces }
import ./equipment { NeedleType }
import ./old_breakage { BreakageV2 }
import ./stamp { Stamp }

pub type Note = Text where it.char_count() <= 500, "Keep the note to 500 characters."

// The line, the needle and the tolerance are copies, so a later change can't release a bundle.
pub data Breakage {
  bundles: List<NamedBundle>,  // The sewn one is first, and the rest are in the order named.
  machine: Text,
  line: Text,
  needle: NeedleType,
  tolerance: Tolerance,
  note: Note,
  recorded: Stamp,
  pieces: List<Piece>,
} where 1 <= bundles.size <= 1 + max_nearby and has_no_repeats(bundles)

fn has_no_repeats(bundles: [NamedBundle]) -> Bool {
  every i in 0..bundles.size {
    every j in 0..i { bundles[i].code != bundles[j].code }
  }
}

pub Breakage is store.Row {
  version = 3

  fn upgrade(take old: BreakageV2) -> Breakage { old.with_one_bundle() }
}

// `search` is of this bundle, for this breakage alone.
pub data NamedBundle { code: Text, named: Stamp, search: Search? = none }

// A piece that was entered by mistake is struck out, as in a paper log, and then doesn't count.
pub data Piece { length: PieceLength, origin: Origin, added: Stamp, strike: Strike? = none }

pub data Strike { reason: Reason, stamp: Stamp }

// `piece_count` is how many pieces the breakage had once this was signed. A clock can be put back,
// so the times couldn't tell.
pub data Search { method: Method, note: Note, signed: Stamp, piece_count: Int }

pub fn Breakage.tally(self) -> Tally {
  counted = @pieces.filter(piece => piece.strike is none)
  Tally {
    needle: @needle.length,
    tolerance: @tolerance,
    pieces: counted.map(piece => piece.length),
  }
}

pub fn Breakage.status(self) -> Status {
  claim (result is :on_hold) == @holds_any()

  // Whatever the tolerance, no bundle is let go unsearched with over 2 mm of a needle missing, or
  // when nothing was handed in.
  claim if result is not :on_hold and @bundles.any(bundle => bundle.search is none) {
    @shortfall() <= 2 and @pieces.size > 0
  }

  // A needle only counts as whole if it was whole at the desk.
  spec is_let_go = not @has_search() and @shortfall() <= @tolerance
  claim (result is :whole) == (is_let_go and @shortfall_at_desk() <= @tolerance)
  claim (result is :made_whole) == (is_let_go and @shortfall_at_desk() > @tolerance)

  if @tally().verdict() is :short {
    return if @bundles.any(bundle => bundle.search is none) { :on_hold } else { :not_found }
  }

  if @is_searched() { return :recovered }
  if @is_short_without_late_pieces() { :made_whole } else { :whole }
}

// Whether any of its bundles has been.
pub fn Breakage.is_searched(self) -> Bool { @bundles.any(bundle => bundle.search is not none) }

fn Breakage.is_short_without_late_pieces(self) -> Bool {
  var handed_in: Mm = 0
  for piece in @pieces {
    if piece.origin is :handed_in and piece.strike is none { handed_in += piece.length }
  }

  handed_in < @needle.length - @tolerance
}

pub fn Breakage.state_of(self, bundle: NamedBundle) -> BundleState {
  if bundle.search is not none { return :searched }
  if @tally().verdict() is :short { :on_hold } else { :no_search_needed }
}

pub fn Breakage.holds_bundle(self, code: Str) -> Bool {
  claim result == @holds(code)

  @bundles.any(bundle => bundle.code == code and @state_of(bundle) is :on_hold)
}

// The first this many pieces were there when one of the searches was signed.
pub fn Breakage.signed_piece_count(self) -> Int {
  claim every i in 0..@pieces.size { (i < result) == @was_signed_with(i) }

  @bundles.map(bundle => bundle.search?.piece_count else 0).max() else 0
}

// Whether any part of this entry is in that person's name.
pub fn Breakage.names_person(self, user_id: Str) -> Bool {
  @recorded.user_id == user_id
    or @bundles.any(
      bundle => bundle.named.user_id == user_id or bundle.search?.signed.user_id == user_id
    )
    or @pieces.any(
      piece => piece.added.user_id == user_id or piece.strike?.stamp.user_id == user_id
    )
}

// A surplus would hide a missing piece, so it's refused, and doesn't count as whole.
pub fn Breakage.check_pieces(self) {
  claim succeeds == (@pieces.size <= max_pieces and -@shortfall() <= @tolerance)

  if @pieces.size > max_pieces {
    fail calls.invalid("A breakage can have at most {max_pieces} pieces.")
  }

  counted = @tally()
  if counted.verdict() is :too_long {
    fail calls.invalid(
      "The pieces add up to {counted.found()} mm, but a whole needle is {counted.needle} mm. Measure them again, and leave out any that's from another needle."
    )
  }
}

// ## The brief's rule
// The claims use these, which share no code with what they check.

pub spec fn Breakage.holds(self, code: Str) -> Bool {
  @names_bundle(code) and @shortfall() > @tolerance and not @has_search_of(code)
}

pub spec fn Breakage.holds_any(self) -> Bool { @bundles.any(bundle => @holds(bundle.code)) }

pub spec fn Breakage.names_bundle(self, code: Str) -> Bool {
  @bundles.any(bundle => bundle.code == code)
}

pub spec fn Breakage.has_search_of(self, code: Str) -> Bool {
  @bundles.any(bundle => bundle.code == code and bundle.search is not none)
}

pub spec fn Breakage.has_search(self) -> Bool { @bundles.any(bundle => bundle.search is not none) }

pub spec fn Breakage.was_signed_with(self, piece_index: Int) -> Bool {
  @bundles.any(bundle => bundle.search is some(search) and piece_index < search.piece_count)
}

pub spec fn Breakage.shortfall(self) -> Mm {
  @needle.length - @pieces.filter(piece => piece.strike is none).sum(piece => Mm(piece.length))
}

pub spec fn Breakage.shortfall_at_desk(self) -> Mm {
  at_desk = @pieces.filter(piece => piece.origin is :handed_in and piece.strike is none)
  @needle.length - at_desk.sum(piece => Mm(piece.length))
}
