// One broken needle as it's saved, and whether it holds its bundle.
import calls
import server/store
import ../share/findings { Method, Status }
import ../share/lengths { Mm, PieceLength, Tolerance }
import ../share/tally { Tally, max_pieces }
import ./equipment { NeedleType }
import ./stamp { Stamp }

pub type Note = Text where it.char_count() <= 500, "Keep the note to 500 characters."

pub type Reason = Text
  where not it.is_blank() and it.char_count() <= 200, "Enter a few words, of up to 200 characters."

// The line, the needle and the tolerance are copies, so a later change can't release a bundle.
pub data Breakage {
  bundle: Text,
  machine: Text,
  line: Text,
  needle: NeedleType,
  tolerance: Tolerance,
  note: Note,
  recorded: Stamp,
  pieces: List<Piece>,
  search: Search? = none,
}

// A piece that was entered by mistake is struck out, as in a paper log, and then doesn't count.
pub data Piece { length: PieceLength, origin: Origin, added: Stamp, strike: Strike? = none }

// A search covers every piece that's there when it's signed, which is all but the last kind.
pub type Origin =
  | handed_in
  | found_later(place: Reason)
  | found_in_search
  | found_after_search(place: Reason)

pub data Strike { reason: Reason, stamp: Stamp }

pub data Search { method: Method, note: Note, signed: Stamp }

pub fn Breakage.tally(self) -> Tally {
  counted = @pieces.filter(piece => piece.strike is none)
  Tally {
    needle: @needle.length,
    tolerance: @tolerance,
    pieces: counted.map(piece => piece.length),
  }
}

pub fn Breakage.status(self) -> Status {
  claim (result is :on_hold) == @is_short_and_unsearched()

  // Whatever the tolerance, a bundle isn't let go unsearched with over 2 mm of a needle missing, or
  // when nothing was handed in.
  claim if result is not :on_hold and @search is none { @shortfall() <= 2 and @pieces.size > 0 }

  // A needle only counts as whole if it was whole at the desk.
  spec is_let_go = @search is none and @shortfall() <= @tolerance
  claim (result is :whole) == (is_let_go and @shortfall_at_desk() <= @tolerance)
  claim (result is :made_whole) == (is_let_go and @shortfall_at_desk() > @tolerance)

  is_short = @tally().verdict() is :short
  match (@search, is_short) {
    (none, true) => :on_hold
    (none, false) => if @is_short_without_late_pieces() { :made_whole } else { :whole }
    (some(_), true) => :not_found
    (some(_), false) => :recovered
  }
}

fn Breakage.is_short_without_late_pieces(self) -> Bool {
  var handed_in: Mm = 0
  for piece in @pieces {
    if piece.origin is :handed_in and piece.strike is none { handed_in += piece.length }
  }

  handed_in < @needle.length - @tolerance
}

pub fn Breakage.holds_bundle(self) -> Bool {
  claim result == @is_short_and_unsearched()

  @status() is :on_hold
}

// Whether any part of this entry is in that person's name.
pub fn Breakage.names(self, user_id: Str) -> Bool {
  @recorded.user_id == user_id
    or @search?.signed.user_id == user_id
    or @pieces.any(
      piece => piece.added.user_id == user_id or piece.strike?.stamp.user_id == user_id
    )
}

// A surplus would hide a missing piece, so it's refused, and doesn't count as whole.
pub fn Breakage.check_pieces(self) {
  claim succeeds == (@pieces.size <= max_pieces and -@shortfall() <= @tolerance)

  if @pieces.size > max_pieces {
    fail calls.invalid("A breakage can have at most {max_pieces} pieces.")
  }

  counted = @tally()
  if counted.verdict() is :too_long {
    fail calls.invalid(
      "The pieces add up to {counted.found()} mm, but a whole needle is {counted.needle} mm. Measure them again, and leave out any that's from another needle."
    )
  }
}

// ## What earlier releases saved

// These labeled a piece `found_later` whether it came before the search or after it.
data BreakageV1 {
  bundle: Text,
  machine: Text,
  line: Text,
  needle: NeedleType,
  tolerance: Tolerance,
  note: Note,
  recorded: Stamp,
  pieces: List<Piece>,
  search: Search? = none,
}

pub BreakageV1 is store.Row

pub Breakage is store.Row {
  version = 2

  fn upgrade(take old: BreakageV1) -> Breakage {
    BreakageV1 { bundle, machine, line, needle, tolerance, note, recorded, pieces, search } =
      take old
    labeled = if search is some(signed) { labeled_by_search(pieces, signed) } else { pieces }
    Breakage { bundle, machine, line, needle, tolerance, note, recorded, pieces: labeled, search }
  }
}

// Pieces are in the order that they were added, so those that follow a search's own came after it.
// If it found none, the times have to tell, and a piece that's in doubt counts as signed for. So
// does one that's struck out, since those releases only allowed that before a search.
fn labeled_by_search(pieces: [Piece], search: Search) -> List<Piece> {
  last_signed = pieces.find_last_where(piece => piece.origin is :found_in_search)
    else pieces.find_last_where(
      piece => piece.added.at <= search.signed.at or piece.strike is not none
    )
    else -1

  var labeled = List<Piece>()
  for i, piece in pieces {
    labeled.push(match piece.origin {
      :found_later(place) if i > last_signed => Piece {
        ..piece,
        origin: :found_after_search(place),
      }
      else => piece
    })
  }

  labeled
}

// ## The brief's rule
// The claims use these, which share no code with what they check.

pub spec fn Breakage.is_short_and_unsearched(self) -> Bool {
  @shortfall() > @tolerance and @search is none
}

pub spec fn Breakage.shortfall(self) -> Mm {
  @needle.length - @pieces.filter(piece => piece.strike is none).sum(piece => Mm(piece.length))
}

pub spec fn Breakage.shortfall_at_desk(self) -> Mm {
  at_desk = @pieces.filter(piece => piece.origin is :handed_in and piece.strike is none)
  @needle.length - at_desk.sum(piece => Mm(piece.length))
}

pub spec fn Breakage.signed_pieces(self) -> List<Piece> {
  @pieces.filter(piece => piece.origin is not :found_after_search(_))
}
