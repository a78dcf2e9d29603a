// Breakages as earlier releases saved them, and how each is read today.
import server/store
import ../share/findings { Method, Origin, Reason }
import ../share/lengths { PieceLength, Tolerance }
import ./breakage { Breakage, NamedBundle, Note, Piece, Search, Strike }
import ./equipment { NeedleType }
import ./stamp { Stamp }

// ## The second release
// A breakage had one bundle, and so at most one search.

pub data BreakageV2 {
  bundle: Text,
  machine: Text,
  line: Text,
  needle: NeedleType,
  tolerance: Tolerance,
  note: Note,
  recorded: Stamp,
  pieces: List<PieceV2>,
  search: SearchV2? = none,
}

pub data PieceV2 { length: PieceLength, origin: OriginV2, added: Stamp, strike: Strike? = none }

// The search covered every piece but the last kind.
pub type OriginV2 =
  | handed_in
  | found_later(place: Reason)
  | found_in_search
  | found_after_search(place: Reason)

pub data SearchV2 { method: Method, note: Note, signed: Stamp }

pub fn BreakageV2.with_one_bundle(self) -> Breakage {
  last_signed = @pieces.find_last_where(piece => piece.origin is not :found_after_search(_)) else -1
  search = @search.map(it => Search {
    method: it.method,
    note: it.note,
    signed: it.signed,
    piece_count: last_signed + 1,
  })

  Breakage {
    bundles: [NamedBundle { code: @bundle, named: @recorded, search }],
    machine: @machine,
    line: @line,
    needle: @needle,
    tolerance: @tolerance,
    note: @note,
    recorded: @recorded,
    pieces: @pieces.map(piece => Piece {
      length: piece.length,
      origin: origin_in(@bundle, piece.origin),
      added: piece.added,
      strike: piece.strike,
    }),
  }
}

fn origin_in(bundle: Str, origin: OriginV2) -> Origin {
  match origin {
    :handed_in => :handed_in
    :found_later(place) => :found_later(place)
    :found_in_search => :found_in_search(bundle)
    :found_after_search(place) => :found_after_search(place)
  }
}

// ## The first release
// It labeled a piece `found_later` whether it came before the search or after it.

data BreakageV1 {
  bundle: Text,
  machine: Text,
  line: Text,
  needle: NeedleType,
  tolerance: Tolerance,
  note: Note,
  recorded: Stamp,
  pieces: List<PieceV2>,
  search: SearchV2? = none,
}

pub BreakageV1 is store.Row

pub BreakageV2 is store.Row {
  version = 2

  fn upgrade(take old: BreakageV1) -> BreakageV2 {
    BreakageV1 { bundle, machine, line, needle, tolerance, note, recorded, pieces, search } =
      take old
    labeled = if search is some(signed) { labeled_by_search(pieces, signed) } else { pieces }
    BreakageV2 { bundle, machine, line, needle, tolerance, note, recorded, pieces: labeled, search }
  }
}

// Pieces are in the order that they were added, so those that follow a search's own came after it.
// If it found none, the times have to tell, and a piece that's in doubt counts as signed for. So
// does one that's struck out, since those releases only allowed that before a search.
fn labeled_by_search(pieces: [PieceV2], search: SearchV2) -> List<PieceV2> {
  last_signed = pieces.find_last_where(piece => piece.origin is :found_in_search)
    else pieces.find_last_where(
      piece => piece.added.at <= search.signed.at or piece.strike is not none
    )
    else -1

  var labeled = List<PieceV2>()
  for i, piece in pieces {
    labeled.push(match piece.origin {
      :found_later(place) if i > last_signed => PieceV2 {
        ..piece,
        origin: :found_after_search(place),
      }
      else => piece
    })
  }

  labeled
}
