// A breakage as the page is sent it, with people's names in place of their ids.
import ../share/findings { Method, Status }
import ../share/lengths { PieceLength }
import ../share/tally { Tally }
import ./breakage { Breakage, Origin, Piece }
import ./stamp { Stamp }
import ./state { State, Viewer }

pub data Entry {
  key number: Int,
  bundle: Text,
  machine: Text,
  line: Text,
  needle: Text,
  tally: Tally,
  status: Status,
  note: Text,
  recorded: Signature,
  pieces: List<ShownPiece>,
  search: ShownSearch?,
}

pub data Signature { name: Text, at: Moment }
pub data ShownPiece { length: PieceLength, origin: Origin, added: Signature, strike: ShownStrike? }
pub data ShownStrike { reason: Text, struck: Signature }
pub data ShownSearch { method: Method, note: Text, signed: Signature }

pub fn Entry.new(db: State, viewer: Viewer, number: Int, saved: Breakage) -> Entry {
  Entry {
    number,
    bundle: saved.bundle,
    machine: saved.machine,
    line: saved.line,
    needle: saved.needle.name,
    tally: saved.tally(),
    status: saved.status(),
    note: saved.note,
    recorded: signature(db, viewer, saved.recorded),
    pieces: saved.pieces.map(piece => shown_piece(db, viewer, piece)),
    search: saved.search.map(search => ShownSearch {
      method: search.method,
      note: search.note,
      signed: signature(db, viewer, search.signed),
    }),
  }
}

fn shown_piece(db: State, viewer: Viewer, piece: Piece) -> ShownPiece {
  ShownPiece {
    length: piece.length,
    origin: piece.origin,
    added: signature(db, viewer, piece.added),
    strike: piece.strike.map(strike => ShownStrike {
      reason: strike.reason,
      struck: signature(db, viewer, strike.stamp),
    }),
  }
}

fn signature(db: State, viewer: Viewer, stamp: Stamp) -> Signature {
  Signature { name: db.name_of(viewer, stamp.user_id), at: stamp.at }
}
