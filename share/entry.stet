// A breakage as the page is sent it, with people's names and numbers in place of their ids. The
// server and the page both ask it here which bundles it holds.
import ./findings { BundleState, Method, Origin, Status }
import ./lengths { PieceLength }
import ./tally { Tally }

pub data Entry {
  key number: Int,
  bundles: List<ShownBundle>,  // The sewn one is first.
  machine: Text,
  line: Text,
  needle: Text,
  tally: Tally,
  status: Status,
  note: Text,
  recorded: Signature,
  pieces: List<ShownPiece>,
  signed_piece_count: Int,  // The first this many can't be struck out.
}

// `who` is as in "Sokha (no. 3)".
pub data Signature { who: Text, at: Moment }

pub data ShownBundle { key code: Text, state: BundleState, named: Signature, search: ShownSearch? }
pub data ShownPiece { length: PieceLength, origin: Origin, added: Signature, strike: ShownStrike? }
pub data ShownStrike { reason: Text, struck: Signature }
pub data ShownSearch { method: Method, note: Text, signed: Signature }

pub fn Entry.holds(self, code: Str) -> Bool {
  @bundles.any(bundle => bundle.code == code and bundle.state is :on_hold)
}

// The bundles that it holds, in the order named.
pub fn Entry.held_codes(self) -> List<Text> {
  @bundles.filter(bundle => bundle.state is :on_hold).map(bundle => bundle.code)
}

pub fn Entry.has_search_of(self, code: Str) -> Bool {
  @bundles.any(bundle => bundle.code == code and bundle.state is :searched)
}
