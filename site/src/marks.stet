// Every change to a breakage adds a mark to it, and none is ever taken off. So a screen can tell
// its reader's own changes from other people's, by the marks that their saves were due to add.
import ../../share/entry { Entry }
import ../../share/typing

pub type Mark = piece(index: Int) | strike(index: Int) | bundle(code: Text) | search(code: Text)

pub fn marks_on(entry: Entry) -> List<Mark> {
  var marks = List<Mark>()
  for i, piece in entry.pieces {
    marks.push(:piece(i))
    if piece.strike is not none { marks.push(:strike(i)) }
  }

  for bundle in entry.bundles {
    marks.push(:bundle(bundle.code))
    if bundle.search is not none { marks.push(:search(bundle.code)) }
  }

  marks
}

// `number` is a breakage's, and `found_for` has the number that each found piece belongs to.
pub type Save =
  | add_piece(number: Int)
  | strike_out(number: Int, index: Int)
  | add_nearby(number: Int, typed: Text)
  | sign_off_together(number: Int)
  | sign_off(code: Text, found_for: List<Int>)

pub fn Save.is_on(self, entry: Entry) -> Bool {
  match self {
    :add_piece(number)
      | :strike_out(number, _)
      | :add_nearby(number, _)
      | :sign_off_together(number) => entry.number == number
    :sign_off(code, _) => entry.holds(code)
  }
}

// `entry` is a breakage that this save is on, as it was before.
pub fn Save.marks_added_to(self, entry: Entry) -> List<Mark> {
  match self {
    :add_piece(_) => next_pieces(entry, 1)
    :strike_out(_, index) => [:strike(index)]
    :add_nearby(_, typed) => [:bundle(typing.tidy_code(typed) else panic("the server took it"))]
    :sign_off_together(_) => entry.held_codes().map(code => Mark.search(code))
    :sign_off(code, found_for) =>
      [Mark.search(code)] + next_pieces(entry, found_for.count(it => it == entry.number))
  }
}

fn next_pieces(entry: Entry, count: Int) -> List<Mark> {
  List.filled_by(count, i => Mark.piece(entry.pieces.size + i))
}
