// How much of each breakage on a screen its reader can be taken to know.
import ../../share/entry { Entry }

// Every change to a breakage adds a mark, and none is ever taken off.
fn count_marks(entry: Entry) -> Int {
  entry.pieces.size
    + entry.pieces.count(piece => piece.strike is not none)
    + entry.bundles.size
    + entry.bundles.count(bundle => bundle.search is not none)
}

// `mark_count` includes the marks that the reader has since added to `entry`.
data Known { entry: Entry, mark_count: Int }

pub type Noticed { known: Map<Int, Known> = Map() }  // by the breakage's number

pub fn Noticed.new() -> Noticed { Noticed {} }

// A breakage is known as it first appears.
pub fn Noticed.add_new(edit self, shown: [Entry]) {
  for entry in shown {
    if not @known.has(entry.number) { @note(entry) }
  }
}

pub fn Noticed.note(edit self, entry: Entry, own_marks: Int = 0) {
  mark_count = max(count_marks(entry) + own_marks, @known.get(entry.number)?.mark_count else 0)
  @known[entry.number] = Known { entry, mark_count }
}

// Returns `shown` if the reader knows of all its marks, and otherwise an earlier copy, if any.
pub fn Noticed.copy_of(self, shown: Entry) -> Entry? {
  known = try @known.get(shown.number)
  if count_marks(shown) <= known.mark_count { copy shown } else { copy known.entry }
}
