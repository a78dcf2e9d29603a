// src/stops.tests has the stop's other tests. A scene's screen always shows its own save.
import ../../share/entry { ShownPiece }

test "a stop on a screen that's behind doesn't forget the reader's own save" (
  earlier: Entry,
  piece: ShownPiece,
) {
  behind = Bundle { code: "B-1", is_on_hold: true, entries: [copy earlier] }
  save = Save.add_piece(earlier.number)
  var noticed = Noticed()
  noticed.after_showing(behind)
  noticed.after_saving(save, behind.entries)
  noticed.after_stop(save, behind)

  later = Entry { ..earlier, pieces: earlier.pieces + [ShownPiece { ..piece, strike: none }] }
  expect noticed.entry_to_send(later) == later
}
