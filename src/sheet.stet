// Writes entries of the log as a spreadsheet, for an inspector to take away.
import csv
import ../share/factory_time
import ./entry { Entry, ShownPiece }

const headings: List<Text> = [
  "No.", "Recorded (Cambodian time)", "Recorded by", "Bundle", "Machine", "Line", "Needle type",
  "Whole needle (mm)", "Pieces (mm)", "Missing (mm)", "Tolerance (mm)", "Status", "Note",
  "Searched (Cambodian time)", "Searched by", "Search method", "Search note",
]

// A spreadsheet would read a code such as 12-3 or MAR-12 as a date.
const formats: List<csv.ColumnFormat> = [:general, :general, :words, :codes, :codes, :words, :words]

pub fn write(entries: [Entry]) -> Text {
  var writer = csv.Writer.for_people(',', formats)
  writer.write_row(headings)
  for entry in entries {
    writer.write_row(breakage_cells(entry) + search_cells(entry))
  }

  // Excel needs this mark to show Khmer.
  "\u{feff}{writer.take_text()}"
}

fn breakage_cells(entry: Entry) -> List<Text> {
  [
    "{entry.number}",
    factory_time.to_the_minute(entry.recorded.at),
    entry.recorded.who,
    entry.bundles[0].code,
    entry.machine,
    entry.line,
    entry.needle,
    "{entry.tally.needle}",
    entry.pieces.map(piece_text).join("; "),
    "{entry.tally.missing()}",
    "{entry.tally.tolerance}",
    entry.status.label,
    entry.note,
  ]
}

fn search_cells(entry: Entry) -> List<Text> {
  search = entry.bundles[0].search else return ["", "", "", ""]
  [
    factory_time.to_the_minute(search.signed.at),
    search.signed.who,
    search.method.label,
    search.note,
  ]
}

fn piece_text(piece: ShownPiece) -> Text {
  if piece.strike is some(strike) { return "{piece.length} (struck out: {strike.reason})" }
  match piece.origin {
    :handed_in => "{piece.length}"
    :found_later(place) | :found_after_search(place) => "{piece.length} (found later: {place})"
    :found_in_search(_) => "{piece.length} (found in the search)"
  }
}
