// Writes entries of the log as a spreadsheet, for an inspector to take away. Each has a row for
// each of its bundles.
import csv
import ../share/entry { Entry, ShownBundle, ShownPiece }
import ../share/factory_time

const headings: List<Text> = [
  "No.", "Recorded (Cambodian time)", "Recorded by", "Bundle", "Machine", "Line", "Needle type",
  "Whole needle (mm)", "Pieces (mm)", "Missing (mm)", "Tolerance (mm)", "Status", "Note",
  "Searched (Cambodian time)", "Searched by", "Search method", "Search note",
  "Sewn or nearby", "Bundle's state", "Named by", "Named (Cambodian time)",
]

// A spreadsheet would read a code such as 12-3 or MAR-12 as a date.
const formats: List<csv.ColumnFormat> = [:general, :general, :words, :codes, :codes, :words, :words]

// This reads one entry at a time, since years of them with all their bundles would take more memory
// than a request has.
pub fn write<E>(numbers: [Int], read_entry: fn(Int) -> Entry fails E) -> Text {
  var writer = csv.Writer.for_people(',', formats)
  var text = "\u{feff}"  // Excel needs this mark to show Khmer.
  writer.write_row(headings)
  text.add(writer.take_text())
  for number in numbers {
    entry = read_entry(number)
    for i, bundle in entry.bundles {
      writer.write_row(
        breakage_cells(entry, bundle) + search_cells(bundle) + naming_cells(bundle, i == 0)
      )
    }

    text.add(writer.take_text())
  }

  text
}

fn breakage_cells(entry: Entry, bundle: ShownBundle) -> List<Text> {
  [
    "{entry.number}",
    factory_time.to_the_minute(entry.recorded.at),
    entry.recorded.who,
    bundle.code,
    entry.machine,
    entry.line,
    entry.needle,
    "{entry.tally.needle}",
    entry.pieces.map(piece => piece_text(entry, piece)).join("; "),
    "{entry.tally.missing()}",
    "{entry.tally.tolerance}",
    entry.status.label,
    entry.note,
  ]
}

fn search_cells(bundle: ShownBundle) -> List<Text> {
  search = bundle.search else return ["", "", "", ""]
  [
    factory_time.to_the_minute(search.signed.at),
    search.signed.who,
    search.method.label,
    search.note,
  ]
}

fn naming_cells(bundle: ShownBundle, is_sewn: Bool) -> List<Text> {
  [
    if is_sewn { "Sewn" } else { "Nearby" },
    bundle.state.label,
    bundle.named.who,
    factory_time.to_the_minute(bundle.named.at),
  ]
}

fn piece_text(entry: Entry, piece: ShownPiece) -> Text {
  if piece.strike is some(strike) { return "{piece.length} (struck out: {strike.reason})" }
  match piece.origin {
    :handed_in => "{piece.length}"
    :found_later(place) | :found_after_search(place) => "{piece.length} (found later: {place})"
    :found_in_search(_) if entry.bundles.size == 1 => "{piece.length} (found in the search)"
    :found_in_search(bundle) => "{piece.length} (found in the search of {bundle})"
  }
}
