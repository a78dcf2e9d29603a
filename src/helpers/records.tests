// Reading and changing the records by calling the server, with no page. A name that ends in -ing
// gives a call that hasn't been sent, so that a test can send it late, twice or as someone else.
import calls { Seen }
import extra/data_table { Query }
import server/scenarios { TestClient }
import ../../share/entry { Entry }
import ../../share/lengths { PieceLength }
import ../bundles
import ../desk { Slip }
import ../log { LogRow, Period }
import ../nearby
import ../pieces
import ../searches { FoundPiece, SignedOff }

// ## Reading

pub fn is_held(client: TestClient, bundle: Str) -> Bool {
  client.send(Server.bundles.find(bundle)).is_on_hold
}

// Those of B-1 to B-9 whose tickets say that they're on hold.
pub fn held(client: TestClient) -> List<Text> {
  List.filled_by(9, i => "B-{i + 1}").filter(code => is_held(client, code))
}

pub fn first_entry(client: TestClient, bundle: Str) -> Seen<Entry> {
  Seen.of(client.send(Server.bundles.find(bundle)).entries[0])
}

pub fn search_count(client: TestClient, bundle: Str = "B-1") -> Int {
  first_entry(client, bundle).value.bundles.count(it => it.search is not none)
}

pub fn log_of(client: TestClient) -> List<LogRow> {
  client.send(Server.log.page(Period {}, Query {})).rows
}

// ## Changing

pub fn recording(
  machine: Str,
  bundle: Str,
  pieces: [PieceLength],
  note: Str,
  nearby: [Text] = [],
) -> calls.ExportCall<Int> {
  Server.desk.record(Slip {
    machine,
    bundle,
    pieces: pieces.map(length => "{length}"),
    nearby,
    note,
  })
}

// Records a breakage at A-07, whose needle is 38 mm long.
pub fn break_needle(
  clerk: TestClient,
  bundle: Str,
  take pieces: List<PieceLength>,
  nearby: [Text] = [],
) {
  _ = clerk.send(recording("A-07", bundle, pieces, "", nearby))
}

// N-1, N-2 and so on.
pub fn many_codes(count: Int) -> List<Text> { List.filled_by(count, i => "N-{i + 1}") }

// The call that adds a piece to a bundle's first breakage, as `client` sees it now.
pub fn adding_piece(
  client: TestClient,
  length: PieceLength,
  place: Str = "On the floor",
  bundle: Str = "B-1",
) -> calls.ExportCall<()> {
  Server.pieces.add(first_entry(client, bundle), length, place)
}

// The call that strikes a piece out of a bundle's first breakage, as `client` sees it now.
pub fn striking_out(
  client: TestClient,
  index: Int,
  reason: Str = "Wrong",
  bundle: Str = "B-1",
) -> calls.ExportCall<()> {
  Server.pieces.strike_out(first_entry(client, bundle), index, reason)
}

// The call that adds a nearby bundle to B-1's first breakage, as `client` sees it now.
pub fn naming(client: TestClient, bundle: Str) -> calls.ExportCall<()> {
  Server.nearby.add(first_entry(client, "B-1"), bundle)
}

// The call that signs off a bundle, as `client` sees it now.
pub fn signing_off(
  client: TestClient,
  bundle: Str,
  take found: List<FoundPiece> = [],
) -> calls.ExportCall<()> {
  Server.searches.sign_off(Seen.of(client.send(Server.bundles.find(bundle))), :both, "", found)
}

// The call that signs off all that a bundle's first breakage holds, as `client` sees it now.
pub fn signing_together(client: TestClient, bundle: Str = "B-1") -> calls.ExportCall<SignedOff> {
  Server.searches.sign_off_together(first_entry(client, bundle), :metal_detector, "One trolley")
}
