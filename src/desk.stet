// The needle desk, where a breakage and its pieces are recorded.
import calls
import server/backend { Tx }
import ../share/lengths { PieceLength }
import ../share/typing
import ./breakage { Breakage, Note, Piece }
import ./stamp { Stamp }
import ./state { State }

// Returns the new entry's number. The needle and the tolerance are the server's, and not the
// page's.
export mutation record(
  edit db: State,
  edit tx: Tx,
  machine: Text,
  bundle: Text,
  pieces: List<PieceLength>,
  note: Note,
) -> Int {
  viewer = state.permit(tx, :work_at_desk)
  code = typing.tidy_code(bundle) else fail calls.invalid(typing.code_advice, field: "bundle")
  setup = db.machine(viewer, machine)
    else fail calls.invalid("There's no such machine.", field: "machine")
  if not setup.is_in_use {
    fail calls.invalid(
      "That machine is marked as out of use. Put it back in use under Equipment.",
      field: "machine",
    )
  }

  db.add_breakage(Breakage {
    bundle: code,
    machine,
    line: setup.line,
    needle: db.needle_type(viewer, setup.needle_type_id),
    tolerance: db.current_tolerance(viewer),
    note,
    recorded: Stamp(tx),
    pieces: pieces.map(length => Piece { length, origin: :handed_in, added: Stamp(tx) }),
  })
}
