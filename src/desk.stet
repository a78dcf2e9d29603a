// The needle desk, where a breakage and its pieces are recorded.
import calls
import server/backend { Tx }
import ../share/lengths { Mm, PieceLength }
import ../share/roles { Role }
import ../share/typing
import ./breakage { Breakage, Note, Piece }
import ./stamp { Stamp }
import ./state { State }

// Returns the new entry's number. The needle and the tolerance are the server's, and not the
// page's.
export mutation record(
  edit db: State,
  edit tx: Tx,
  machine: Text,
  bundle: Text,
  pieces: List<PieceLength>,
  note: Note,
) -> Int {
  // Nothing else stops a breakage from being recorded, since that would leave its bundle free.
  claim succeeds
    == ([Role.clerk.rank, Role.officer.rank].has((old tx).role)
      and typing.tidy_code(bundle) is not none
      and pieces.size <= 30
      and (old db).needle_at(machine) is some(needle)
      and pieces.sum(piece => Mm(piece)) <= needle.length + (old db).saved_tolerance())

  // What's saved is what the clerk entered, under the code that checking the ticket looks up.
  claim if succeeds {
    db.saved_breakage(result) is some(saved)
      and saved.bundle == typing.tidy_code(bundle)
      and (saved.machine, saved.note) == (machine, note)
      and saved.pieces.map(piece => piece.length) == pieces
  }

  // A bundle with over 2 mm of needle missing is on hold at once, whatever the tolerance.
  claim if succeeds
      and (old db).needle_at(machine) is some(needle)
      and needle.length - pieces.sum(piece => Mm(piece)) > 2 {
    typing.tidy_code(bundle) is some(code) and db.holds(code)
  }

  // Recording a breakage never releases a bundle.
  claim if succeeds {
    every code: Text {
      if (old db).holds(code) { db.holds(code) }
    }
  }

  viewer = state.permit(tx, :work_at_desk)
  code = typing.tidy_code(bundle) else fail calls.invalid(typing.code_advice, field: "bundle")
  setup = db.machine(viewer, machine)
    else fail calls.invalid("There's no such machine.", field: "machine")
  if not setup.is_in_use {
    fail calls.invalid(
      "That machine is marked as out of use. Put it back in use under Equipment.",
      field: "machine",
    )
  }

  db.add_breakage(Breakage {
    bundle: code,
    machine,
    line: setup.line,
    needle: db.needle_type(viewer, setup.needle_type_id),
    tolerance: db.current_tolerance(viewer),
    note,
    recorded: Stamp(tx),
    pieces: pieces.map(length => Piece { length, origin: :handed_in, added: Stamp(tx) }),
  })
}
