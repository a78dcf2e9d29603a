// The needle desk, where a breakage and its pieces are recorded.
import calls
import server/backend { Tx }
import ../share/lengths { Mm }
import ../share/nearby_codes { is_bad_code, max_nearby, read_nearby, too_many_nearby }
import ../share/roles { Role }
import ../share/typing
import ./breakage { Breakage, NamedBundle, Note, Piece }
import ./stamp { Stamp }
import ./state { State }

// The desk's form, as it was typed. A blank piece or nearby bundle is a field that wasn't needed.
// The page sends its whole draft, since only then can it tell, after a lost reply and a reload,
// that this was recorded. The defaults are the fields that a new form has.
pub data Slip {
  machine: Text,
  bundle: Text,
  pieces: List<Text> = ["", ""],
  nearby: List<Text> = [""],
  note: Note,
  page_id: Text = "",  // The server ignores this. site/src/plain_http.stet says why it's here.
}

// Returns the new entry's number. The needle and the tolerance are the server's, and not the
// page's.
export mutation record(edit db: State, edit tx: Tx, slip: Slip) -> Int {
  spec entered = slip.pieces.filter_map(typed => typing.read_length(typed))
  spec beside = read_nearby(typing.tidy_code(slip.bundle) else slip.bundle, slip.nearby)
  spec fitted = (old db).needle_at(typing.tidy_code(slip.machine) else slip.machine)

  // Nothing else stops a breakage from being recorded, since that would leave its bundles free.
  claim succeeds
    == ([Role.clerk.rank, Role.officer.rank].has((old tx).role)
      and typing.tidy_code(slip.bundle) is not none
      and slip.pieces.all(typed => typed.is_blank() or typing.read_length(typed) is not none)
      and entered.size <= 30
      and slip.nearby.all(typed => typed.is_blank() or typing.tidy_code(typed) is not none)
      and beside.size <= 20
      and fitted is some(needle)
      and entered.sum(piece => Mm(piece)) <= needle.length + (old db).saved_tolerance())

  // What's saved is what the clerk entered, under the codes that checking the tickets looks up.
  claim if succeeds {
    db.saved_breakage(result) is some(saved)
      and saved.bundles[0].code == typing.tidy_code(slip.bundle)
      and saved.bundles[1..].map(bundle => bundle.code) == beside
      and saved.machine == (typing.tidy_code(slip.machine) else slip.machine)
      and saved.note == slip.note
      and saved.pieces.map(piece => piece.length) == entered
  }

  // With over 2 mm of needle missing, every bundle that was typed is on hold at once, whatever the
  // tolerance.
  claim if succeeds
      and fitted is some(needle)
      and needle.length - entered.sum(piece => Mm(piece)) > 2 {
    typing.tidy_code(slip.bundle) is some(code) and db.holds(code) and every typed in slip.nearby {
      typed.is_blank() or (typing.tidy_code(typed) is some(other) and db.holds(other))
    }
  }

  // Recording a breakage never releases a bundle.
  claim if succeeds {
    every code: Text {
      if (old db).holds(code) { db.holds(code) }
    }
  }

  viewer = state.permit(tx, :work_at_desk)
  code = typing.tidy_code(slip.bundle) else fail calls.invalid(typing.code_advice, field: "bundle")
  if slip.pieces.any(typed => not typed.is_blank() and typing.read_length(typed) is none) {
    fail calls.invalid(typing.length_advice)
  }

  bundles = name_bundles(code, slip.nearby, Stamp(tx))
  pieces = slip.pieces.filter_map(typed => typing.read_length(typed))
  machine = typing.tidy_code(slip.machine) else copy slip.machine
  setup = db.machine(viewer, machine)
    else fail calls.invalid("There's no such machine.", field: "machine")
  if not setup.is_in_use {
    fail calls.invalid(
      "That machine is marked as out of use. Put it back in use under Equipment.",
      field: "machine",
    )
  }

  added = Breakage {
    bundles,
    machine,
    line: setup.line,
    needle: db.needle_type(viewer, setup.needle_type_id),
    tolerance: db.current_tolerance(viewer),
    note: slip.note,
    recorded: Stamp(tx),
    pieces: pieces.map(length => Piece { length, origin: :handed_in, added: Stamp(tx) }),
  }

  prove pieces == entered
  prove added.pieces.size == entered.size
  prove added.pieces.sum(piece => Mm(piece.length)) == entered.sum(piece => Mm(piece))
  prove added.shortfall() == added.needle.length - entered.sum(piece => Mm(piece))
  db.add_breakage(added)
}

fn name_bundles(sewn: Str, typed: [Text], named: Stamp) -> List<NamedBundle> {
  spec beside = read_nearby(sewn, typed)
  claim succeeds
    == (typed.all(it => it.is_blank() or typing.tidy_code(it) is not none) and beside.size <= 20)
  claim if succeeds {
    result.size == 1 + beside.size
      and result[0].code == sewn
      and result[1..].map(bundle => bundle.code) == beside
      and every bundle in result {
        bundle.named == named
          and bundle.search is none
          and (bundle.code == sewn or typing.is_tidy(bundle.code))
      }
  }

  claim if succeeds {
    every text in typed {
      text.is_blank()
        or (typing.tidy_code(text) is some(code) and result.any(bundle => bundle.code == code))
    }
  }

  if typed.any(it => is_bad_code(it)) { fail calls.invalid(typing.code_advice) }
  others = read_nearby(sewn, typed)
  if others.size > max_nearby { fail calls.invalid(too_many_nearby) }
  bundles = [NamedBundle { code: sewn, named }] + others.map(code => NamedBundle { code, named })
  prove every i in 0..beside.size { bundles[i + 1].code == beside[i] }
  prove every code in beside { bundles.any(bundle => bundle.code == code) }
  prove every text in typed {
    if typing.tidy_code(text) is some(code) { code == sewn or beside.has(code) }
  }

  bundles
}
