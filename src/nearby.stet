// Naming another nearby bundle, after its breakage has been recorded.
import calls { Seen }
import server/backend { Tx }
import ../share/entry { Entry }
import ../share/nearby_codes { max_nearby, too_many_nearby }
import ../share/typing
import ./breakage { NamedBundle }
import ./breakage_saves { as_seen, changes_only }
import ./showing { is_true_entry }
import ./stamp { Stamp }
import ./state { State }

// Adding a bundle that the breakage already has changes nothing.
export mutation add(edit db: State, edit tx: Tx, seen: Seen<Entry>, bundle: Text) {
  claim if succeeds {
    is_true_entry(seen.value, old db) and changes_only(old db, db, seen.value.number)
  }

  claim if succeeds {
    typing.tidy_code(bundle) is some(code)
      and (old db).saved_breakage(seen.value.number) is some(earlier)
      and db.saved_breakage(seen.value.number) is some(later)
      and if earlier.names_bundle(code) {
        later == earlier
      } else {
        later.bundles == earlier.bundles + [NamedBundle { code, named: Stamp(tx) }]
          and later.pieces == earlier.pieces
          and (earlier.shortfall() <= earlier.tolerance or db.holds(code))
      }
  }

  // It releases nothing, and holds no bundle but this one.
  claim if succeeds {
    every code: Text {
      db.holds(code) == (old db).holds(code)
        or (db.holds(code) and code == typing.tidy_code(bundle))
    }
  }

  viewer = state.permit(tx, :work_at_desk)
  code = typing.tidy_code(bundle) else fail calls.invalid(typing.code_advice, field: "bundle")
  var saved = as_seen(db, viewer, seen)
  if saved.bundles.any(it => it.code == code) { return }
  if saved.bundles.size - 1 >= max_nearby { fail calls.invalid(too_many_nearby) }

  saved.bundles.push(NamedBundle { code, named: Stamp(tx) })
  db.put_breakage(seen.value.number, saved)
}
