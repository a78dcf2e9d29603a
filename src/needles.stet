// The needle types, whose lengths the pieces are compared with.
import calls
import unicode
import server/backend { Tx, User }
import ../share/lengths { NeedleLength }
import ./equipment { NeedleName, NeedleType }
import ./state { State, Viewer }

pub data NeedleDetails { name: NeedleName, length: NeedleLength }
pub data ListedNeedle { key id: Text, details: NeedleDetails }

export query list(user: User, db: State) -> List<ListedNeedle> {
  db.all_needle_types(db.viewer(user))
    .map((id, needle) => ListedNeedle { id, details: details_of(needle) })
    .sorted_by(listed => unicode.name_key(listed.details.name))
}

export mutation add(edit db: State, edit tx: Tx, details: NeedleDetails) -> Text {
  viewer = state.permit(tx, :set_up_equipment)
  id = tx.new_id()
  check_name_is_free(db, viewer, id, details.name)
  db.put_needle_type(id, NeedleType { name: details.name, length: details.length })
  id
}

fn details_of(needle: NeedleType) -> NeedleDetails {
  NeedleDetails { name: needle.name, length: needle.length }
}

fn check_name_is_free(db: State, viewer: Viewer, id: Str, name: Str) {
  for other_id, other in db.all_needle_types(viewer) {
    if other_id != id and unicode.name_key(other.name) == unicode.name_key(name) {
      fail calls.invalid("There's already a needle type with that name.", field: "name")
    }
  }
}
