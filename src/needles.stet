// The needle types, whose lengths the pieces are compared with.
import calls { Edit }
import fields
import unicode
import server/backend { Now, Tx, User }
import ../share/lengths { NeedleLength }
import ./equipment { NeedleName, NeedleType }
import ./state { State, Viewer }

pub data NeedleDetails { name: NeedleName, length: NeedleLength }
pub data ListedNeedle { key id: Text, details: NeedleDetails }

pub NeedleDetails is fields.Fields
pub ListedNeedle is fields.Fields

export query list(user: User, db: State, now: Now) -> List<ListedNeedle> {
  db.all_needle_types(db.viewer(user, now))
    .map((id, needle) => ListedNeedle { id, details: details_of(needle) })
    .sorted_by(listed => unicode.name_key(listed.details.name))
}

export mutation add(edit db: State, edit tx: Tx, details: NeedleDetails) -> Text {
  viewer = state.permit(tx, :name_needle_type)
  id = tx.new_id()
  check_name_is_free(db, viewer, id, details.name)
  db.add_needle_type(tx, id, NeedleType { name: details.name, length: details.length })
  id
}

export mutation update(
  edit db: State,
  edit tx: Tx,
  id: Text,
  change: Edit<NeedleDetails>,
) -> NeedleDetails {
  viewer = state.permit(tx, :set_up_equipment)
  saved = db.needle_type(viewer, id)
  details = change.over(details_of(saved))
  if details.name != saved.name { _ = state.permit(tx, :name_needle_type) }
  if details.length < saved.length { _ = state.permit(tx, :loosen_checks) }
  check_name_is_free(db, viewer, id, details.name)
  db.put_needle_type(tx, id, NeedleType { name: details.name, length: details.length })
  details
}

fn details_of(needle: NeedleType) -> NeedleDetails {
  NeedleDetails { name: needle.name, length: needle.length }
}

fn check_name_is_free(db: State, viewer: Viewer, id: Str, name: Str) {
  for other_id, other in db.all_needle_types(viewer) {
    if other_id != id and equipment.are_same_name(other.name, name) {
      fail calls.invalid("There's already a needle type with that name.", field: "name")
    }
  }
}
