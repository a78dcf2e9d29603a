// The Changes screen, which reads the log of changes. logged_change.stet has its entries.
import fields
import server/backend { Now, User }
import ./state { State }

pub data ListedChange { key number: Int, at: Moment, who: Text, what: Text, loosens_a_check: Bool }

pub ListedChange is fields.Fields

export query list(user: User, db: State, now: Now) -> List<ListedChange> {
  viewer = db.viewer(user, now)
  db.all_changes(viewer).map((number, change) => ListedChange {
    number,
    at: change.stamp.at,
    who: db.who_is(viewer, change.stamp.user_id).label(),
    what: change.what.sentence(),
    loosens_a_check: change.loosens_a_check(),
  })
}
