// The first screen's view of the factory: what's held now, and what has just happened.
import server/backend { Now, User }
import ../share/factory_time
import ./entry { Entry }
import ./state { State }

// `entries` has only the breakages that hold the bundle, and `since` is when the first was
// recorded.
pub data Hold { key bundle: Text, since: Moment, entries: List<Entry> }

// `holds` begins with the longest, and `latest` with the newest.
pub data Board { holds: List<Hold>, breakages_today: Int, latest: List<Entry> }

const latest_count = 6

export query board(user: User, db: State, now: Now) -> Board {
  viewer = db.viewer(user, now)
  var holds = Map<Text, Hold>()
  for (number, saved) in db.holding_breakages(viewer) {
    first = Hold { bundle: saved.bundle, since: saved.recorded.at, entries: [] }
    holds.get_or_insert(saved.bundle, first).entries.push(Entry(db, viewer, number, saved))
  }

  today = factory_time.date(now)
  Board {
    holds: holds.values(),
    breakages_today: db.breakages_between(viewer, today, today).size,
    latest: db.latest_breakages(viewer, latest_count)
      .map(((number, saved)) => Entry(db, viewer, number, saved)),
  }
}
