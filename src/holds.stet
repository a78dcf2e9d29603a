// The first screen's view of the factory: what's held now, and what has just happened.
import server/backend { Now, User }
import ../share/factory_time
import ./entry { Entry }
import ./state { State, Viewer }

// `entries` has only the breakages that hold the bundle, and `since` is when the first was
// recorded.
pub data Hold { key bundle: Text, since: Moment, entries: List<Entry> }

// `holds` begins with the longest, and `latest` with the newest.
pub data Board { holds: List<Hold>, breakages_today: Int, latest: List<Entry> }

const latest_count = 6

export query board(user: User, db: State, now: Now) -> Board {
  claim succeeds == db.lets_read(user, now)
  claim if succeeds { are_the_holds(result.holds, db) }
  claim if succeeds {
    every entry in result.latest { entry.is_true_of(db) }
  }

  // The board never disagrees with a check of the bundle's ticket.
  claim if succeeds {
    every code: Text {
      result.holds.any(hold => hold.bundle == code) == db.holds(code)
    }
  }

  viewer = db.viewer(user, now)
  today = factory_time.date(now)
  Board {
    holds: current_holds(db, viewer),
    breakages_today: db.breakages_between(viewer, today, today).size,
    latest: db.latest_breakages(viewer, latest_count)
      .map(((number, saved)) => Entry(db, viewer, number, saved)),
  }
}

fn current_holds(db: State, viewer: Viewer) -> List<Hold> {
  claim are_the_holds(result, db)

  var holds = Map<Text, Hold>()
  holding = db.holding_breakages(viewer)
  for done, (number, saved) in holding {
    invariant every code, hold in holds { hold.bundle == code and hold.is_true_of(db) }
    invariant every (earlier, row) in holding[..done] {
      holds.get(row.bundles[0].code) is some(hold) and hold.lists(earlier)
    }

    first = Hold { bundle: saved.bundles[0].code, since: saved.recorded.at, entries: [] }
    holds.get_or_insert(saved.bundles[0].code, first).entries.push(Entry(db, viewer, number, saved))
  }

  holds.values()
}

// ## What it takes for the board to be true

// Each bundle is there once, and no breakage that holds one is left out.
spec fn are_the_holds(holds: [Hold], db: State) -> Bool {
  every hold in holds { hold.is_true_of(db) }
    and every i in 0..holds.size {
      every j in 0..i { holds[i].bundle != holds[j].bundle }
    }
    and every number: Int {
      if db.saved_breakage(number) is some(saved) and saved.holds_any() {
        holds.any(hold => hold.bundle == saved.bundles[0].code and hold.lists(number))
      }
    }
}

spec fn Hold.is_true_of(self, db: State) -> Bool {
  @entries.size > 0
    and @since == @entries[0].recorded.at
    and every entry in @entries { entry.holds(@bundle) and entry.is_true_of(db) }
}

spec fn Hold.lists(self, number: Int) -> Bool { @entries.any(entry => entry.number == number) }
