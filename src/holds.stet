// The first screen's view of the factory: what's held now, and what has just happened.
import server/backend { Now, User }
import ../share/entry { Entry }
import ../share/factory_time
import ../share/lengths { Mm }
import ../share/tally { Tally }
import ./breakage { Breakage, NamedBundle }
import ./showing { entry_of, is_true_entry }
import ./state { State, Viewer }

// `since` is the earliest time that one of its causes named the bundle.
pub data Hold { key bundle: Text, since: Moment, causes: List<Cause> }

// A breakage that holds a bundle. A whole Entry would repeat all of its bundles under each of them.
pub data Cause {
  key number: Int,
  sewn_bundle: Text,
  machine: Text,
  line: Text,
  tally: Tally,
  recorded_at: Moment,
  named_at: Moment,
}

// `holds` begins with the longest, and `latest` with the newest.
pub data Board { holds: List<Hold>, breakages_today: Int, latest: List<Entry> }

const latest_count = 6

export query board(user: User, db: State, now: Now) -> Board {
  claim succeeds == db.lets_read(user, now)
  claim if succeeds { are_the_holds(result.holds, db) }
  claim if succeeds {
    every i in 1..result.holds.size { result.holds[i - 1].since <= result.holds[i].since }
  }

  claim if succeeds {
    every entry in result.latest { is_true_entry(entry, db) }
  }

  // The board never disagrees with a check of the bundle's ticket.
  claim if succeeds {
    every code: Text {
      result.holds.any(hold => hold.bundle == code) == db.holds(code)
    }
  }

  viewer = db.viewer(user, now)
  today = factory_time.date(now)
  Board {
    holds: current_holds(db, viewer),
    breakages_today: db.breakages_between(viewer, today, today).size,
    latest: db.latest_breakages(viewer, latest_count)
      .map(((number, saved)) => entry_of(db, viewer, number, saved)),
  }
}

fn current_holds(db: State, viewer: Viewer) -> List<Hold> {
  claim are_the_holds(result, db)
  claim every i in 1..result.size { result[i - 1].since <= result[i].since }

  var holds = Map<Text, Hold>()
  holding = db.holding_breakages(viewer)
  for done, (number, saved) in holding {
    invariant are_true(holds, db)
    invariant every (earlier, row) in holding[..done] {
      every code: Text {
        if row.holds(code) { is_listed(holds, code, earlier) }
      }
    }

    add_holds(edit holds, db, number, saved)
  }

  listed = holds.values()
  prove are_the_holds(listed, db)
  longest_first(listed)
}

fn longest_first(holds: [Hold]) -> List<Hold> {
  claim every hold in result { holds.has(hold) }
  claim every hold in holds { result.has(hold) }
  claim if has_each_bundle_once(holds) { has_each_bundle_once(result) }
  claim every i in 1..result.size { result[i - 1].since <= result[i].since }

  holds.sorted_by(hold => hold.since)
}

fn add_holds(edit holds: Map<Text, Hold>, db: State, number: Int, saved: Breakage) {
  proved require are_true(holds, db) and db.saved_breakage(number) == saved
  claim are_true(holds, db) and keeps_listed(old holds, holds)
  claim every code: Text {
    if saved.holds(code) { is_listed(holds, code, number) }
  }

  for done, bundle in saved.bundles {
    invariant are_true(holds, db) and keeps_listed(old holds, holds)
    invariant every earlier in saved.bundles[..done] {
      if saved.holds(earlier.code) { is_listed(holds, earlier.code, number) }
    }

    if saved.state_of(bundle) is :on_hold {
      add_cause(edit holds, bundle.code, cause_of(number, saved, bundle))
    }
  }
}

fn add_cause(edit holds: Map<Text, Hold>, code: Str, take cause: Cause) {
  edit hold = holds.get_or_insert(code, Hold { bundle: code, since: cause.named_at, causes: [] })
  if cause.named_at < hold.since { hold.since = cause.named_at }
  hold.causes.push(cause)
}

fn cause_of(number: Int, saved: Breakage, bundle: NamedBundle) -> Cause {
  Cause {
    number,
    sewn_bundle: saved.bundles[0].code,
    machine: saved.machine,
    line: saved.line,
    tally: saved.tally(),
    recorded_at: saved.recorded.at,
    named_at: bundle.named.at,
  }
}

// ## What it takes for the board to be true

// Each bundle is there once, and no breakage that holds one is left out.
spec fn are_the_holds(holds: [Hold], db: State) -> Bool {
  every hold in holds { hold.is_true_of(db) }
    and has_each_bundle_once(holds)
    and every number: Int {
      every code: Text {
        if db.saved_breakage(number) is some(saved) and saved.holds(code) {
          holds.any(hold => hold.bundle == code and hold.lists(number))
        }
      }
    }
}

spec fn has_each_bundle_once(holds: [Hold]) -> Bool {
  every i in 0..holds.size {
    every j in 0..i { holds[i].bundle != holds[j].bundle }
  }
}

spec fn Hold.is_true_of(self, db: State) -> Bool {
  @causes.any(cause => cause.named_at == @since)
    and every cause in @causes { @since <= cause.named_at and cause.is_true_of(db, @bundle) }
}

spec fn Cause.is_true_of(self, db: State, code: Str) -> Bool {
  saved = db.saved_breakage(@number) else return false
  saved.holds(code)
    and saved.bundles.any(bundle => bundle.code == code and bundle.named.at == @named_at)
    and (@sewn_bundle, @recorded_at) == (saved.bundles[0].code, saved.recorded.at)
    and (@machine, @line) == (saved.machine, saved.line)
    and (@tally.needle, @tally.tolerance) == (saved.needle.length, saved.tolerance)
    and @tally.needle - @tally.pieces.sum(piece => Mm(piece)) == saved.shortfall()
}

spec fn Hold.lists(self, number: Int) -> Bool { @causes.any(cause => cause.number == number) }

spec fn are_true(holds: Map<Text, Hold>, db: State) -> Bool {
  every code, hold in holds { hold.bundle == code and hold.is_true_of(db) }
}

spec fn is_listed(holds: Map<Text, Hold>, code: Str, number: Int) -> Bool {
  holds.get(code) is some(hold) and hold.lists(number)
}

spec fn keeps_listed(before: Map<Text, Hold>, after: Map<Text, Hold>) -> Bool {
  every code: Text {
    every number: Int {
      if is_listed(before, code, number) { is_listed(after, code, number) }
    }
  }
}
