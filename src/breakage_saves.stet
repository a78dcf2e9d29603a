// What every save on one breakage shares. Each takes the entry as its caller saw it, so that two
// people who enter the same piece can't count it twice.
import calls { Seen }
import ../share/entry { Entry }
import ./breakage { Breakage }
import ./showing { entry_of }
import ./state { State, Viewer }

// Returns the saved breakage, or refuses the save if that has changed since it was seen.
pub fn as_seen(db: State, viewer: Viewer, seen: Seen<Entry>) -> Breakage {
  number = seen.value.number
  saved = db.breakage(viewer, number)
  seen.check_unchanged(entry_of(db, viewer, number, saved))
  saved
}

pub spec fn changes_only(before: State, after: State, number: Int) -> Bool {
  every other: Int {
    other == number or after.saved_breakage(other) == before.saved_breakage(other)
  }
}
