// Whether a bundle may move on, and why.
import calls
import server/backend { Now, User }
import ../share/entry { Entry }
import ../share/typing
import ./showing { entry_of, is_true_entry }
import ./state { State, Viewer }

// A bundle isn't saved. It's whatever breakages name its code, oldest first.
pub data Bundle { key code: Text, is_on_hold: Bool, entries: List<Entry> }

pub fn Bundle.new(db: State, viewer: Viewer, code: Str) -> Bundle {
  claim result.code == code and result.is_true_of(db)

  entries =
    db.breakages_of(viewer, code).map(((number, saved)) => entry_of(db, viewer, number, saved))
  Bundle { code, is_on_hold: db.is_on_hold(viewer, code), entries }
}

export query find(user: User, db: State, now: Now, typed: Text) -> Bundle {
  claim succeeds == (db.lets_read(user, now) and typing.tidy_code(typed) is not none)
  claim if succeeds {
    result.code == typing.tidy_code(typed) and result.is_true_of(db)
  }

  // Nobody is told to move a bundle on while a card below the verdict says that it's held.
  claim if succeeds {
    result.is_on_hold == result.entries.any(entry => entry.holds(result.code))
  }

  viewer = db.viewer(user, now)
  code = typing.tidy_code(typed) else fail calls.invalid(typing.code_advice)
  Bundle(db, viewer, code)
}

// Those of a breakage's bundles that are on hold, for it or for any other.
export query held_among(user: User, db: State, now: Now, number: Int) -> List<Text> {
  claim succeeds == (db.lets_read(user, now) and db.saved_breakage(number) is not none)
  claim if succeeds {
    every code: Text {
      result.has(code) == (db.saved_breakage(number)?.names_bundle(code) == true and db.holds(code))
    }
  }

  viewer = db.viewer(user, now)
  named = db.breakage(viewer, number).bundles.map(bundle => bundle.code)
  named.filter(code => db.is_on_hold(viewer, code))
}

// The verdict is the brief's, and the entries are the bundle's breakages, with none left out.
pub spec fn Bundle.is_true_of(self, db: State) -> Bool {
  @is_on_hold == db.holds(@code)
    and every entry in @entries {
      entry.bundles.any(bundle => bundle.code == @code) and is_true_entry(entry, db)
    }
    and every number: Int {
      if db.saved_breakage(number)?.names_bundle(@code) == true {
        @entries.any(entry => entry.number == number)
      }
    }
}
