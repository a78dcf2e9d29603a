// Whether a bundle may move on, and why.
import calls
import server/backend { Now, User }
import ../share/typing
import ./entry { Entry }
import ./state { State, Viewer }

// A bundle isn't saved. It's whatever breakages name its code, oldest first.
pub data Bundle { key code: Text, is_on_hold: Bool, entries: List<Entry> }

pub fn Bundle.new(db: State, viewer: Viewer, code: Str) -> Bundle {
  entries = db.breakages_of(viewer, code).map(((number, saved)) => Entry(db, viewer, number, saved))
  Bundle { code, is_on_hold: db.is_on_hold(viewer, code), entries }
}

export query find(user: User, db: State, now: Now, typed: Text) -> Bundle {
  viewer = db.viewer(user, now)
  code = typing.tidy_code(typed) else fail calls.invalid(typing.code_advice)
  Bundle(db, viewer, code)
}
