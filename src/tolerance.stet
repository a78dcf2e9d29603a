// How far short of a whole needle the pieces may be before a bundle is held.
import calls { Edit }
import server/backend { Now, Tx, User }
import ../share/lengths { Tolerance }
import ./state { State }

export query current(user: User, db: State, now: Now) -> Tolerance {
  db.current_tolerance(db.viewer(user, now))
}

export mutation update(edit db: State, edit tx: Tx, change: Edit<Tolerance>) -> Tolerance {
  viewer = state.permit(tx, :loosen_checks)
  tolerance = change.over(db.current_tolerance(viewer))
  db.set_tolerance(tx, tolerance)
  tolerance
}
