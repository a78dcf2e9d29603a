// What rules.stet asks about the log of breakages. In each comparison, `was` and `now` are one
// entry before and after a change, and none means that it isn't there.
part of state

fn has_same_breakages(before: State, after: State) -> Bool {
  after.breakages.all_changes(before.breakages, (_, _, _) => false)
}

fn has_same_searches(before: State, after: State) -> Bool {
  after.breakages.all_changes(before.breakages, (_, was, now) => was?.search == now?.search)
}

fn measures_fairly(before: State, after: State) -> Bool {
  after.breakages.all_changes(before.breakages, (_, was, now) => {
    if was is not none { return true }
    added = now else return true
    before.machines.get(added.machine) is some(machine)
      and before.needle_types.get(machine.needle_type_id) == added.needle
      and added.tolerance == before.tolerance
  })
}

fn only_adds_to_breakages(before: State, after: State, stamp: Stamp) -> Bool {
  after.breakages.all_changes(before.breakages, (_, was, now) => is_only_added_to(was, now, stamp))
}

// `stamp` is the caller's, which has to be on whatever is new.
fn is_only_added_to(was: Breakage?, now: Breakage?, stamp: Stamp) -> Bool {
  later = now else return false
  earlier = was else return later.recorded == stamp
    and later.search is none
    and pieces_are_kept([], later.pieces, stamp)

  later == Breakage { ..earlier, pieces: later.pieces, search: later.search }
    and pieces_are_kept(earlier.pieces, later.pieces, stamp)
    and (later.search == earlier.search
      or (earlier.search is none and later.search?.signed == stamp))
}

fn pieces_are_kept(earlier: [Piece], later: [Piece], stamp: Stamp) -> Bool {
  later.size >= earlier.size
    and every i in 0..earlier.size { piece_is_kept(earlier[i], later[i], stamp) }
    and later[earlier.size..].all(piece => piece.added == stamp and piece.strike is none)
}

// All that can happen to a piece is that it's struck out, once.
fn piece_is_kept(earlier: Piece, later: Piece, stamp: Stamp) -> Bool {
  later == earlier
    or (earlier.strike is none
      and later.strike?.stamp == stamp
      and later == Piece { ..earlier, strike: later.strike })
}
