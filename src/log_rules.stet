// What rules.stet asks about the log of breakages. In each comparison, `was` and `now` are one
// entry before and after a change, and none means that it isn't there.
part of state

fn has_same_breakages(before: State, after: State) -> Bool {
  after.breakages.all_changes(before.breakages, (_, _, _) => false)
}

fn has_same_searches(before: State, after: State) -> Bool {
  after.breakages.all_changes(before.breakages, (_, was, now) => was?.search == now?.search)
}

fn measures_fairly(before: State, after: State) -> Bool {
  after.breakages.all_changes(before.breakages, (_, was, now) => {
    if was is not none { return true }
    added = now else return true
    before.machines.get(added.machine) is some(machine)
      and before.needle_types.get(machine.needle_type_id) == added.needle
      and added.tolerance == before.tolerance
  })
}

fn records_at_working_machines(before: State, after: State) -> Bool {
  after.breakages.all_changes(before.breakages, (_, was, now) => {
    if was is not none { return true }
    added = now else return true
    before.machines.get(added.machine) is some(machine)
      and machine.is_in_use
      and machine.line == added.line
  })
}

fn searches_only_holds(before: State, after: State) -> Bool {
  after.breakages.all_changes(before.breakages, (_, was, now) => {
    was?.search == now?.search or (was is some(earlier) and earlier.holds_bundle())
  })
}

// This covers the change that signs the search too.
fn strikes_nothing_signed_for(before: State, after: State) -> Bool {
  after.breakages.all_changes(before.breakages, (_, was, now) => {
    (some(earlier), some(later)) = (was, now) else return true
    later.search is none or every i in 0..min(earlier.pieces.size, later.pieces.size) {
      later.pieces[i].strike == earlier.pieces[i].strike
        or (earlier.search is not none and earlier.pieces[i].origin is :found_after_search(_))
    }
  })
}

fn gives_true_origins(before: State, after: State) -> Bool {
  after.breakages.all_changes(before.breakages, (_, was, now) => {
    later = now else return true
    earlier = was else return later.pieces.all(piece => piece.origin is :handed_in)
    is_signing = later.search != earlier.search
    every i in earlier.pieces.size..later.pieces.size {
      match later.pieces[i].origin {
        :handed_in => false
        :found_later(_) => later.search is none
        :found_in_search => is_signing
        :found_after_search(_) => earlier.search is not none
      }
    }
  })
}

fn only_adds_to_breakages(before: State, after: State, stamp: Stamp) -> Bool {
  after.breakages.all_changes(before.breakages, (_, was, now) => is_only_added_to(was, now, stamp))
}

// `stamp` is the caller's, which has to be on whatever is new.
fn is_only_added_to(was: Breakage?, now: Breakage?, stamp: Stamp) -> Bool {
  later = now else return false
  earlier = was else return later.recorded == stamp
    and later.search is none
    and pieces_are_kept([], later.pieces, stamp)

  later == Breakage { ..earlier, pieces: later.pieces, search: later.search }
    and pieces_are_kept(earlier.pieces, later.pieces, stamp)
    and (later.search == earlier.search
      or (earlier.search is none and later.search?.signed == stamp))
}

fn pieces_are_kept(earlier: [Piece], later: [Piece], stamp: Stamp) -> Bool {
  later.size >= earlier.size
    and every i in 0..earlier.size { piece_is_kept(earlier[i], later[i], stamp) }
    and later[earlier.size..].all(piece => piece.added == stamp and piece.strike is none)
}

// All that can happen to a piece is that it's struck out, once.
fn piece_is_kept(earlier: Piece, later: Piece, stamp: Stamp) -> Bool {
  later == earlier
    or (earlier.strike is none
      and later.strike?.stamp == stamp
      and later == Piece { ..earlier, strike: later.strike })
}
