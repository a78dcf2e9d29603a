// What rules.stet asks about the log of breakages. In each comparison, `was` and `now` are one
// entry before and after a change, and none means that it isn't there.
part of state

fn has_same_breakages(before: State, after: State) -> Bool {
  after.breakages.all_changes(before.breakages, (_, _, _) => false)
}

fn has_same_searches(before: State, after: State) -> Bool {
  after.breakages.all_changes(before.breakages, (_, was, now) => keeps_searches(was, now))
}

fn keeps_searches(was: Breakage?, now: Breakage?) -> Bool {
  count = max(was?.bundles.size else 0, now?.bundles.size else 0)
  every i in 0..count { search_at(was, i) == search_at(now, i) }
}

// It's none if that bundle isn't searched, or isn't there.
fn search_at(saved: Breakage?, index: Int) -> Search? {
  breakage = try saved
  (try breakage.bundles.get(index)).search
}

fn measures_fairly(before: State, after: State) -> Bool {
  after.breakages.all_changes(before.breakages, (_, was, now) => {
    if was is not none { return true }
    added = now else return true
    before.machines.get(added.machine) is some(machine)
      and before.needle_types.get(machine.needle_type_id) == added.needle
      and added.tolerance == before.tolerance
  })
}

fn records_at_working_machines(before: State, after: State) -> Bool {
  after.breakages.all_changes(before.breakages, (_, was, now) => {
    if was is not none { return true }
    added = now else return true
    before.machines.get(added.machine) is some(machine)
      and machine.is_in_use
      and machine.line == added.line
  })
}

fn searches_only_holds(before: State, after: State) -> Bool {
  after.breakages.all_changes(before.breakages, (_, was, now) => {
    later = now else return true
    every i in 0..later.bundles.size {
      later.bundles[i].search == search_at(was, i)
        or (was is some(earlier) and earlier.holds_bundle(later.bundles[i].code))
    }
  })
}

fn holds_no_searched_bundle(before: State, after: State) -> Bool {
  after.breakages.all_changes(before.breakages, (_, was, now) => {
    (some(earlier), some(later)) = (was, now) else return true
    earlier.bundles.all(bundle => bundle.search is none or not later.holds_bundle(bundle.code))
  })
}

// This covers the change that signs a search too.
fn strikes_nothing_signed_for(before: State, after: State) -> Bool {
  after.breakages.all_changes(before.breakages, (_, was, now) => {
    (some(earlier), some(later)) = (was, now) else return true
    every i in 0..min(earlier.pieces.size, later.pieces.size) {
      later.pieces[i].strike == earlier.pieces[i].strike
        or later.bundles.all(bundle => (bundle.search?.piece_count else 0) <= i)
    }
  })
}

fn gives_true_origins(before: State, after: State) -> Bool {
  after.breakages.all_changes(before.breakages, (_, was, now) => {
    later = now else return true
    earlier = was else return later.pieces.all(piece => piece.origin is :handed_in)
    every i in earlier.pieces.size..later.pieces.size {
      match later.pieces[i].origin {
        :handed_in => false
        :found_later(_) => later.bundles.all(bundle => bundle.search is none)
        :found_in_search(code) => is_searched_in(later, code) and not is_searched_in(earlier, code)
        :found_after_search(_) => earlier.bundles.any(bundle => bundle.search is not none)
      }
    }
  })
}

fn is_searched_in(saved: Breakage, code: Str) -> Bool {
  saved.bundles.any(bundle => bundle.code == code and bundle.search is not none)
}

fn only_adds_to_breakages(before: State, after: State, stamp: Stamp) -> Bool {
  after.breakages.all_changes(before.breakages, (_, was, now) => is_only_added_to(was, now, stamp))
}

// `stamp` is the caller's, which has to be on whatever is new.
fn is_only_added_to(was: Breakage?, now: Breakage?, stamp: Stamp) -> Bool {
  later = now else return false
  earlier = was
    else return later.recorded == stamp
      and bundles_are_kept([], later, stamp)
      and pieces_are_kept([], later.pieces, stamp)

  later == Breakage { ..earlier, bundles: later.bundles, pieces: later.pieces }
    and bundles_are_kept(earlier.bundles, later, stamp)
    and pieces_are_kept(earlier.pieces, later.pieces, stamp)
}

fn bundles_are_kept(earlier: [NamedBundle], later: Breakage, stamp: Stamp) -> Bool {
  later.bundles.size >= earlier.size
    and every i in 0..earlier.size {
      bundle_is_kept(earlier[i], later.bundles[i], later.pieces.size, stamp)
    }
    and every i in earlier.size..later.bundles.size {
      later.bundles[i].named == stamp and later.bundles[i].search is none
    }
}

// All that can happen to a bundle is that it's searched, once, with every piece that's then there.
fn bundle_is_kept(
  earlier: NamedBundle,
  later: NamedBundle,
  piece_count: Int,
  stamp: Stamp,
) -> Bool {
  later == earlier
    or (earlier.search is none
      and later.search is some(search)
      and (search.signed, search.piece_count) == (stamp, piece_count)
      and later == NamedBundle { ..earlier, search })
}

fn pieces_are_kept(earlier: [Piece], later: [Piece], stamp: Stamp) -> Bool {
  later.size >= earlier.size
    and every i in 0..earlier.size { piece_is_kept(earlier[i], later[i], stamp) }
    and later[earlier.size..].all(piece => piece.added == stamp and piece.strike is none)
}

// All that can happen to a piece is that it's struck out, once.
fn piece_is_kept(earlier: Piece, later: Piece, stamp: Stamp) -> Bool {
  later == earlier
    or (earlier.strike is none
      and later.strike?.stamp == stamp
      and later == Piece { ..earlier, strike: later.strike })
}
