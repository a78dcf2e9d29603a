// The rules that every change has to follow, whichever mutation or job makes it. A change that
// breaks one saves nothing, and `stet prove` shows that none can.
part of state

pub State is saved_state.Stored {
  keeps_members = true
  keeps_jobs = true
  staff_role = Role.admin.rank  // Only an admin can call an export that takes `Staff`.

  fn rules(before: State, after: State, edit tx: saved_state.Tx) {
    // A new table won't compile until it's listed here.
    State { names, last_days, needle_types, machines, tolerance, breakages, changes } = after
    is_officer = tx.role == Role.officer.rank

    only_own_name = names.all_changes(before.names, (user_id, _, _) => user_id == tx.user_id)
    tx.guard_rule(
      "only an admin can set someone else's name",
      only_own_name or tx.role == Role.admin.rank,
    )

    tx.guard_rule(
      "only an admin can extend an inspector's visit",
      tx.role == Role.admin.rank or last_days.all_changes(before.last_days, (_, _, _) => false),
    )

    changes_no_equipment = needle_types.all_changes(before.needle_types, (_, _, _) => false)
      and machines.all_changes(before.machines, (_, _, _) => false)
      and tolerance == before.tolerance
    kept_read_only = tx.keeps_rule(
      "an inspector changes nothing",
      tx.role != Role.inspector.rank or changes_no_equipment,
    )
    proved require kept_read_only

    // Removing a type counts as lowering it, since it could be added again with any length.
    no_length_lowered = needle_types.all_changes(
      before.needle_types,
      (_, old_needle, new_needle) => {
        earlier = old_needle else return true
        new_needle is some(later) and later.length >= earlier.length
      },
    )
    kept_lengths = tx.keeps_rule(
      "only the compliance officer can lower a needle type's length",
      is_officer or no_length_lowered,
    )
    proved require kept_lengths

    no_shorter_needle = machines.all_changes(before.machines, (_, old_machine, new_machine) => {
      earlier = old_machine else return true
      new_machine is some(later)
        and before.needle_types.get(earlier.needle_type_id) is some(old_needle)
        and needle_types.get(later.needle_type_id) is some(new_needle)
        and new_needle.length >= old_needle.length
    })

    kept_needles = tx.keeps_rule(
      "only the compliance officer can give a machine a shorter needle",
      is_officer or no_shorter_needle,
    )
    proved require kept_needles

    kept_tolerance = tx.keeps_rule(
      "only the compliance officer can change the tolerance",
      is_officer or tolerance == before.tolerance,
    )
    proved require kept_tolerance

    kept_changes_logged = tx.keeps_rule(
      "a change to the equipment is logged",
      changes_no_equipment or changes.size() > before.changes.size(),
    )
    proved require kept_changes_logged

    only_grows = changes.all_changes(before.changes, (_, old_change, new_change) => {
      old_change is none and new_change?.stamp == Stamp(tx)
    })

    kept_changes =
      tx.keeps_rule("the log of changes is only added to, in the caller's name", only_grows)
    proved require kept_changes

    kept_desk = tx.keeps_rule(
      "only a clerk or the compliance officer writes in the log of breakages",
      is_officer
        or tx.role == Role.clerk.rank
        or breakages.all_changes(before.breakages, (_, _, _) => false),
    )
    proved require kept_desk

    kept_searches = tx.keeps_rule(
      "only the compliance officer can sign off a search",
      is_officer
        or breakages.all_changes(before.breakages, (_, was, now) => has_same_search(was, now)),
    )
    proved require kept_searches

    kept_measure = tx.keeps_rule(
      "a breakage is measured against its machine's needle and the factory's tolerance",
      breakages.all_changes(
        before.breakages,
        (_, was, now) => is_measured_fairly(was, now, before),
      ),
    )
    proved require kept_measure

    kept_history = tx.keeps_rule(
      "a breakage is only added to, in the caller's name",
      breakages.all_changes(
        before.breakages,
        (_, was, now) => is_only_added_to(was, now, Stamp(tx)),
      ),
    )
    proved require kept_history
  }

  // These hold of all the rows, and a release tests them on the rows that it starts with.
  fn invariants(before: State, after: State, edit checks: saved_state.Checks) {
    State { needle_types, machines, breakages, .. } = after
    needles_exist = machines.all_new_values(
      before.machines,
      machine => machine.needle_type_id,
      id => needle_types.has(id),
    ) and needle_types.all_changes(before.needle_types, (id, _, _) => needle_types.has(id))
    kept_needles_exist = checks.keeps_rule("a machine's needle type exists", needles_exist)
    proved require kept_needles_exist

    no_surplus =
      breakages.all_changes(before.breakages, (_, _, now) => now?.tally().verdict() != :too_long)
    kept_no_surplus = checks.keeps_rule("the pieces don't add up to more than a needle", no_surplus)
    proved require kept_no_surplus
  }
}
