// The rules that every change has to follow, whichever mutation or job makes it. A change that
// breaks one saves nothing, and `stet prove` shows that none can.
part of state

pub State is saved_state.Stored {
  keeps_members = true
  keeps_jobs = true
  staff_role = Role.admin.rank()  // Only an admin can call an export that takes `Staff`.

  fn rules(before: State, after: State, edit tx: saved_state.Tx) {
    // A new table won't compile until it's listed here.
    State { names, needle_types } = after

    only_own_name = names.all_changes(before.names, (user_id, _, _) => user_id == tx.user_id)
    tx.guard_rule(
      "only an admin can set someone else's name",
      only_own_name or tx.role == Role.admin.rank(),
    )

    changes_no_equipment = needle_types.all_changes(before.needle_types, (_, _, _) => false)
    kept_read_only = tx.keeps_rule(
      "an inspector changes nothing",
      tx.role != Role.inspector.rank() or changes_no_equipment,
    )
    proved require kept_read_only
  }
}
