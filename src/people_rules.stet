// What rules.stet asks about people.
part of state

fn keeps_authors_names(before: State, after: State) -> Bool {
  after.names.all_changes(before.names, (user_id, was, _) => {
    was is none or not before.has_entry_by(user_id)
  })
}

fn takes_no_number_twice(before: State, after: State) -> Bool {
  after.numbers.all_changes(before.numbers, (user_id, _, now) => {
    after.numbers.all().to_list().all(((other_id, other)) => other_id == user_id or other != now)
  })
}

// This reads the whole history, but only when an invitation is sent again or withdrawn.
fn State.has_entry_by(self, user_id: Str) -> Bool {
  spec in_breakages = any number: Int { @breakages.row(number)?.names_person(user_id) == true }
  spec in_changes = any number: Int { @changes.row(number)?.stamp.user_id == user_id }
  claim result == (in_breakages or in_changes)

  @breakages.all().values().any(saved => saved.names_person(user_id))
    or @changes.all().values().any(change => change.stamp.user_id == user_id)
}

fn has_same_history(before: State, after: State) -> Bool {
  has_same_breakages(before, after)
    and after.changes.all_changes(before.changes, (_, _, _) => false)
}
