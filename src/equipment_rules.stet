// What rules.stet asks about the equipment.
part of state

fn has_same_equipment(before: State, after: State) -> Bool {
  after.needle_types.all_changes(before.needle_types, (_, _, _) => false)
    and after.machines.all_changes(before.machines, (_, _, _) => false)
    and after.tolerance == before.tolerance
}

// People know a type by its name, and no comparison can tell every name that looks like another. So
// a type that's added, renamed or removed could make way for an old needle with a shorter length.
fn only_raises_lengths(before: State, after: State) -> Bool {
  after.needle_types.all_changes(before.needle_types, (_, was, now) => {
    (some(earlier), some(later)) = (was, now) else return false
    later.name == earlier.name and later.length >= earlier.length
  })
}

fn fits_no_shorter_needle(before: State, after: State) -> Bool {
  after.machines.all_changes(before.machines, (_, was, now) => {
    earlier = was else return true
    now is some(later)
      and before.needle_types.get(earlier.needle_type_id) is some(old_needle)
      and after.needle_types.get(later.needle_type_id) is some(new_needle)
      and new_needle.length >= old_needle.length
  })
}

fn keeps_fitted_needle_types(before: State, after: State) -> Bool {
  State { needle_types, machines, .. } = after
  machines.all_new_values(before.machines, it => it.needle_type_id, id => needle_types.has(id))
    and needle_types.all_changes(before.needle_types, (id, _, _) => needle_types.has(id))
}

fn takes_no_name_twice(before: State, after: State) -> Bool {
  after.needle_types.all_changes(before.needle_types, (id, _, now) => {
    named = now else return true
    after.needle_types.all().to_list().all(((other_id, other)) => {
      other_id == id or not equipment.are_same_name(other.name, named.name)
    })
  })
}
