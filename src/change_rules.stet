// What rules.stet asks about the log of changes.
part of state

fn only_adds_changes(before: State, after: State, stamp: Stamp) -> Bool {
  after.changes.all_changes(before.changes, (_, was, now) => was is none and now?.stamp == stamp)
}

// Whether this change adds an entry that says `what`.
fn logs(before: State, after: State, what: Altered) -> Bool {
  not after.changes.all_changes(before.changes, (_, _, now) => now?.what != what)
}

fn logs_equipment(before: State, after: State) -> Bool {
  after.needle_types.all_changes(before.needle_types, (_, was, now) => {
    now is some(later) and logs(before, after, :needle_type(was, later))
  })
    and after.machines.all_changes(before.machines, (code, _, _) => {
      machine_entry(before, after, code) is some(what) and logs(before, after, what)
    })
    and (after.tolerance == before.tolerance
      or logs(before, after, :tolerance(before.tolerance, after.tolerance)))
}

// Taking the last day away is part of withdrawing an invitation.
fn logs_visits(before: State, after: State) -> Bool {
  after.last_days.all_changes(before.last_days, (user_id, _, now) => {
    match now {
      some(last_day) => logs(before, after, :person(after.who(user_id), :may_read_until(last_day)))
      none => logs(before, after, :person(before.who(user_id), :withdrawn))
    }
  })
}

fn logs_roles(before: State, after: State, given: [members.NewRole]) -> Bool {
  given.all(it => {
    (who, role) = (after.who(it.id), roles.with_rank(it.role))
    logs(before, after, :person(who, :given_role(role)))
      or logs(before, after, :person(who, :invited(role)))
  })
}

fn logs_nothing_false(before: State, after: State) -> Bool {
  after.changes.all_changes(before.changes, (_, _, entry) => {
    added = entry else return true
    match added.what {
      :needle_type(was, now) => not after.needle_types.all_changes(
        before.needle_types,
        (_, earlier, later) => earlier != was or later != now,
      )
      :machine(code, _, _) => machine_entry(before, after, code) == added.what
      :tolerance(was, now) => was == before.tolerance and now == after.tolerance
      :person(_, _) => true
    }
  })
}

fn marks_short_machines(before: State, after: State, is_officer: Bool) -> Bool {
  after.changes.all_changes(before.changes, (_, _, entry) => {
    added = entry else return true
    :machine(_, none, now) = added.what else return not added.adds_short_machine
    is_longest = before.needle_types.all().values().all(it => it.length <= now.needle.length)
    added.adds_short_machine != (is_officer or is_longest)
  })
}

// What the log should say about this machine.
fn machine_entry(before: State, after: State, code: Str) -> Altered? {
  some(:machine(code, setup_in(before, code), try setup_in(after, code)))
}

// This doesn't use `setup_of`, so that a slip there breaks the rule.
fn setup_in(db: State, code: Str) -> Setup? {
  Machine { line, needle_type_id, is_in_use } = try db.machines.get(code)
  Setup { line, needle: try db.needle_types.get(needle_type_id), is_in_use }
}
