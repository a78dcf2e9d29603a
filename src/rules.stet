// The rules that every change has to follow, whichever mutation or job makes it. A change that
// breaks one saves nothing. For each `keeps_rule`, `stet prove` also shows that no change can.
part of state

pub State is saved_state.Stored {
  keeps_members = true
  keeps_jobs = true
  staff_role = Role.admin.rank  // Only an admin can call an export that takes `Staff`.

  fn rules(before: State, after: State, edit tx: saved_state.Tx) {
    // A new table won't compile until it's listed here.
    State {
      names,
      numbers,
      last_days,
      tolerance,
      changes: _,
      needle_types: _,
      machines: _,
      breakages: _,
    } = after

    is_admin = tx.role == Role.admin.rank
    is_officer = tx.role == Role.officer.rank
    is_clerk = tx.role == Role.clerk.rank

    // ## People

    same_names = names.all_changes(before.names, (_, _, _) => false)
    kept_naming = tx.keeps_rule("only an admin can set a name", is_admin or same_names)
    proved require kept_naming

    kept_authors = tx.keeps_rule(
      "a name that's in the history is never changed or removed",
      keeps_authors_names(before, after),
    )
    proved require kept_authors

    kept_numbers = tx.keeps_rule(
      "an account's number is never changed or removed",
      numbers.all_old_rows(before.numbers, _ => false),
    )
    proved require kept_numbers

    kept_numbering = tx.keeps_rule(
      "an account that's given a name has a number",
      names.all_changes(before.names, (user_id, _, now) => now is none or numbers.has(user_id)),
    )
    proved require kept_numbering

    // A proof can't see that every account was given a name, so this is only checked.
    tx.guard_rule(
      "whoever writes in the history has a name",
      names.has(tx.user_id) or has_same_history(before, after),
    )

    same_visits = last_days.all_changes(before.last_days, (_, _, _) => false)
    kept_visits =
      tx.keeps_rule("only an admin can extend an inspector's visit", is_admin or same_visits)
    proved require kept_visits

    // ## Equipment

    kept_equipment = tx.keeps_rule(
      "an inspector can't change the equipment",
      is_admin or is_officer or is_clerk or has_same_equipment(before, after),
    )
    proved require kept_equipment

    kept_lengths = tx.keeps_rule(
      "only the compliance officer can lower a needle type's length, or add, rename or remove one",
      is_officer or only_raises_lengths(before, after),
    )
    proved require kept_lengths

    kept_needles = tx.keeps_rule(
      "only the compliance officer can give a machine a shorter needle",
      is_officer or fits_no_shorter_needle(before, after),
    )
    proved require kept_needles

    kept_tolerance = tx.keeps_rule(
      "only the compliance officer can change the tolerance",
      is_officer or tolerance == before.tolerance,
    )
    proved require kept_tolerance

    kept_codes = tx.keeps_rule(
      "a machine is never removed",
      after.machines.all_changes(before.machines, (_, _, now) => now is not none),
    )
    proved require kept_codes

    tx.guard_rule("no two needle types have the same name", takes_no_name_twice(before, after))

    // ## The log of changes

    kept_logging = tx.keeps_rule(
      "a change to the equipment is logged, with what it was and what it is now",
      logs_equipment(before, after),
    )
    proved require kept_logging

    kept_truth =
      tx.keeps_rule("what's logged about the equipment is true", logs_nothing_false(before, after))
    proved require kept_truth

    kept_marks = tx.keeps_rule(
      "a new machine is marked just if it has less than the longest needle, and isn't the officer's",
      marks_short_machines(before, after, is_officer),
    )
    proved require kept_marks

    kept_visit_log =
      tx.keeps_rule("a change to an inspector's last day is logged", logs_visits(before, after))
    proved require kept_visit_log

    // Roles aren't in the State. This checks them, and people.stet has their proofs.
    given = tx.members.new_roles()
    has_fair_roles = given.is_empty() or (is_admin and logs_roles(before, after, given))
    tx.guard_rule("only an admin can give a role, and it's logged", has_fair_roles)

    kept_changes = tx.keeps_rule(
      "the log of changes is only added to, in the caller's name",
      only_adds_changes(before, after, Stamp(tx)),
    )
    proved require kept_changes

    // ## Breakages

    kept_desk = tx.keeps_rule(
      "only a clerk or the compliance officer writes in the log of breakages",
      is_officer or is_clerk or has_same_breakages(before, after),
    )
    proved require kept_desk

    kept_searches = tx.keeps_rule(
      "only the compliance officer can sign off a search",
      is_officer or has_same_searches(before, after),
    )
    proved require kept_searches

    kept_measure = tx.keeps_rule(
      "a breakage is measured against its machine's needle and the factory's tolerance",
      measures_fairly(before, after),
    )
    proved require kept_measure

    kept_released = tx.keeps_rule(
      "a breakage never again holds a bundle that was searched for it",
      holds_no_searched_bundle(before, after),
    )
    proved require kept_released

    kept_history = tx.keeps_rule(
      "a breakage is only added to, in the caller's name",
      only_adds_to_breakages(before, after, Stamp(tx)),
    )
    proved require kept_history

    kept_machine = tx.keeps_rule(
      "a breakage is recorded at a machine that's in use, on that machine's line",
      records_at_working_machines(before, after),
    )
    proved require kept_machine

    kept_purpose = tx.keeps_rule(
      "a search is only signed on a breakage that holds its bundle",
      searches_only_holds(before, after),
    )
    proved require kept_purpose

    kept_strikes = tx.keeps_rule(
      "a piece that a search was signed with is never struck out",
      strikes_nothing_signed_for(before, after),
    )
    proved require kept_strikes

    kept_origins = tx.keeps_rule(
      "a piece says truly whether it was handed in, or found before, in or after the search",
      gives_true_origins(before, after),
    )
    proved require kept_origins
  }

  // These hold of all the rows, and a release tests them on the rows that it starts with.
  fn invariants(before: State, after: State, edit checks: saved_state.Checks) {
    kept_apart = checks.keeps_rule(
      "no two accounts have the same number",
      takes_no_number_twice(before, after),
    )
    proved require kept_apart

    kept_types =
      checks.keeps_rule("a machine's needle type exists", keeps_fitted_needle_types(before, after))
    proved require kept_types

    no_surplus = after.breakages.all_changes(
      before.breakages,
      (_, _, now) => now?.tally().verdict() != :too_long,
    )
    kept_totals = checks.keeps_rule("the pieces don't add up to more than a needle", no_surplus)
    proved require kept_totals

    few_pieces =
      after.breakages.all_changes(before.breakages, (_, _, now) => (now?.pieces.size else 0) <= 30)
    kept_count = checks.keeps_rule("a breakage has at most 30 pieces", few_pieces)
    proved require kept_count

    // A hold is looked up by the tidy form of what's typed, so any other would never be found.
    tidy_bundles =
      after.breakages.all_changes(before.breakages, (_, was, now) => adds_tidy_codes(was, now))
    kept_bundles = checks.keeps_rule("a breakage is saved under a tidy code", tidy_bundles)
    proved require kept_bundles

    tidy_machines = after.machines.all_changes(
      before.machines,
      (code, was, _) => was is not none or is_own_code(code),
    )
    kept_machines = checks.keeps_rule("a machine is saved under a tidy code", tidy_machines)
    proved require kept_machines
  }
}

fn adds_tidy_codes(was: Breakage?, now: Breakage?) -> Bool {
  later = now else return true
  every i in 0..later.bundles.size {
    code = later.bundles[i].code
    (was is some(earlier) and earlier.bundles.get(i)?.code == code) or is_own_code(code)
  }
}

// Whether typing this code leads to it.
fn is_own_code(code: Text) -> Bool { typing.tidy_code(code) == code }
