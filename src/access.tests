import calls { Edit }
import server/access_test { Customer }
import server/scenarios { anonymous }
import server/two_worlds
import ./machines
import ./main { play }
import ./nearby
import ./people
import ./pieces
import ./searches
import ./tolerance
import ./report
import ./holds
import ./helpers/accounts { end_of_visit, invited, joined, signed_in }
import ./helpers/factories { add_two_machines }
import ./helpers/records {
  adding_piece, break_needle, first_entry, recording, signing_off, signing_together, striking_out,
}

// Everyone works on the same records, so this tests the roles. It finds each export by itself.
test "each route refuses the roles that may not use it" with scenarios {
  set_time_limit(5m)
  access_test.run(play_with_machines, set_up_users, [:shared("/*")])
}

// This plays a scene twice, changing only the address, and fails if any route then sends an
// outsider something different.
test "only an admin can tell what someone's email address is" with scenarios {
  set_time_limit(5m)
  two_worlds.run(play_with_machines, worlds => {
    (admin, (bo, _)) = (signed_in("admin"), invited("bo", :officer))
    _ = worlds.secretly_either(
      owner: admin,
      outsiders: [bo, anonymous()],
      () => admin.post_call(Server.people.invite("Ann", "ann@example.com", :clerk)),
      () => admin.post_call(Server.people.invite("Ann", "amy@example.com", :clerk)),
    )

    // The test can't make up these writes by itself.
    break_needle(bo, "B-1", [30])
    bo.send(adding_piece(bo, 1))
    bo.send(striking_out(bo, 1))
    bo.send(Server.nearby.add(first_entry(bo, "B-1"), "B-2"))
    bo.send(signing_off(bo, "B-1"))
    _ = bo.send(signing_together(bo))
    _ = bo.send(Server.tolerance.update(Edit.of(0.5, 1)))
  })
}

test "someone whose access has ended can't tell that a needle broke" with scenarios {
  set_time_limit(5m)
  two_worlds.run(play_with_machines, worlds => {
    (dara, (leaver, leaver_id)) = (joined("dara", :clerk), invited("bo", :officer))
    signed_in("admin").send(Server.people.set_disabled(leaver_id, true))
    ingrid = joined("ingrid", :inspector)
    break_needle(dara, "B-1", [30])
    seen = first_entry(ingrid, "B-1")
    scenarios.move_clock(57h)  // Her visit ended an hour ago.
    expect ingrid.send(Server.holds.board()) fails e and e.kind is :forbidden

    // Each world has a write, or the random numbers in later sign-ins' cookies would differ.
    other_write = Server.machines.add("C-01", dara.send(Server.machines.list())[0].details)
    _ = worlds.secretly_either(
      owner: dara,
      outsiders: [ingrid, leaver, anonymous()],
      () => dara.post_call(recording("A-07", "B-1", [30], "Hit the zip")),
      () => dara.post_call(other_write),
    )

    // The test can't make up these writes by itself.
    for outsider in [ingrid, leaver] {
      _ = outsider.post_call(Server.pieces.add(seen, 1, "On the floor"))
      _ = outsider.post_call(Server.pieces.strike_out(seen, 0, "Wrong"))
      _ = outsider.post_call(Server.nearby.add(seen, "B-2"))
      _ = outsider.post_call(Server.searches.sign_off_together(seen, :both, ""))
    }
  })
}

const all_records =
  "/_calls/* except /_calls/account/* /_calls/reset/* /_calls/session /_calls/sign_out"

const only_for_officers = "/_calls/searches/* /_calls/needles/add /_calls/tolerance/update"

// This says what they may use after `except`, so a route that's added later is refused too.
const not_for_inspectors = """
  /_calls/* except /_calls/account/* /_calls/reset/* /_calls/session /_calls/sign_out
  /_calls/needles/list /_calls/machines/list /_calls/tolerance/current /_calls/changes/*
  /_calls/bundles/* /_calls/holds/* /_calls/history/* /_calls/log/* /_calls/report/*
  """

fn play_with_machines(scene: fn()) {
  play(() => {
    add_two_machines(signed_in("admin"))
    scene()
  })
}

// This is called for each of two sets of people, on one server.
fn set_up_users(name: Str) -> Customer {
  (admin, officer) = (signed_in("admin"), joined("officer-{name}", :officer))
  (clerk, inspector) = (joined("clerk-{name}", :clerk), joined("inspector-{name}", :inspector))
  break_needle(clerk, "B-1", [30])
  _ = clerk.send(Server.report.monthly(end_of_visit.year_month()))

  // The test can't make up these calls by itself.
  break_needle(clerk, "S-{name}", [30], ["N-{name}"])
  officer.send(signing_off(officer, "N-{name}"))
  break_needle(clerk, "T-{name}", [30], ["U-{name}"])
  _ = officer.send(signing_together(officer, "T-{name}"))
  allowed = officer.send(Server.tolerance.current())
  _ = officer.send(Server.tolerance.update(Edit.of(allowed, allowed + 0.1)))

  // This inspector has no visit.
  (guest, guest_id) = invited("guest-{name}", :clerk)
  admin.send(Server.people.set_role(guest_id, :inspector))
  (leaver, leaver_id) = invited("left-{name}", :officer)
  admin.send(Server.people.set_disabled(leaver_id, true))
  Customer {
    people: [officer, copy clerk, copy inspector],
    staff: [copy admin],
    staff_only: ["/_calls/people/*"],
    refused: [
      (inspector, not_for_inspectors),
      (clerk, only_for_officers),
      (admin, only_for_officers),
      (guest, all_records),
      (leaver, all_records),
    ],
  }
}
