import tasks
import test_tabs { css }
import server/scenarios { TestClient, anonymous, checkpoint, kill, start, wait }
import ./account
import ./main { play }
import ./people
import ./reset
import ../share/roles { Role }
import ./changes
import ./holds
import ./helpers/accounts { end_of_visit, id_of, invited, joined, mailed_code, signed_in }

const admin_added = "Added Admin (no. 1) as admin, from the server's settings"

fn listed(admin: TestClient) -> List<Text> {
  admin.send(Server.people.list()).map(person => person.who.label())
}

test "an admin invites someone as an admin, demotes them, and disables them"
    with scenarios, test_tabs {
  play(() => {
    (office, since) = (signed_in("admin").open_tab("/account"), checkpoint())
    office.click("People")
    office.click("Invite someone")
    office.type("Their name", "ann")
    office.type("Their email", "ann@example.com")
    office.type("Their role", "Admin")
    office.click("Invite")
    anonymous().send(Server.reset.set_password(mailed_code("ann", since), "a-password"))

    ann = signed_in("ann")
    expect ann.send(Server.people.list()).size == 2
    office.click("Change ann@example.com")
    office.click("Make clerk")
    office.click("Change the role")
    expect ann.send(Server.people.list()) fails e and e.kind is :forbidden
    office.click("Change ann@example.com")
    office.click("Disable")
    expect ann.send(Server.people.list()) fails e and e.kind is :signed_out
    expect office.texts(css(".people .badge")) == ["Admin", "Clerk", "Disabled"]

    office.click("Changes")
    expect office.texts(css(".change")) == [
      "Disabled the account of ann (no. 2)",
      "Changed the role of ann (no. 2) to clerk",
      "Invited ann (no. 2) as admin",
      admin_added,
    ]
  })
}

test "an invitation that's withdrawn stays in the log of changes" with scenarios {
  play(() => {
    admin = signed_in("admin")
    admin.send(Server.people.invite("Ann", "ann@example.com", :officer))
    admin.send(Server.people.withdraw(id_of(admin, "ann")))
    expect admin.send(Server.changes.list()).map(change => change.what) == [
      admin_added,
      "Invited Ann (no. 2) as compliance officer",
      "Withdrew the invitation to Ann (no. 2)",
    ]
  })
}

test "inviting someone again corrects their name, but not once they've joined" with scenarios {
  play(() => {
    (admin, _) = (signed_in("admin"), joined("bo", :clerk))
    for name in ["Anne", "Ann"] {
      admin.send(Server.people.invite(name, "ann@example.com", :clerk))
    }

    expect admin.send(Server.people.invite("Sokha", "bo@example.com", :clerk)) fails e
      and e.code == "taken"
    expect admin.send(Server.people.withdraw(id_of(admin, "bo"))) fails e and e.code == "in_use"
    expect listed(admin) == ["Admin (no. 1)", "bo (no. 2)", "Ann (no. 3)"]
  })
}

test "only an admin can see people's addresses, invite someone or change an account"
    with scenarios {
  play(() => {
    ((ann, ann_id), (_, bo_id)) =
      (invited("ann", each(:inspector, :clerk, :officer)), invited("bo", :clerk))
    expect ann.send(Server.people.list()) fails e and e.kind is :forbidden
    inviting = Server.people.invite("cy", "cy@example.com", :officer)
    expect ann.send(inviting) fails e and e.kind is :forbidden
    expect ann.send(Server.people.set_role(ann_id, :officer)) fails e and e.kind is :forbidden
    expect ann.send(Server.people.set_disabled(bo_id, true)) fails e and e.kind is :forbidden
  })
}

test "an admin can disable another, even the first, but not themselves" with scenarios {
  play(() => {
    ((ann, ann_id), first) = (invited("ann", :admin), signed_in("admin"))
    ann.send(Server.people.set_disabled(id_of(ann, "admin"), true))
    expect first.send(Server.people.list()) fails e and e.kind is :signed_out
    expect ann.send(Server.people.set_disabled(ann_id, true)) fails e and e.kind is :forbidden
  })
}

test "someone who is enabled again can sign in, and both changes are logged" with scenarios {
  play(() => {
    (admin, (_, ann_id)) = (signed_in("admin"), invited("ann", :clerk))
    admin.send(Server.people.set_disabled(ann_id, true))
    expect anonymous().send(Server.account.sign_in("ann@example.com", "a-password")) fails e
      and e.kind is :forbidden
    admin.send(Server.people.set_disabled(ann_id, false))
    expect signed_in("ann").send(Server.changes.list()).map(change => change.what) == [
      admin_added,
      "Invited ann (no. 2) as clerk",
      "Disabled the account of ann (no. 2)",
      "Enabled the account of ann (no. 2)",
    ]
  })
}

test "an inspector keeps their last day through a spell in another role" with scenarios {
  play(() => {
    (admin, (_, ann_id)) = (signed_in("admin"), invited("ann", :inspector))
    for role in [Role.clerk, :inspector] { admin.send(Server.people.set_role(ann_id, role)) }
    expect signed_in("ann").send(Server.holds.board()).holds.is_empty()
    wait(56h + 1m)  // It's now just past midnight on 4 March.
    expect signed_in("ann").send(Server.holds.board()) fails e and e.kind is :forbidden
  })
}

test "an inspector reads until midnight on their last day, and again if it's extended"
    with scenarios, test_tabs {
  play(() => {
    ingrid = joined("ingrid", :inspector)
    wait(55h + 58m)  // It's now 23:58 on 3 March.
    tab = ingrid.open_tab("/")
    expect tab.is_visible("No bundle is on hold")
    wait(3m)
    tab.reload()
    expect tab.has_text(css("h1"), "Your visit has ended.")

    office = signed_in("admin").open_tab("/people")
    expect office.texts(css(".visit")) == ["Visit ended Mar 3, 2027"]
    office.click("Change ingrid@example.com")
    office.click("Set the last day")
    office.type("Last day of their visit", "2027-03-03")
    office.click("Save")
    expect office.is_visible("Choose today or a later day.")
    office.type("Last day of their visit", "2027-03-04")
    office.click("Save")
    expect office.texts(css(".visit")) == ["Until Mar 4, 2027"]
    tab.visit("/changes")
    expect tab.is_visible("Let ingrid (no. 2) read the records until 2027-03-04")
  })
}

test "an inspector with no last day can't be invited, and reads nothing" with scenarios {
  play(() => {
    (admin, (ann, ann_id)) = (signed_in("admin"), invited("ann", :clerk))
    expect admin.send(Server.people.invite("Bo", "bo@example.com", :inspector)) fails e
      and e.kind is :invalid
    expect admin.send(Server.people.set_last_day(ann_id, end_of_visit)) fails e
      and e.kind is :invalid
    admin.send(Server.people.set_role(ann_id, :inspector))
    expect ann.send(Server.changes.list()) fails e and e.kind is :forbidden
  })
}

// ## Calls that change nothing

fn logged(client: TestClient) -> List<Text> {
  client.send(Server.changes.list()).map(change => change.what)
}

test "enabling, disabling or giving a role that changes nothing succeeds, and isn't logged"
    with scenarios {
  play(() => {
    (admin, (_, dara_id)) = (signed_in("admin"), invited("dara", :clerk))
    before = logged(admin)
    admin.send(Server.people.set_disabled(dara_id, false))
    admin.send(Server.people.set_role(dara_id, :clerk))
    expect logged(admin) == before
    for _ in 0..2 { admin.send(Server.people.set_disabled(dara_id, true)) }
    expect logged(admin) == before + ["Disabled the account of dara (no. 2)"]
  })
}

type Step = give(Role) | set_disabled(Bool) | set_last_day(is_longer: Bool)

test "the log gains an entry for each change that People shows, and no other" (steps: [Step; 8])
    with scenarios {
  set_time_limit(3m)
  play(() => {
    (admin, (_, id)) = (signed_in("admin"), invited("ann", :inspector))
    for step in steps {
      (people_before, count_before) = (admin.send(Server.people.list()), logged(admin).size)
      match step {
        :give(role) => admin.send(Server.people.set_role(id, role))
        :set_disabled(is_disabled) => admin.send(Server.people.set_disabled(id, is_disabled))
        :set_last_day(is_longer) => if people_before[1].role is :inspector {
          day = time.Date { ..end_of_visit, day: if is_longer { 4 } else { 3 } }
          admin.send(Server.people.set_last_day(id, day))
        }
      }

      has_changed = admin.send(Server.people.list()) != people_before
      expect logged(admin).size - count_before == if has_changed { 1 } else { 0 }
    }
  })
}

// Each value of the parameter runs the tasks in another order.
test "two admins who disable someone at once both succeed, and it's logged once" (_order: u32)
    with scenarios {
  play(() => {
    (admins, (_, id)) = ([signed_in("admin"), joined("bo", :admin)], invited("ann", :clerk))
    simulate(only: [], () => {
      replies = tasks.map_index(2, i => admins[i].post_call(Server.people.set_disabled(id, true)))
      expect replies.all(reply => reply.status() == 200)
      expect logged(admins[0]).count(what => what.starts_with("Disabled")) == 1
    })
  })
}

// ## Numbers

test "accounts are numbered in order, and a withdrawn invitation's number isn't used again"
    with scenarios, test_tabs {
  play(() => {
    (admin, _, _) = (signed_in("admin"), joined("dara", :clerk), joined("sokha", :officer))
    for _ in 0..2 {
      admin.send(Server.people.invite("Vanna", "vanna@example.com", :clerk))
    }

    admin.send(Server.people.withdraw(id_of(admin, "vanna")))
    for _ in 0..2 {
      kill()
      start(["ADMIN_EMAIL=second@example.com"])
    }

    admin.send(Server.people.invite("Vanna", "vanna@example.com", :clerk))
    expect admin.open_tab("/people").texts(css(".who"))
      == ["Admin (no. 1)", "dara (no. 2)", "sokha (no. 3)", "Admin (no. 5)", "Vanna (no. 6)"]
    expect logged(admin) == [
      admin_added,
      "Invited dara (no. 2) as clerk",
      "Invited sokha (no. 3) as compliance officer",
      "Invited Vanna (no. 4) as clerk",
      "Invited Vanna (no. 4) as clerk",
      "Withdrew the invitation to Vanna (no. 4)",
      "Added Admin (no. 5) as admin, from the server's settings",
      "Invited Vanna (no. 6) as clerk",
    ]
  })
}

// Each value of the parameter runs the tasks in another order.
test "people who are invited at once get different numbers, with no gap" (_order: u32)
    with scenarios {
  play(() => {
    admins = [signed_in("admin"), joined("bo", :admin)]
    simulate(only: [], () => {
      // Each admin invites the same two people.
      _ = tasks.map_index(4, i => {
        admins[i % 2].send(Server.people.invite("Ann", "ann{i / 2}@example.com", :clerk))
      })

      expect admins[0].send(Server.people.list()).filter_map(it => it.who.number).sorted()
        == [1, 2, 3, 4]
    })
  })
}
