// What admins do to other people's accounts, including each other's. Nobody can change their own,
// so an admin is always left.
//
// Nothing here sets a password or an address, since whoever can do that can sign in as the
// compliance officer. People choose their own passwords, by a link that's mailed to them.
import calls
import time
import server/backend { After, Now, Staff, Tx, User }
import server/members
import server/password_reset
import server/rules
import ./account_mail
import ../share/factory_time
import ../share/roles { Role }
import ../share/who { Who }
import ./state { database, State, UserName }

// Earlier releases gave accounts no numbers. This runs before a new one can be made.
pub fn number_old_accounts() {
  for member in database.members().list().items {
    database.change(rules.no_caller(), (db, _) => db.give_number(member.id))
  }
}

// If the role went to whoever joined first, a stranger could take over a new server. If no admin
// can sign in, a new ADMIN_EMAIL adds another, who can then disable the old ones.
pub fn add_first_admin() {
  members.add_admin_from_env_with(
    "ADMIN_EMAIL",
    "ADMIN_PASSWORD",
    database,
    Role.admin.rank,
    (draft, admin) => {
      // The proof that only an admin sets a name rests on this test.
      if draft.tx.role != Role.admin.rank { panic("this change is the new admin's own") }
      draft.state.add_name(admin.id, "Admin")
      draft.state.log_access_change(draft.tx, admin.id, :added_by_settings)
    },
  )
}

pub data Person {
  key id: Text,
  who: Who,
  email: Text,
  role: Role,
  is_invited: Bool,
  is_disabled: Bool,
  may_change: Bool,
  visit: Visit?,
}

// This only matters while the person is an inspector.
pub data Visit { last_day: time.Date, has_ended: Bool }

export query list(staff: Staff, now: Now) -> List<Person> {
  db = database.state()
  viewer = db.viewer(User.of_staff(staff), now)
  database.members().list().items.map(member => Person {
    id: member.id,
    who: db.who_is(viewer, member.id),
    email: member.name,
    role: roles.with_rank(member.role),
    is_invited: member.invited,
    is_disabled: member.disabled,
    may_change: member.id != staff.id,
    visit: db.last_day_of(viewer, member.id)
      .map(last_day => Visit { last_day, has_ended: last_day < factory_time.date(now) }),
  })
}

// Adds a member, and mails them a link. Until they've used it, inviting them again sends a new one.
// Checking the mail settings needs a port, which a transaction can't use. So this returns `After`,
// and Invitation's `save` is the transaction.
export mutation invite(
  _: Staff,
  name: UserName,
  email: Text,
  role: Role,
  last_day: time.Date? = none,
) -> After<Invitation, ()> {
  account_mail.check_can_send()
  After(Invitation { name, email, role, last_day })
}

data Invitation { name: UserName, email: Text, role: Role, last_day: time.Date? }

Invitation is backend.Change {
  fn save(self, staff: Staff, edit db: State, edit tx: Tx) {
    claim before password_reset.invite(_, _, _, _) { (old tx).role == Role.admin.rank }
    claim before members.set_role(_, whom, rank, _, _) {
      rank == @role.rank and last password_reset.invite returned member and whom == member.id
    }

    // Another account may have the same name.
    claim before State.log_access_change(_, _, whom, _) {
      last password_reset.invite returned member and whom == member.id
    }

    claim if succeeds {
      any id: Text {
        db.saved_name(id) == @name and db.has_logged(old db, db.saved_who(id), :invited(@role))
      }
    }

    _ = state.permit(tx, :manage_people)
    member = password_reset.invite(edit tx, @email, members.as_staff(staff), database)
    members.set_role(edit tx, member.id, @role.rank, members.as_staff(staff), database)
    db.set_name(member.id, @name)
    db.log_access_change(tx, member.id, :invited(@role))
    if @role is :inspector {
      db.set_last_day(tx, member.id, check_last_day(tx, @last_day))
    }
  }
}

export mutation set_last_day(_: Staff, edit db: State, edit tx: Tx, id: Text, last_day: time.Date) {
  _ = state.permit(tx, :manage_people)
  member =
    tx.members.get(id) else fail calls.not_found("That person's invitation has been withdrawn.")
  if member.role != Role.inspector.rank {
    fail calls.invalid("Only an inspector's access has a last day.")
  }

  db.set_last_day(tx, id, check_last_day(tx, last_day))
}

fn check_last_day(tx: Tx, chosen: time.Date?) -> time.Date {
  if chosen is some(day) and day >= factory_time.date(tx.now) { return day }
  fail calls.invalid("Choose today or a later day.", field: "last_day")
}

// Removes someone who hasn't accepted, which ends their link and frees their address.
export mutation withdraw(staff: Staff, edit db: State, edit tx: Tx, id: Text) {
  claim before members.withdraw_invitation(_, whom, _, _) {
    (old tx).role == Role.admin.rank and whom == id
  }

  claim if succeeds { db.has_logged(old db, (old db).saved_who(id), :withdrawn) }

  _ = state.permit(tx, :manage_people)
  members.withdraw_invitation(edit tx, id, members.as_staff(staff), database)
  db.log_access_change(tx, id, :withdrawn)
  db.remove_person(id)
}

export mutation set_role(staff: Staff, edit db: State, edit tx: Tx, id: Text, role: Role) {
  claim before members.set_role(_, whom, rank, _, _) {
    (old tx).role == Role.admin.rank and whom == id and rank == role.rank
  }

  spec is_change = (old tx).members.get(id)?.role != role.rank
  claim if succeeds and is_change { db.has_logged(old db, db.saved_who(id), :given_role(role)) }
  claim if not is_change { identical(db, old db) }

  _ = state.permit(tx, :manage_people)
  if tx.members.get(id)?.role == role.rank { return }
  members.set_role(edit tx, id, role.rank, members.as_staff(staff), database)
  db.log_access_change(tx, id, :given_role(role))
}

// For someone who has left. They're signed out and can't sign in, and their rows stay.
export mutation set_disabled(
  staff: Staff,
  edit db: State,
  edit tx: Tx,
  id: Text,
  is_disabled: Bool,
) {
  claim before members.disable(_, whom, _, _) {
    (old tx).role == Role.admin.rank and whom == id and is_disabled
  }

  claim before members.enable(_, whom, _, _) {
    (old tx).role == Role.admin.rank and whom == id and not is_disabled
  }

  spec is_change = (old tx).members.get(id)?.disabled != is_disabled
  claim if succeeds and is_change {
    db.has_logged(old db, db.saved_who(id), if is_disabled { :disabled } else { :enabled })
  }

  claim if not is_change { identical(db, old db) }

  _ = state.permit(tx, :manage_people)
  if tx.members.get(id)?.disabled == is_disabled { return }
  if is_disabled {
    members.disable(edit tx, id, members.as_staff(staff), database)
  } else {
    members.enable(edit tx, id, members.as_staff(staff), database)
  }

  db.log_access_change(tx, id, if is_disabled { :disabled } else { :enabled })
}
