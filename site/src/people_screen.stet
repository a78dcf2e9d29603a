// The admin's list of accounts. For anyone else the query is refused, and they get the error page.
import avatar { Avatar }
import icons { Icon }
import locale
import widgets/dialog
import widgets/menus { Menu, MenuItem }
import ../../share/roles { Role }
import ../../src/people { Person, Visit }
import ./layout { Shell }
import ./people_dialogs { InviteDialog, LastDayDialog }
import ./words

view PeopleScreen() at "/people" in Shell {
  live everyone = await Server.people.list()
  var is_inviting = false

  <title>"People"</title>
  <header>
    <hgroup>
      <h1>"People"</h1>
      <p>"Whatever you change here is logged, and inspectors can read that log."</p>
    </hgroup>
    <button class="primary" on.click={@is_inviting = true}>
      <Icon name={icons.user_plus}/>"Invite someone"
    </button>
  </header>
  <ul class="list people">
    for person in @everyone { <PersonRow person={person}/> }
  </ul>
  if @is_inviting { <InviteDialog on.close={@is_inviting = false}/> }
}

view PersonRow(person: Person) {
  <li tabindex="-1">
    <Avatar name={person.who.name}/>
    <div>
      <span class="who">{person.who.label()}</span>
      <small>{person.email}</small>
      <Standing person={person}/>
    </div>
    if person.may_change {
      <PersonMenu person={person}/>
    } else {
      <small class="muted you">"You"</small>
    }
  </li>
}

view Standing(person: Person) {
  <span class="row">
    <span class="badge primary">{person.role.label}</span>
    if person.role is :inspector {
      <small class="muted visit">{describe(person.visit)}</small>
    }
    if person.is_disabled { <span class="badge danger">"Disabled"</span> }
    if person.is_invited { <span class="badge warning">"Invited"</span> }
  </span>
}

fn describe(visit: Visit?) -> Text {
  known = visit else return "No visit set"
  "{if known.has_ended { "Visit ended" } else { "Until" }} {locale.date(known.last_day)}"
}

view PersonMenu(person: Person) {
  var is_setting_visit = false

  action give_role(role: Role) {
    skip if running

    question = "Change {person.who.label()}'s role to {role.label.lower_ascii()}?"
    if await dialog.confirm(question, detail: words.duties(role), accept: "Change the role") {
      await Server.people.set_role(person.id, role)
    }
  }

  <Menu class="ghost icon" aria-label="Change {person.email}">
    view label() { <Icon name={icons.ellipsis}/> }
    if person.role is :inspector {
      <MenuItem on.click={@is_setting_visit = true}>"Set the last day"</MenuItem>
    }
    for role in Role.all if role != person.role {
      <MenuItem on.click={give_role(role)}>"Make {role.label.lower_ascii()}"</MenuItem>
    }
    <MenuItem on.click={await Server.people.set_disabled(person.id, not person.is_disabled)}>
      if person.is_disabled { "Enable" } else { "Disable" }
    </MenuItem>
    if person.is_invited {
      <MenuItem on.click={await Server.people.withdraw(person.id)}>
        "Withdraw the invitation"
      </MenuItem>
    }
  </Menu>
  if @is_setting_visit {
    <LastDayDialog person={person} on.close={@is_setting_visit = false}/>
  }
}
