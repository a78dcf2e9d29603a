// The admin's forms.
import widgets/dialog
import widgets/toasts
import ../../share/roles { Role }
import ../../src/people { Person }
import ./fields { Field, FormButtons }
import ./words

pub view InviteDialog(on.close) {
  var role = Role.clerk

  <dialog.Dialog aria-label="Invite someone" on.close={on.close()}>
    <h2>"Invite someone"</h2>
    <form
      on.submit={
        await Server.people.invite(form)
        toasts.show("They've been sent a link to choose a password.", kind: :success)
        await on.close()
      }
    >
      <Field label="Their name" name="name" required autocomplete="off"/>
      <Field label="Their email" name="email" type="email" required autocomplete="off"/>
      <div>
        <label>
          "Their role"
          <select name="role" value={edit @role}>
            for choice in Role.all { <option value={choice.name}>{choice.label}</option> }
          </select>
        </label>
        <small class="muted">{words.duties(@role)}</small>
      </div>
      if @role is :inspector { <LastDayField/> }
      <FormButtons submit="Invite" on.cancel={on.close()}/>
    </form>
  </dialog.Dialog>
}

pub view LastDayDialog(person: Person, on.close) {
  <dialog.Dialog aria-label="An inspector's visit" on.close={on.close()}>
    <h2>"{person.who.label()}'s visit"</h2>
    <form
      key={person.id}
      on.submit={
        await Server.people.set_last_day(person.id, form)
        await on.close()
      }
    >
      <LastDayField/>
      <FormButtons submit="Save" on.cancel={on.close()}/>
    </form>
  </dialog.Dialog>
}

view LastDayField() {
  <Field
    label="Last day of their visit"
    hint="They can read the records until midnight on that day."
    name="last_day"
    type="date"
    required
  />
}
