// The form that adds a nearby bundle to a breakage.
import widgets/dialog
import ../../share/entry { Entry }
import ./fields { Field, FormButtons }
import ./saves { saves_on }

pub view NearbyDialog(entry: Entry, saver: saves_on, on.close) {
  <dialog.Dialog aria-label="Add a nearby bundle" on.close={on.close()}>
    <h2>"Add a nearby bundle to No. {entry.number}"</h2>
    <p class="muted">
      "It can't be taken off again. "
      if entry.tally.verdict() is :short {
        "{entry.tally.missing()} mm of this needle is missing, so a new one goes on hold."
      } else {
        "This needle is whole, so this puts nothing on hold."
      }
    </p>
    <form
      key={entry.number}
      on.submit={
        await saver.add_nearby(entry, form)
        await on.close()
      }
    >
      <Field
        label="Nearby bundle"
        name="bundle"
        placeholder="Scan or type its ticket"
        required
        autocomplete="off"
        autocapitalize="characters"
      />
      <FormButtons submit="Add the bundle" on.cancel={on.close()}/>
    </form>
  </dialog.Dialog>
}
