// The list of needle types, and its forms.
import icons { Icon }
import widgets/dialog
import ../../src/needles { ListedNeedle }
import ../../src/state { Action }
import ./fields { Field, FormButtons }

pub view NeedleTypes(needles: List<ListedNeedle>, actions: List<Action>) {
  var is_adding = false

  <section>
    <header>
      <h2>"Needle types"</h2>
      if actions.has(:set_up_equipment) {
        <button on.click={@is_adding = true}><Icon name={icons.plus}/>"Add a needle type"</button>
      }
    </header>
    if needles.is_empty() {
      <p class="empty">"There are no needle types yet. Add each type that the factory uses."</p>
    }
    <ul class="list needle-types">
      for needle in needles {
        <li><div>{needle.details.name}</div><b class="number">"{needle.details.length} mm"</b></li>
      }
    </ul>
  </section>
  if @is_adding { <NewNeedleDialog on.close={@is_adding = false}/> }
}

view NewNeedleDialog(on.close) {
  <dialog.Dialog aria-label="New needle type" on.close={on.close()}>
    <h2>"New needle type"</h2>
    <form
      on.submit={
        _ = await Server.needles.add(form)
        await on.close()
      }
    >
      <Field label="Name" name="name" placeholder="DB×1 #11" required autocomplete="off"/>
      <Field
        label="Length (mm)"
        hint="Measure a new needle from its butt to its point."
        name="length"
        inputmode="decimal"
        required
        autocomplete="off"
      />
      <FormButtons submit="Add" on.cancel={on.close()}/>
    </form>
  </dialog.Dialog>
}
