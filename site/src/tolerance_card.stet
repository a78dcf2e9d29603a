// The factory's tolerance, and the compliance officer's form for it.
import editing { Draft }
import widgets/dialog
import ../../share/lengths { Tolerance }
import ../../src/tolerance
import ./fields { FormButtons, MillimetersField }

pub view ToleranceCard(allowed: Tolerance, may_edit: Bool) {
  var is_editing = false

  <section class="stack tolerance">
    <header>
      <h2>"Tolerance"</h2>
      if may_edit {
        <button aria-label="Change the tolerance" on.click={@is_editing = true}>"Change"</button>
      }
    </header>
    <p class="figure">"{allowed} mm"</p>
    <p class="muted">
      "A bundle is held when the pieces are short of a whole needle by more than this. Only the compliance officer can change it."
    </p>
  </section>
  if @is_editing {
    <ToleranceDialog allowed={allowed} on.close={@is_editing = false}/>
  }
}

view ToleranceDialog(allowed: Tolerance, on.close) {
  var draft = Draft.of(allowed)

  <dialog.Dialog aria-label="Tolerance" on.close={on.close()}>
    <h2>"Change the tolerance"</h2>
    <form
      edits={edit @draft}
      key="tolerance"
      on.submit={
        await Server.tolerance.update(form)
        await on.close()
      }
    >
      <MillimetersField
        label="Tolerance (mm)"
        hint="This applies to new breakages. It releases no bundle that's on hold."
        value={@draft.text()}
        form-part={edit @draft}
        on.length={editing.enter(edit @draft, value.plain, shown: value.typed)}
        on.unreadable={editing.enter_invalid(edit @draft, value)}
      />
      <FormButtons submit="Save" on.cancel={on.close()}/>
    </form>
  </dialog.Dialog>
}
