// The table of needle types, and its forms.
import editing { Draft }
import icons { Icon }
import extra/data_table
import widgets/dialog
import ../../src/needles { ListedNeedle, NeedleDetails }
import ../../src/state { Action }
import ./fields { EditButton, Field, FormButtons, MillimetersField }

pub view NeedleTypes(needles: List<ListedNeedle>, actions: List<Action>) {
  var is_adding = false
  var edited_id = ""
  live may_edit = actions.has(:set_up_equipment)
  live columns = [
    data_table.column("details.name", "Type"),
    data_table.column("details.length", "Length"),
    data_table.actions_column("Edit"),
  ]
  live table = data_table.table(needles, needle => needle.id, @columns, is_paged: false)

  <section class="wide stack needle-types">
    <header>
      <h2>"Needle types"</h2>
      if actions.has(:name_needle_type) {
        <button on.click={@is_adding = true}><Icon name={icons.plus}/>"Add a needle type"</button>
      }
    </header>
    <data_table.Table
      table={@table}
      label="Needle types"
      empty="There are no needle types yet. The compliance officer adds them."
      cards={false}
    >
      view cell(needle, field) {
        match field {
          "details.name" => "{needle.details.name}"
          "details.length" => "{needle.details.length} mm"
          else => if @may_edit {
            <EditButton name={needle.details.name} on.click={@edited_id = needle.id}/>
          }
        }
      }
    </data_table.Table>
  </section>
  if @is_adding { <NewNeedleDialog on.close={@is_adding = false}/> }
  if needles.first_where(needle => needle.id == @edited_id) is some(needle) {
    <NeedleDialog needle={needle} actions={actions} on.close={@edited_id = ""}/>
  }
}

view NewNeedleDialog(on.close) {
  var draft = Draft<NeedleDetails>.blank()

  <dialog.Dialog aria-label="New needle type" on.close={on.close()}>
    <h2>"New needle type"</h2>
    <form
      edits={edit @draft}
      key="new"
      on.submit={
        _ = await Server.needles.add(form)
        await on.close()
      }
    >
      <NameField needle={edit @draft}/>
      <NeedleLengthField
        needle={edit @draft}
        hint="Measure a new needle from its butt to its point."
      />
      <FormButtons submit="Add" on.cancel={on.close()}/>
    </form>
  </dialog.Dialog>
}

view NeedleDialog(needle: ListedNeedle, actions: List<Action>, on.close) {
  var draft = Draft.of(needle.details)
  live hint = if actions.has(:loosen_checks) {
    "Breakages that are already in the log keep the length that they were recorded with."
  } else {
    "You can raise the length, but only the compliance officer can lower it again."
  }

  <dialog.Dialog aria-label="Edit a needle type" on.close={on.close()}>
    <h2>"Edit {needle.details.name}"</h2>
    <form
      edits={edit @draft}
      key={needle.id}
      on.submit={
        await Server.needles.update(needle.id, form)
        await on.close()
      }
    >
      if actions.has(:name_needle_type) { <NameField needle={edit @draft}/> }
      <NeedleLengthField needle={edit @draft} hint={@hint}/>
      <FormButtons submit="Save" on.cancel={on.close()}/>
    </form>
  </dialog.Dialog>
}

view NameField(edit needle: Draft<NeedleDetails>) {
  <Field label="Name" value={edit @needle.name} placeholder="DB×1 #11" required autocomplete="off"/>
}

view NeedleLengthField(edit needle: Draft<NeedleDetails>, hint: Str) {
  <MillimetersField
    label="Length (mm)"
    hint={hint}
    value={@needle.length.text()}
    form-part={edit @needle.length}
    on.length={editing.enter(edit @needle.length, value.plain, shown: value.typed)}
    on.unreadable={editing.enter_invalid(edit @needle.length, value)}
    autocomplete="off"
  />
}
