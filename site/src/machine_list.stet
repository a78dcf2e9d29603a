// The table of sewing machines, and its forms.
import editing { Draft }
import icons { Icon }
import extra/data_table { DataTable }
import widgets/dialog
import ../../src/machines { ListedMachine, MachineDetails }
import ../../src/needles { ListedNeedle }
import ./fields { EditButton, Field, FormButtons }

pub view MachineList(machines: List<ListedMachine>, needles: List<ListedNeedle>, may_edit: Bool) {
  var is_adding = false
  var edited_code = ""
  live columns = [
    data_table.column("code", "Machine"),
    data_table.column("details.line", "Line", filter: true),
    data_table.column("needle", "Needle type", filter: true),
    data_table.column("length", "Length"),
    data_table.actions_column("Edit"),
  ]
  live table = data_table.table(machines, machine => machine.code, @columns)

  <section class="stack machines">
    <header>
      <h2>"Machines"</h2>
      if may_edit and not needles.is_empty() {
        <button on.click={@is_adding = true}><Icon name={icons.plus}/>"Add a machine"</button>
      }
    </header>
    <DataTable
      table={@table}
      label="Machines"
      empty="There are no machines yet. Add their needle types first."
    >
      view cell(machine, field) {
        match field {
          "code" => {
            <b>{machine.code}</b>
            if not machine.details.is_in_use { " " <span class="badge">"Out of use"</span> }
          }
          "length" => "{machine.length} mm"
          "actions" => if may_edit {
            <EditButton name={machine.code} on.click={@edited_code = machine.code}/>
          }
          else => "{@table.cell_text(machine, field)}"
        }
      }
    </DataTable>
  </section>
  if @is_adding {
    <NewMachineDialog needles={needles} on.close={@is_adding = false}/>
  }
  if machines.first_where(machine => machine.code == @edited_code) is some(machine) {
    <MachineDialog machine={machine} needles={needles} on.close={@edited_code = ""}/>
  }
}

view NewMachineDialog(needles: List<ListedNeedle>, on.close) {
  var draft = Draft<MachineDetails>.blank()

  <dialog.Dialog aria-label="New machine" on.close={on.close()}>
    <h2>"New machine"</h2>
    <form
      edits={edit @draft}
      key="new"
      on.submit={
        await Server.machines.add(form)
        await on.close()
      }
    >
      <Field
        label="Machine's code"
        hint="Copy it from the machine's label. It can't be changed later."
        name="code"
        placeholder="A-07"
        required
        autocomplete="off"
      />
      <MachineFields machine={edit @draft} needles={needles}/>
      <FormButtons submit="Add" on.cancel={on.close()}/>
    </form>
  </dialog.Dialog>
}

view MachineDialog(machine: ListedMachine, needles: List<ListedNeedle>, on.close) {
  var draft = Draft.of(machine.details)

  <dialog.Dialog aria-label="Edit a machine" on.close={on.close()}>
    <h2>"Edit machine {machine.code}"</h2>
    <form
      edits={edit @draft}
      key={machine.code}
      on.submit={
        await Server.machines.update(machine.code, form)
        await on.close()
      }
    >
      <MachineFields machine={edit @draft} needles={needles}/>
      <label><input type="checkbox" role="switch" checked={edit @draft.is_in_use}/> "In use"</label>
      <FormButtons submit="Save" on.cancel={on.close()}/>
    </form>
  </dialog.Dialog>
}

view MachineFields(edit machine: Draft<MachineDetails>, needles: List<ListedNeedle>) {
  <Field label="Sewing line" value={edit @machine.line} placeholder="Line A" required/>
  <div>
    <label>
      "Fitted with"
      <select value={edit @machine.needle_type_id} required>
        <option value="">"Choose a needle type"</option>
        for needle in needles {
          <option value={needle.id}>"{needle.details.name} ({needle.details.length} mm)"</option>
        }
      </select>
    </label>
  </div>
}
