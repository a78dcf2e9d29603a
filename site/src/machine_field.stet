// The desk's field for a machine, which suggests codes as the clerk types.
import editing { Draft }
import text_search
import widgets/combobox { Combobox }
import ../../share/typing
import ../../src/machines { ListedMachine }

const max_suggestions = 30

pub view MachineField(machines: List<ListedMachine>, edit typed: Draft<Text>) {
  live wanted = typing.tidy_code(@typed.text()) else @typed.text()
  live suggestions = suggest(machines, @wanted)

  // A scanner presses Enter, which mustn't pick A-12 for A-1.
  live is_listed = machines.any(machine => machine.code == @wanted)

  <div>
    <label>
      "Machine"
      <Combobox
        form-part={edit @typed}
        text={@typed.text()}
        options={@suggestions}
        mode={if @is_listed { :auto_highlight } else { :suggest }}
        no_options="No machine has that code."
        placeholder="Type its code"
        required
        autofocus
        autocapitalize="characters"
        on.input={@typed.set(value)}
        on.pick={
          @typed.set(value.code)
          Window.focus("bundle")
        }
      >
        view row(machine) {
          <b>{machine.code}</b>
          <span class="muted">" {machine.details.line} · {machine.needle}"</span>
        }
      </Combobox>
    </label>
  </div>
}

// Enter picks the first, so a code that's typed in full comes before those that only contain it.
fn suggest(machines: [ListedMachine], wanted: Str) -> List<ListedMachine> {
  var found = machines.filter(machine => text_search.contains(machine.code, wanted))
  found.sort_by(machine => machine.code != wanted)
  found.truncate(min(found.size, max_suggestions))
  found
}
