// The desk's fields for the bundles beside the machine.
import editing { Draft }
import ./fields { Field }

// There's always a blank field for the next one. A scanner sends Enter after each ticket, so that
// moves on, and doesn't send the form.
pub view NearbyFields(edit typed: Draft<List<Text>>) {
  fn make_room() {
    if not @typed[@typed.size - 1].text().is_blank() { _ = @typed.add() }
  }

  fn move_on(index: Int) {
    if index + 1 == @typed.size { Window.focus("note") } else { Window.focus("nearby-{index + 1}") }
  }

  <div class="nearby-fields">
    for i, _ in @typed key i {
      <Field
        label="Nearby bundle {i + 1}"
        id="nearby-{i}"
        value={edit @typed[i]}
        placeholder="Optional"
        autocomplete="off"
        autocapitalize="characters"
        on.input={make_room()}
        on.keydown.enter.prevent={move_on(i)}
      />
    }
  </div>
}

pub fn focus_first_blank(typed: Draft<List<Text>>) {
  index = typed.find_where(field => field.text().is_blank()) else panic("the last field is blank")
  Window.focus("nearby-{index}")
}
