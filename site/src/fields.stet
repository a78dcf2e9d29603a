// The parts that forms share.
import icons { Icon }

// An input and its label. If what's typed is refused, Stet puts the reason after the label, inside
// the div.
pub view Field(label: Str, hint: Str = "", ...input) {
  <div>
    <label>{label} <input .../></label>
    if not hint.is_empty() { <small class="muted">{hint}</small> }
  </div>
}

// The end of a dialog's form.
pub view FormButtons(submit: Str, on.cancel) {
  <footer>
    <button class="primary">{submit}</button>
    <button type="button" on.click={on.cancel()}>"Cancel"</button>
  </footer>
}

// A row's button. `name` says which row it is, to someone who can't see the table.
pub view EditButton(name: Str, ...button) {
  <button class="ghost icon small" aria-label="Edit {name}" ...><Icon name={icons.pencil}/></button>
}
