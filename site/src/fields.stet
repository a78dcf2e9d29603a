// The parts that forms share.
import icons { Icon }
import ../../share/typing

// An input and its label. If what's typed is refused, Stet puts the reason after the label, inside
// the div.
pub view Field(label: Str, hint: Str = "", ...input) {
  <div>
    <label>{label} <input .../></label>
    if not hint.is_empty() { <small class="muted">{hint}</small> }
  </div>
}

// `plain` is as a draft reads it, such as "37.50" where "37,5" was typed.
pub data TypedLength { plain: Text, typed: Text }

// A needle type's length or the tolerance, which can be typed in any way that a piece's length can.
// Its caller stores what's entered, since a view can only edit a draft of one type.
pub view MillimetersField(
  label: Str,
  hint: Str,
  on.length: TypedLength,
  on.unreadable: Text,
  ...input,
) {
  <Field
    label={label}
    hint={hint}
    inputmode="decimal"
    required
    on.input={match typing.read_millimeters(value) {
      some(length) => on.length(TypedLength { plain: "{length}", typed: value })
      none => on.unreadable(value)
    }}
    ...
  />
}

// The end of a dialog's form.
pub view FormButtons(submit: Str, on.cancel) {
  <footer>
    <button class="primary">{submit}</button>
    <button type="button" on.click={on.cancel()}>"Cancel"</button>
  </footer>
}

// A row's button. `name` says which row it is, to someone who can't see the table.
pub view EditButton(name: Str, ...button) {
  <button class="ghost icon small" aria-label="Edit {name}" ...><Icon name={icons.pencil}/></button>
}
