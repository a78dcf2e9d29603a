// Fields for the lengths of pieces.
import calls
import ../../share/lengths { PieceLength }
import ../../share/tally { max_pieces }
import ../../share/typing

// There's always a blank field for the next piece. A caliper that types sends Enter after each
// length, so that moves on, and doesn't send the form.
pub view PieceFields(edit typed: List<Text>) {
  fn set(index: Int, text: Str) {
    @typed[index] = text
    if @typed.all(it => not it.is_blank()) and @typed.size < max_pieces { @typed.push("") }
  }

  fn move_on(index: Int) {
    is_last = @typed[index].is_blank() or index + 1 == @typed.size
    if is_last { Window.focus("record") } else { Window.focus("piece-{index + 1}") }
  }

  <div class="piece-fields">
    for i, text in @typed key i {
      <LengthField
        label="Piece {i + 1}"
        value={text}
        id="piece-{i}"
        name="piece-{i}"
        on.input={set(i, value)}
        on.keydown.enter.prevent={move_on(i)}
      />
    }
  </div>
}

pub view LengthField(label: Str, ...input) {
  <div>
    <label>
      {label}
      <span class="input">
        <input aria-label={label} inputmode="decimal" autocomplete="off" .../> <span>"mm"</span>
      </span>
    </label>
  </div>
}

// Anything that isn't a length gets a message at `field`.
pub fn read_length(typed: Str, field: Str) -> PieceLength {
  typing.read_length(typed)
    else fail calls.invalid("Enter millimeters, such as 12.5.", field: field)
}

pub fn read_optional_length(typed: Str, field: Str) -> PieceLength? {
  if typed.is_blank() { none } else { read_length(typed, field) }
}
