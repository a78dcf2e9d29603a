// Fields for the lengths of pieces.
import calls
import editing { Draft }
import ../../share/lengths { PieceLength }
import ../../share/tally { max_pieces }
import ../../share/typing

// There's always a blank field for the next piece. A caliper that types sends Enter after each
// length, so that moves on, and doesn't send the form. `on.done` hears it after the last piece.
pub view PieceFields(edit typed: Draft<List<Text>>, on.done) {
  fn make_room() {
    if @typed.all(it => not it.text().is_blank()) and @typed.size < max_pieces { _ = @typed.add() }
  }

  fn move_on(index: Int) {
    if @typed[index].text().is_blank() or index + 1 == max_pieces {
      on.done()
      return
    }

    // A blank field further up has kept this one the last.
    if index + 1 == @typed.size { _ = @typed.add() }
    Window.focus("piece-{index + 1}")
  }

  <div class="piece-fields">
    for i, _ in @typed key i {
      <PieceLengthField
        label="Piece {i + 1}"
        value={edit @typed[i]}
        id="piece-{i}"
        on.input={make_room()}
        on.keydown.enter.prevent={move_on(i)}
      />
    }
  </div>
}

pub view PieceLengthField(label: Str, ...input) {
  <div>
    <label>
      {label}
      <span class="input">
        <input aria-label={label} inputmode="decimal" autocomplete="off" .../> <span>"mm"</span>
      </span>
    </label>
  </div>
}

// Returns the length, or fails with a message at `field`.
pub fn check_length(typed: Str, field: Str) -> PieceLength {
  typing.read_length(typed) else fail calls.invalid(typing.length_advice, field: field)
}

pub fn check_optional_length(typed: Str, field: Str) -> PieceLength? {
  if typed.is_blank() { none } else { check_length(typed, field) }
}
