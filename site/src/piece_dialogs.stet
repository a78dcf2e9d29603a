// The forms that add a piece to a breakage, and strike one out.
import widgets/dialog
import ../../share/entry { Entry }
import ../../share/findings { Reason }
import ./fields { Field, FormButtons }
import ./piece_fields { PieceLengthField }
import ./saves { saves_on }

pub view LatePieceDialog(entry: Entry, saver: saves_on, on.close) {
  action add(length: Text, place: Reason) {
    skip if running

    await saver.add_piece(entry, piece_fields.check_length(length, "length"), place)
    await on.close()
  }

  <dialog.Dialog aria-label="Add a piece" on.close={on.close()}>
    <h2>"Add a piece to No. {entry.number}"</h2>
    <p class="muted">"{entry.tally.missing()} mm of this needle is missing."</p>
    <form key={entry.number} on.submit={add(form)}>
      <PieceLengthField label="Length" name="length" required/>
      <Field
        label="Where was it found?"
        name="place"
        placeholder="Such as in the bobbin case"
        required
      />
      <FormButtons submit="Add the piece" on.cancel={on.close()}/>
    </form>
  </dialog.Dialog>
}

pub view StrikeDialog(entry: Entry, saver: saves_on, index: Int, on.close) {
  live unsearched = entry.bundles.filter(bundle => bundle.search is none).map(bundle => bundle.code)

  <dialog.Dialog aria-label="Strike out a piece" on.close={on.close()}>
    <h2>"Strike out the {entry.pieces[index].length} mm piece?"</h2>
    <p class="muted">
      "It stays in the log, but no longer counts. "
      match @unsearched {
        [] => "The search still stands, so this puts nothing on hold."
        _ if entry.bundles.size == 1 => "If the needle is then short, the bundle goes on hold."
        else => "If the needle is then short, it holds {@unsearched.join(", ")}."
      }
    </p>
    <form
      key={entry.number}
      on.submit={
        await saver.strike_out(entry, index, form)
        await on.close()
      }
    >
      <Field label="Reason" name="reason" placeholder="Such as a slip in typing" required/>
      <FormButtons submit="Strike it out" on.cancel={on.close()}/>
    </form>
  </dialog.Dialog>
}
