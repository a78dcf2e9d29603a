// The form with which the compliance officer signs off a search.
import calls { Seen }
import widgets/dialog
import widgets/toasts
import ../../share/findings { Method }
import ../../src/breakage { Note }
import ../../src/bundles { Bundle }
import ../../src/searches { FoundPiece }
import ./fields { FormButtons }
import ./named_bundles { state_in }
import ./piece_fields { LengthField }

pub view SearchDialog(bundle: Bundle, seen: Seen<Bundle>, on.close) {
  var typed_lengths = Map<Int, Text>()  // by the breakage's number
  live holding = bundle.entries.filter(entry => state_in(entry, bundle.code) is some(:on_hold))

  action sign_off(method: Method, note: Note) {
    skip if running

    var found = List<FoundPiece>()
    for number in @holding.map(entry => entry.number) {
      typed = @typed_lengths.get(number) else continue
      length = piece_fields.read_optional_length(typed, "found-{number}") else continue
      found.push(FoundPiece { number, length })
    }

    await Server.searches.sign_off(seen, method, note, found)
    toasts.show("The search of {bundle.code} is signed off.", kind: :success)
    await on.close()
  }

  <dialog.Dialog aria-label="Sign off a search" on.close={on.close()}>
    <h2>"Search of bundle {bundle.code}"</h2>
    <form key={bundle.code} on.submit={sign_off(form)}>
      <fieldset name="method">
        <legend>"How was it searched?"</legend>
        for method in Method.all {
          <label>
            <input type="radio" name="method" value={method.name} required/> {method.label}
          </label>
        }
      </fieldset>
      for entry in @holding {
        <div class="stack sought">
          <p>
            <b>"No. {entry.number}: {entry.tally.missing()} mm missing"</b>
            <small class="muted">"{entry.needle} on machine {entry.machine}"</small>
          </p>
          <LengthField
            label="Piece found for No. {entry.number}"
            name="found-{entry.number}"
            placeholder="Leave blank if none"
            value={@typed_lengths.get(entry.number) else ""}
            on.input={@typed_lengths[entry.number] = value}
          />
        </div>
      }
      <label>
        "Note (optional)"
        <textarea
          name="note"
          placeholder="How many garments, and where a piece was found"
        ></textarea>
      </label>
      <label><input type="checkbox" required/> "I searched every garment in this bundle"</label>
      <FormButtons submit="Sign off and release" on.cancel={on.close()}/>
    </form>
  </dialog.Dialog>
}
