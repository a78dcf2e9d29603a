// The forms with which the compliance officer signs off one bundle, or all of a breakage's.
import widgets/dialog
import widgets/toasts
import ../../share/entry { Entry }
import ../../share/findings { Method }
import ../../src/breakage { Note }
import ../../src/bundles { Bundle }
import ../../src/searches { FoundPiece }
import ./fields { FormButtons }
import ./piece_fields { PieceLengthField }
import ./saves { saves_on }

pub view SearchDialog(bundle: Bundle, saver: saves_on, on.close) {
  var typed_lengths = Map<Int, Text>()  // by the breakage's number
  live holding = bundle.entries.filter(it => it.holds(bundle.code))

  action sign_off(method: Method, note: Note) {
    skip if running

    var found = List<FoundPiece>()
    for number in @holding.map(entry => entry.number) {
      typed = @typed_lengths.get(number) else continue
      length = piece_fields.check_optional_length(typed, "found-{number}") else continue
      found.push(FoundPiece { number, length })
    }

    await saver.sign_off(method, note, found)
    toasts.show("The search of {bundle.code} is signed off.", kind: :success)
    await on.close()
  }

  <dialog.Dialog aria-label="Sign off a search" on.close={on.close()}>
    <h2>"Search of bundle {bundle.code}"</h2>
    <form key={bundle.code} on.submit={sign_off(form)}>
      <MethodField question="How was it searched?"/>
      for entry in @holding {
        <div class="stack sought">
          <Sought entry={entry}/>
          <PieceLengthField
            label="Piece found for No. {entry.number}"
            name="found-{entry.number}"
            placeholder="Leave blank if none"
            value={@typed_lengths.get(entry.number) else ""}
            on.input={@typed_lengths[entry.number] = value}
          />
        </div>
      }
      <label>
        "Note (optional)"
        <textarea
          name="note"
          placeholder="How many garments, and where a piece was found"
        ></textarea>
      </label>
      <label><input type="checkbox" required/> "I searched every garment in this bundle"</label>
      <FormButtons submit="Sign off and release" on.cancel={on.close()}/>
    </form>
  </dialog.Dialog>
}

pub view SearchTogetherDialog(entry: Entry, saver: saves_on, on.signed: List<Text>, on.close) {
  live listed = entry.held_codes()

  action sign_off(method: Method, note: Note) {
    skip if running

    signed = copy @listed
    await saver.sign_off_together(entry, method, note)
    await on.signed(signed)
  }

  <dialog.Dialog aria-label="Sign off bundles together" on.close={on.close()}>
    <h2>"Search of the bundles that No. {entry.number} holds"</h2>
    <form key={entry.number} on.submit={sign_off(form)}>
      <div class="stack sought">
        <Sought entry={entry}/>
        if @listed.is_empty() {
          <p>"No. {entry.number} no longer holds any bundle."</p>
        } else {
          <ul class="listed" aria-label="Bundles to sign off">
            for code in @listed { <li>{code}</li> }
          </ul>
        }
        <p>"If you found a piece in a bundle, sign that one off on its own screen first."</p>
      </div>
      <MethodField question="How were they searched?"/>
      <label>
        "Note (optional)"
        <textarea name="note" placeholder="How many garments"></textarea>
      </label>
      <label>
        <input type="checkbox" required/>
        "I searched every garment in these bundles, and found nothing"
      </label>
      <FormButtons submit="Sign off and release" on.cancel={on.close()}/>
    </form>
  </dialog.Dialog>
}

view Sought(entry: Entry) {
  <p>
    <b>"No. {entry.number}: {entry.tally.missing()} mm missing"</b>
    <small class="muted">"{entry.needle} on machine {entry.machine}"</small>
  </p>
}

view MethodField(question: Str) {
  <fieldset name="method">
    <legend>{question}</legend>
    for method in Method.all {
      <label>
        <input type="radio" name="method" value={method.name} required/> {method.label}
      </label>
    }
  </fieldset>
}
