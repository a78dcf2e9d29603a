// Every save from a bundle's screen. Each sends its breakages as the person last noticed them, so
// the server stops it if someone else has changed one. noticed.stet has the rules for that.
//
// calls.deciding_on won't do. It forgets a change after ten minutes, and takes all that comes with
// a save's reply for the person's own.
import calls { CallError, Seen }
import ../../share/entry { Entry }
import ../../share/findings { Method, Reason }
import ../../share/lengths { PieceLength }
import ../../src/breakage { Note }
import ../../src/bundles { Bundle }
import ../../src/nearby
import ../../src/pieces
import ../../src/searches { FoundPiece }
import ./marks { Save }
import ./noticed { Noticed }

pub helper saves_on(shown: Bundle) {
  var noticed = Noticed()
  var latest = copy shown  // After a wait, a handler's `shown` is still what it began with.

  task follow {
    restart on shown

    @latest = shown
    @noticed.after_showing(shown)
  }

  // Every save goes through here. `sent` are the breakages that `call` sends.
  fn send(save: Save, sent: [Entry], call: fn() fails CallError) {
    await call() catch error {
      if error.code == "changed_elsewhere" {
        await next_draw()  // so that @latest has what came with the refusal
        @noticed.after_stop(save, @latest)
      }

      fail error
    }

    @noticed.after_saving(save, sent)
  }

  fn send_on(entry: Entry, save: Save, call: fn(Seen<Entry>) fails CallError) {
    sent = @noticed.entry_to_send(entry)

    // allow(unchecked-edit): this copy has no change that the person hasn't noticed.
    await send(save, [copy sent], () => await call(Seen.of(sent)))
  }

  pub fn add_piece(entry: Entry, length: PieceLength, place: Reason) {
    save = Save.add_piece(entry.number)
    await send_on(entry, save, seen => await Server.pieces.add(seen, length, place))
  }

  pub fn strike_out(entry: Entry, index: Int, reason: Reason) {
    save = Save.strike_out(entry.number, index)
    await send_on(entry, save, seen => await Server.pieces.strike_out(seen, index, reason))
  }

  pub fn add_nearby(entry: Entry, bundle: Text) {
    save = Save.add_nearby(entry.number, bundle)
    await send_on(entry, save, seen => await Server.nearby.add(seen, bundle))
  }

  pub fn sign_off_together(entry: Entry, method: Method, note: Note) {
    save = Save.sign_off_together(entry.number)
    await send_on(entry, save, seen => {
      // The reply has the holds as they were then, which may be a while ago.
      _ = await Server.searches.sign_off_together(seen, method, note)
    })
  }

  pub fn sign_off(method: Method, note: Note, found: List<FoundPiece>) {
    save = Save.sign_off(shown.code, found.map(piece => piece.number))
    sent = @noticed.bundle_to_send(shown)

    // allow(unchecked-edit): these copies have no change that the person hasn't noticed.
    seen = Seen.of(sent)
    await send(save, sent.entries, () => await Server.searches.sign_off(seen, method, note, found))
  }
}
