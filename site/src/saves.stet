// Every save from a bundle's screen. Each sends its breakage as the person last noticed it, so the
// server stops them if someone else has changed it, and they've then noticed that too.
//
// calls.deciding_on won't do. It forgets a change after ten minutes, and takes all that comes with
// a save's reply for the person's own.
import calls { CallError, Seen }
import ../../share/entry { Entry }
import ../../share/findings { Method, Reason }
import ../../share/lengths { PieceLength }
import ../../share/typing
import ../../src/breakage { Note }
import ../../src/bundles { Bundle }
import ../../src/nearby
import ../../src/pieces
import ../../src/searches { FoundPiece }
import ./noticed { Noticed }

pub helper saves_on(shown: Bundle) {
  var latest = copy shown  // After a wait, a handler's `shown` is still what it began with.
  var noticed = Noticed()

  // The bundle's own sign-off is also stopped by a new breakage, or a change to one that doesn't
  // hold it. That stop mustn't stand in for the one at the next save on such a breakage.
  var noticed_for_sign_off = Noticed()
  var has_been_on_hold = false

  task follow {
    restart on shown

    @latest = shown
    @noticed.add_new(shown.entries)

    // The breakage that first brings the sign-off's button doesn't stop it.
    if not @has_been_on_hold { @noticed_for_sign_off.add_new(shown.entries) }
    if shown.is_on_hold { @has_been_on_hold = true }
  }

  fn note(entry: Entry, own_marks: Int = 0) {
    @noticed.note(entry, own_marks)
    @noticed_for_sign_off.note(entry, own_marks)
  }

  // `own_marks` is how many the save adds to the breakage.
  fn save(entry: Entry, own_marks: Int, send: fn(Seen<Entry>) fails CallError) {
    seen = @noticed.copy_of(entry) else panic("a breakage is noted as it appears")

    // allow(unchecked-edit): this copy has no change that the person hasn't noticed.
    await send(Seen.of(seen)) catch error {
      if is_stop(error) {
        await next_draw()  // so that @latest has what came with the refusal
        for changed in @latest.entries.filter(it => it.number == seen.number) { note(changed) }
      }

      fail error
    }

    note(seen, own_marks)
  }

  pub fn add_piece(entry: Entry, length: PieceLength, place: Reason) {
    await save(entry, 1, seen => await Server.pieces.add(seen, length, place))
  }

  pub fn strike_out(entry: Entry, index: Int, reason: Reason) {
    await save(entry, 1, seen => await Server.pieces.strike_out(seen, index, reason))
  }

  pub fn add_nearby(entry: Entry, bundle: Text) {
    is_new = not entry.bundles.any(named => named.code == typing.tidy_code(bundle))
    await save(entry, if is_new { 1 } else { 0 }, seen => await Server.nearby.add(seen, bundle))
  }

  pub fn sign_off_together(entry: Entry, method: Method, remark: Note) {
    await save(entry, entry.held_codes().size, seen => {
      // The reply has the holds as they were then, which may be a while ago.
      _ = await Server.searches.sign_off_together(seen, method, remark)
    })
  }

  pub fn sign_off(method: Method, remark: Note, found: List<FoundPiece>) {
    signed = shown.entries.filter(it => it.holds(shown.code))
    entries = shown.entries.filter_map(entry => @noticed_for_sign_off.copy_of(entry))

    // allow(unchecked-edit): these copies have no change that the person hasn't noticed.
    seen = Seen.of(Bundle { ..shown, entries })
    await Server.searches.sign_off(seen, method, remark, found) catch error {
      if is_stop(error) {
        await next_draw()  // so that @latest has what came with the refusal
        for entry in @latest.entries { @noticed_for_sign_off.note(entry) }
        for entry in @latest.entries.filter(it => it.holds(@latest.code)) { @noticed.note(entry) }
      }

      fail error
    }

    for entry in signed {
      note(entry, 1 + found.count(piece => piece.number == entry.number))
    }
  }
}

fn is_stop(error: CallError) -> Bool { error.code == "changed_elsewhere" }
