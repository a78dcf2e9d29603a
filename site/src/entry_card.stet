// Draws one breakage, with its pieces and everything that has happened to it. entry_forms.stet
// answers its buttons.
import icons { Icon }
import ../../share/entry { Entry, ShownPiece }
import ../../share/findings { Status }
import ./named_bundles { NamedBundles }
import ./needle_drawing { NeedleDrawing, TallyFigures }
import ./words

// `code` is the bundle whose screen this is on, and `children` go above the list of bundles.
pub view EntryCard(
  entry: Entry,
  code: Str,
  may_edit: Bool,
  may_sign: Bool,
  children: view(),
  on.add_piece,
  on.strike_out: Int,
  on.add_nearby,
  on.sign_off,
) {
  <article class="card stack entry">
    <header class="row">
      <hgroup>
        <h2>"No. {entry.number} · Machine {entry.machine}"</h2>
        <p>"{entry.line} · {entry.needle} · {words.signature(entry.recorded)}"</p>
      </hgroup>
      <EntryBadge entry={entry} code={code}/>
    </header>
    if not entry.note.is_blank() { <p class="note">{entry.note}</p> }
    <NeedleDrawing tally={entry.tally}/>
    <TallyFigures tally={entry.tally}/>
    <ul class="list pieces">
      for i, piece in entry.pieces key i {
        <PieceRow piece={piece}>
          if may_edit and piece.strike is none and i >= entry.signed_piece_count {
            <button
              class="ghost small screen-only"
              aria-label="Strike out piece {i + 1} of No. {entry.number}"
              on.click={on.strike_out(i)}
            >
              "Strike out"
            </button>
          }
        </PieceRow>
      }
      if entry.pieces.is_empty() { <li class="muted">"No pieces were handed in."</li> }
    </ul>
    children()
    <NamedBundles entry={entry} code={code} may_sign={may_sign} on.sign_off={on.sign_off()}/>
    if may_edit {
      <div class="row screen-only">
        if entry.tally.verdict() is :short {
          <button aria-label="Add a piece to No. {entry.number}" on.click={on.add_piece()}>
            <Icon name={icons.plus}/>"Add a piece that has turned up"
          </button>
        }
        <button aria-label="Add a nearby bundle to No. {entry.number}" on.click={on.add_nearby()}>
          <Icon name={icons.plus}/>"Add a nearby bundle"
        </button>
      </div>
    }
  </article>
}

view PieceRow(piece: ShownPiece, children: view()) {
  <li>
    if piece.strike is none {
      <b class="number">"{piece.length} mm"</b>
    } else {
      <del class="number muted">"{piece.length} mm"</del>
    }
    <div>
      {words.origin(piece.origin)}
      <small>{words.signature(piece.added)}</small>
      if piece.strike is some(strike) {
        <small class="strike">
          "Struck out: {strike.reason} ({words.signature(strike.struck)})"
        </small>
      }
    </div>
    children()
  </li>
}

// A breakage's status mustn't make this bundle look held, or searched, because another one is.
view EntryBadge(entry: Entry, code: Str) {
  match entry.status {
    :on_hold if not entry.holds(code) => <span class="badge">"Holds other bundles"</span>
    :recovered if not entry.has_search_of(code) => <span class="badge success">"All found"</span>
    else => <StatusBadge status={entry.status}/>
  }
}

pub view StatusBadge(status: Status) {
  <span class="badge {tone(status)}">{status.label}</span>
}

table tone(status: Status) -> Literal {
  :on_hold             => "danger"
  :whole or :recovered => "success"
  :made_whole          => "primary"
  :not_found           => "warning"
}
