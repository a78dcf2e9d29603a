// One breakage, with its pieces and everything that has happened to it.
import icons { Icon }
import ../../share/entry { Entry, ShownPiece }
import ../../share/findings { Status }
import ./named_bundles { NamedBundles, NearbyDialog }
import ./needle_drawing { NeedleDrawing, TallyFigures }
import ./piece_dialogs { LatePieceDialog, StrikeDialog }
import ./release_message { ReleaseMessage }
import ./saves { saves_on }
import ./search_dialog { SearchTogetherDialog }
import ./words

// `code` is the bundle whose screen this is on.
pub view EntryCard(
  entry: Entry,
  code: Str,
  saver: saves_on,
  is_stale: Bool,
  may_edit: Bool,
  may_sign: Bool,
) {
  var is_adding = false
  var is_naming = false
  var is_signing = false
  var signed_together: List<Text>? = none
  var struck_index: Int? = none

  <article class="card stack entry">
    <header class="row">
      <hgroup>
        <h2>"No. {entry.number} · Machine {entry.machine}"</h2>
        <p>"{entry.line} · {entry.needle} · {words.signature(entry.recorded)}"</p>
      </hgroup>
      <EntryBadge entry={entry} code={code}/>
    </header>
    if not entry.note.is_blank() { <p class="note">{entry.note}</p> }
    <NeedleDrawing tally={entry.tally}/>
    <TallyFigures tally={entry.tally}/>
    <ul class="list pieces">
      for i, piece in entry.pieces key i {
        <PieceRow piece={piece}>
          if may_edit and piece.strike is none and i >= entry.signed_piece_count {
            <button
              class="ghost small screen-only"
              aria-label="Strike out piece {i + 1} of No. {entry.number}"
              on.click={@struck_index = i}
            >
              "Strike out"
            </button>
          }
        </PieceRow>
      }
      if entry.pieces.is_empty() { <li class="muted">"No pieces were handed in."</li> }
    </ul>
    if @signed_together is some(signed) {
      <ReleaseMessage number={entry.number} signed={signed} is_screen_stale={is_stale}/>
    }
    <NamedBundles
      entry={entry}
      code={code}
      may_sign={may_sign}
      on.sign_off={
        @is_signing = true
        @signed_together = none
      }
    />
    if may_edit {
      <div class="row screen-only">
        if entry.tally.verdict() is :short {
          <button aria-label="Add a piece to No. {entry.number}" on.click={@is_adding = true}>
            <Icon name={icons.plus}/>"Add a piece that has turned up"
          </button>
        }
        <button aria-label="Add a nearby bundle to No. {entry.number}" on.click={@is_naming = true}>
          <Icon name={icons.plus}/>"Add a nearby bundle"
        </button>
      </div>
    }
  </article>
  if @is_adding {
    <LatePieceDialog entry={entry} saver={saver} on.close={@is_adding = false}/>
  }
  if @is_naming {
    <NearbyDialog entry={entry} saver={saver} on.close={@is_naming = false}/>
  }
  if @is_signing {
    <SearchTogetherDialog
      entry={entry}
      saver={saver}
      on.signed={
        @is_signing = false
        @signed_together = value
      }
      on.close={@is_signing = false}
    />
  }
  if @struck_index is some(index) {
    <StrikeDialog entry={entry} saver={saver} index={index} on.close={@struck_index = none}/>
  }
}

view PieceRow(piece: ShownPiece, children: view()) {
  <li>
    if piece.strike is none {
      <b class="number">"{piece.length} mm"</b>
    } else {
      <del class="number muted">"{piece.length} mm"</del>
    }
    <div>
      {words.origin(piece.origin)}
      <small>{words.signature(piece.added)}</small>
      if piece.strike is some(strike) {
        <small class="strike">
          "Struck out: {strike.reason} ({words.signature(strike.struck)})"
        </small>
      }
    </div>
    children()
  </li>
}

// A breakage's status mustn't make this bundle look held, or searched, because another one is.
view EntryBadge(entry: Entry, code: Str) {
  match entry.status {
    :on_hold if not entry.holds(code) => <span class="badge">"Holds other bundles"</span>
    :recovered if not entry.has_search_of(code) => <span class="badge success">"All found"</span>
    else => <StatusBadge status={entry.status}/>
  }
}

pub view StatusBadge(status: Status) {
  <span class="badge {tone(status)}">{status.label}</span>
}

table tone(status: Status) -> Literal {
  :on_hold             => "danger"
  :whole or :recovered => "success"
  :made_whole          => "primary"
  :not_found           => "warning"
}
