// One breakage, with its pieces and everything that has happened to it.
import ../../src/breakage { Status }
import ../../src/entry { Entry, ShownPiece }
import ./needle_drawing { NeedleDrawing, TallyFigures }
import ./words

pub view EntryCard(entry: Entry) {
  <article class="card stack entry">
    <header class="row">
      <hgroup>
        <h2>"No. {entry.number} · Machine {entry.machine}"</h2>
        <p>"{entry.line} · {entry.needle} · {words.signature(entry.recorded)}"</p>
      </hgroup>
      <StatusBadge status={entry.status}/>
    </header>
    if not entry.note.is_blank() { <p class="note">{entry.note}</p> }
    <NeedleDrawing tally={entry.tally}/>
    <TallyFigures tally={entry.tally}/>
    <ul class="list pieces">
      for i, piece in entry.pieces key i { <PieceRow piece={piece}/> }
      if entry.pieces.is_empty() { <li class="muted">"No pieces were handed in."</li> }
    </ul>
  </article>
}

view PieceRow(piece: ShownPiece) {
  <li>
    <b class="number">"{piece.length} mm"</b>
    <div>{words.origin(piece.origin)} <small>{words.signature(piece.added)}</small></div>
  </li>
}

pub view StatusBadge(status: Status) {
  <span class="badge {tone(status)}">{words.status(status)}</span>
}

table tone(status: Status) -> Literal {
  :on_hold             => "danger"
  :whole or :recovered => "success"
  :not_found           => "warning"
}
