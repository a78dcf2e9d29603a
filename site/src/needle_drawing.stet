// Draws the pieces end to end and to scale, over the outline of a whole needle, as they'd be taped
// into a paper log. The log doesn't know which part of the needle each is, so the gap is at the
// point.
import ../../share/lengths { Mm }
import ../../share/tally { Tally }

// The outline is this many units long.
const full_width = 1000

// Where a piece lies along the outline.
data Span { start: Int, width: Int }

pub view NeedleDrawing(tally: Tally) {
  live end = position(tally, tally.found())

  <svg
    class="needle {tally.verdict().name}"
    viewBox="0 0 1000 64"
    role="img"
    aria-label="{tally.found()} mm of a {tally.needle} mm needle"
  >
    <Part span={Span { start: @end, width: full_width - @end }} class="gap"/>
    for i, span in spans(tally) key i {
      <Part span={span} class="piece" y={if i % 2 == 0 { 0 } else { 7 }}/>
    }
  </svg>
}

// An inner svg crops the outline to one span.
view Part(span: Span, ...svg) {
  if span.width > 0 {
    <svg x={span.start} width={span.width} height="56" viewBox="{span.start} 0 {span.width} 56" ...>
      <path
        fill-rule="evenodd"
        d="M10 5H370L460 18H880Q905 14 930 17L998 28L930 39Q905 42 880 38H460L370 51H10L2 43V13Z M890 28a18 5 0 1 0 36 0a18 5 0 1 0-36 0Z"
      />
      <path class="groove" d="M470 28H878"/>
    </svg>
  }
}

fn spans(tally: Tally) -> List<Span> {
  var laid = List<Span>(), so_far: Mm = 0
  for piece in tally.pieces {
    start = position(tally, so_far)
    so_far += piece
    laid.push(Span { start, width: position(tally, so_far) - start })
  }

  laid
}

fn position(tally: Tally, length: Mm) -> Int {
  min(length.units * full_width / tally.needle.units, full_width)
}

// The figures that go under the drawing.
pub view TallyFigures(tally: Tally) {
  <dl class="tally">
    <div><dt>"Whole needle"</dt><dd>"{tally.needle} mm"</dd></div>
    <div><dt>"Pieces"</dt><dd>"{tally.found()} mm"</dd></div>
    <div class.danger={tally.verdict() is :short}>
      <dt>"Missing"</dt><dd>"{tally.missing()} mm"</dd>
    </div>
    <div><dt>"Tolerance"</dt><dd>"{tally.tolerance} mm"</dd></div>
  </dl>
}
