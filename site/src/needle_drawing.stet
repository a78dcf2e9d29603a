// Draws the pieces end to end and to scale, over the outline of a whole needle, as they'd be taped
// into a paper log. The log doesn't know which part of the needle each is, so the gap is at the
// point.
import ../../share/lengths { Mm }
import ../../share/tally { Tally }

// The outline is this many units long.
const full_width = 1000

// Where a piece lies along the outline.
data Span { start: Int, width: Int }

pub view NeedleDrawing(tally: Tally) {
  live end = position(tally, tally.found())

  <svg
    class="needle {tally.verdict().name}"
    viewBox="0 0 1000 80"
    role="img"
    aria-label="{tally.found()} mm of a {tally.needle} mm needle"
  >
    <Part span={Span { start: @end, width: full_width - @end }} class="gap"/>
    for i, span in spans(tally) key i {
      <Part span={span} class="piece" y={if i % 2 == 0 { 0 } else { 8 }}/>
    }
  </svg>
}

// An inner svg crops the outline to one span.
view Part(span: Span, ...svg) {
  if span.width > 0 {
    <svg x={span.start} width={span.width} height="72" viewBox="{span.start} 0 {span.width} 72" ...>
      <path
        fill-rule="evenodd"
        d="M12 4H370L460 22H875Q905 16 932 21L998 36L932 51Q905 56 875 50H460L370 68H12L2 58V14Z M886 36a20 7 0 1 0 40 0a20 7 0 1 0-40 0Z"
      />
      <path class="groove" d="M470 36H870"/>
    </svg>
  }
}

fn spans(tally: Tally) -> List<Span> {
  var laid = List<Span>(), so_far: Mm = 0
  for piece in tally.pieces {
    start = position(tally, so_far)
    so_far += piece
    laid.push(Span { start, width: position(tally, so_far) - start })
  }

  laid
}

fn position(tally: Tally, length: Mm) -> Int {
  min(length.units * full_width / tally.needle.units, full_width)
}

// The figures that go under the drawing.
pub view TallyFigures(tally: Tally) {
  <dl class="tally">
    <div><dt>"Whole needle"</dt><dd>"{tally.needle} mm"</dd></div>
    <div><dt>"Pieces"</dt><dd>"{tally.found()} mm"</dd></div>
    <div class.danger={tally.verdict() is :short}>
      <dt>"Missing"</dt><dd>"{tally.missing()} mm"</dd>
    </div>
    <div><dt>"Tolerance"</dt><dd>"{tally.tolerance} mm"</dd></div>
  </dl>
}
