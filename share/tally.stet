// Comparing a needle's pieces with its length. The server decides by this, and the desk's form
// shows the same answer while the clerk types.
import ./lengths { Mm, NeedleLength, PieceLength, Tolerance }

pub const max_pieces = 30

pub data Tally { needle: NeedleLength, tolerance: Tolerance, pieces: List<PieceLength> }

pub type Verdict = short | whole | too_long

pub fn Tally.found(self) -> Mm { @pieces.sum(piece => Mm(piece)) }
pub fn Tally.missing(self) -> Mm { max(@needle - @found(), 0) }

pub fn Tally.verdict(self) -> Verdict {
  claim (result is :short) == (@needle - @pieces.sum(piece => Mm(piece)) > @tolerance)
  claim (result is :too_long) == (@pieces.sum(piece => Mm(piece)) - @needle > @tolerance)

  found = @found()
  if found < @needle - @tolerance { return :short }
  if found > @needle + @tolerance { return :too_long }
  :whole
}
