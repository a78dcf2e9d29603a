// Lengths, which are exact to the hundredth of a millimeter that a caliper shows.

pub type Mm = Decimal(2)

// A form shows the message that follows each `where`.
pub type NeedleLength = Mm where 10 <= it <= 100, "Enter a length from 10 to 100 mm."
pub type PieceLength = Mm where 0 < it <= 100, "Enter a length in millimeters, such as 12.5."
pub type Tolerance = Mm where 0 <= it <= 2, "Enter a tolerance from 0 to 2 mm."
