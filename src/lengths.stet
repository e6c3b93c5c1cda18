// Lengths are written in millimeters, and kept as whole micrometers. Nothing is rounded, so a move
// that's exactly at the margin always gets the same verdict.

// One kilometer. It's far beyond any deck, and the product of two lengths still fits in an Int.
pub const max_length = 1_000_000_000

// A position along x or y.
pub type Coordinate = Int where -max_length <= it <= max_length

// A size, or a height above the deck.
pub type Length = Int where 0 <= it <= max_length

// A height that the head may need: a top, plus the margin, plus the length of its tips.
pub type Height = Int where 0 <= it <= 3 * max_length

type Millimeters = Decimal(3)

// Returns none unless the text is a number of millimeters that's a whole number of micrometers.
pub fn read_millimeters(text: Str) -> Int? {
  millimeters = try Millimeters.read(text)
  millimeters.units
}

pub fn millimeters(micrometers: Int) -> Text {
  Millimeters.units(micrometers).text().without_trailing_zeros()
}

expect read_millimeters("14.4") == 14_400
expect read_millimeters("-0.001") == -1
expect read_millimeters("0.0001") is none
expect read_millimeters("NaN") is none
expect millimeters(100_000) == "100"
expect millimeters(-50) == "-0.05"

test "a printed length reads back exactly" (micrometers: Int) {
  expect read_millimeters(millimeters(micrometers)) == micrometers
}
