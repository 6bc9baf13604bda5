// Weights and arms, as whole numbers of thousandths: grams and micrometers. Nothing that decides
// whether a load is inside an envelope uses floating-point arithmetic.

// The largest number in a source or a plan, which is 100,000,000 kg or mm. The limit keeps every
// difference within a 16-bit float's range, and every product within 128 bits.
pub const max_amount = 100_000_000_000

pub type Amount = Int where -max_amount <= it <= max_amount
pub type Weight = Int where 0 <= it <= max_amount

// Wide enough for the sum of any two 16-bit floats, whatever a packed file holds.
pub type Coordinate = Int where -(1 << 42) <= it <= 1 << 42

type Thousandths = Decimal(3)

const digits = ascii_set("0123456789")

// Returns none for a number that's out of range, that has a fourth decimal place, or that would
// have to be rounded.
pub fn parse(word: Str) -> Amount? {
  if word.cut('.').1 is some(places) and places.bytes.skip(0, digits) > 3 { return none }
  Amount.of((try Thousandths.read(word)).units)
}

// With all three places, for a column.
pub fn fixed(amount: Int) -> Text { Thousandths.units(amount).text() }

pub fn short(amount: Int) -> Text { fixed(amount).without_trailing_zeros() }
