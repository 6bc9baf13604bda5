// Weights and arms, as whole numbers of thousandths: grams and micrometers. Nothing that decides
// whether a load is inside an envelope uses floating-point arithmetic.
import decimal

// The largest number in a source or a plan, which is 100,000,000 kg or mm. The limit keeps every
// difference within a 16-bit float's range, and every product within 128 bits.
pub const max_amount = 100_000_000_000

pub type Amount = Int where -max_amount <= it <= max_amount
pub type Weight = Int where 0 <= it <= max_amount

// Wide enough for the sum of any two 16-bit floats, whatever a packed file holds.
pub type Coordinate = Int where -(1 << 42) <= it <= 1 << 42

// Returns none for a number that's out of range, or that would have to be rounded. `Decimal.read`
// won't do, since it refuses a long exponent whatever the number's value is.
pub fn parse(word: Str) -> Amount? {
  written = try decimal.split(word)
  (digits, power) = written.significant()
  if digits.is_empty() { return 0 }
  if power < -3 { return none }

  scale = try Int(10).checked_pow(power + 3)
  size = try (try digits.to_int()).checked_mul(scale)
  Amount.of(if written.is_negative { -size } else { size })
}

// With all three places, for a column.
pub fn fixed(amount: i128) -> Text {
  size = amount.abs()
  "{if amount < 0 { "-" } else { "" }}{size / 1000}.{Int(size % 1000).zero_pad(3)}"
}

// The same for a shift, with a plus sign if it's above zero.
pub fn signed(shift: Int) -> Text { "{if shift > 0 { "+" } else { "" }}{fixed(shift)}" }

pub fn short(amount: i128) -> Text { fixed(amount).without_trailing_zeros() }
