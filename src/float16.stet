// Stores amounts as IEEE 754 half-precision floats.
//
// A float counts units of 2^24 thousandths, so its smallest step, 2^-24, is one gram or one
// micrometer. Every float is then a whole number of thousandths, which prints exactly, and the
// range reaches far past the 65,504 that would otherwise leave out most airliners.
import half { F16 }
import ./amount { max_amount }

const unit = 16_777_216.0
const sign_bit = 0x8000
const max_rank = 0x7bff

// A finite float, as its position among them all in order of size. Zero has only one rank.
pub type Rank = Int where -max_rank <= it <= max_rank

// Any difference between two amounts.
pub type Offset = Int where -2 * max_amount <= it <= 2 * max_amount

// Returns a float's value in thousandths. It uses only integers, for the onboard unit's sake.
pub fn decode(bits: u16) -> Int {
  claim -(1 << 41) < result < 1 << 41

  exponent = Int((bits >> 10) & 0x1f)
  fraction = Int(bits & 0x3ff)
  size = if exponent == 0 { fraction } else { (0x400 + fraction) << (exponent - 1) }
  if bits >= sign_bit { -size } else { size }
}

// False for an infinity, a NaN and -0, none of which a packed file may hold.
pub fn is_ordinary(bits: u16) -> Bool { (bits & 0x7fff) <= max_rank and bits != sign_bit }

pub fn bits_of(rank: Rank) -> u16 {
  u16(if rank < 0 { sign_bit - rank } else { rank })
}

pub fn value_of(rank: Rank) -> Int { decode(bits_of(rank)) }

// Ties go to the even float.
pub fn nearest(offset: Offset) -> Rank {
  bits = Int(F16.from_f64(F64(offset) / unit).bits())
  if bits >= sign_bit { sign_bit - bits } else { bits }
}

pub fn round_down(offset: Offset) -> Rank {
  rank = nearest(offset)
  if value_of(rank) > offset { rank - 1 } else { rank }
}

pub fn round_up(offset: Offset) -> Rank { -round_down(-offset) }

pub fn round_toward_zero(offset: Offset) -> Rank {
  if offset < 0 { round_up(offset) } else { round_down(offset) }
}
