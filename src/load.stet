// What's on board. The names are borrowed, so describing a load takes no heap.
import ./amount { Amount, Weight }

pub type Place = arm(Amount) | position(table: Str, name: Str)

// A weight that's been taken off is negative. Each item has its own allowance for a table's
// tolerance, even if another is at the same position.
pub data Item { weight: Int, place: Place }

// Items' total moment, in gram-micrometers. It would take 2^46 lines of a plan to fill this.
pub type ItemsMoment = i128 where -(1 << 126) <= it <= 1 << 126

// Items' total weight, in grams. No list is long enough to fill this.
pub type ItemsWeight = i128 where -(1 << 120) <= it <= 1 << 120

// All that a tank holds. Its moment isn't the sum of its portions', so a tank is listed only once.
pub data Fuel { tank: Str, weight: Weight }

// What a tank holds as a burn starts, and as it ends.
pub data Burn { tank: Str, start: Weight, end: Weight } where end <= start

pub fn Burn.at(self, weight: Weight) -> Fuel { Fuel { tank: @tank, weight } }

// Why a load has no verdict. A number is an item's index.
pub type Uncheckable =
  | unknown_envelope
  | unknown_position(Size)
  | unknown_tank
  | repeated_tank
  | overfull
  | too_heavy
  | negative_weight
  | no_weight
