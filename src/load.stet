// What's on board. The names are borrowed, so describing a load takes no heap.
import ./amount { Amount, Weight }

pub type Place = arm(Amount) | position(table: Str, name: Str)
pub data Item { weight: Weight, place: Place }

// All that a tank holds. Its moment isn't the sum of its portions', so a tank is listed only once.
pub data Fuel { tank: Str, weight: Weight }

// Why a load has no verdict. A number is an item's index.
pub type Uncheckable =
  | unknown_envelope
  | unknown_position(Size)
  | unknown_tank
  | repeated_tank
  | overfull
  | too_heavy
  | no_weight
