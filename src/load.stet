// What's on board. The names are borrowed, so describing a load takes no heap.
import ./amount { Amount, Weight }

pub type Place = arm(Amount) | position(table: Str, name: Str)
pub data Item { weight: Weight, place: Place }

// Why a load has no verdict. A number is an item's index.
pub type Uncheckable = unknown_envelope | unknown_position(Size) | too_heavy | no_weight
