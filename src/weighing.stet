// Adds up a load's items, with the arms that the packed file gives for them.
import ./amount { Weight, max_amount }
import ./band { Band, max_arm, max_couple, parts }
import ./image { Image }
import ./load { Item, ItemsMoment, ItemsWeight, Place, Uncheckable }

// Some items' weight, and their least and greatest moments, in gram-micrometers. A band counts in
// finer parts, which fuel needs, and so it hasn't room for every moment that unloads can leave.
pub data Totals { weight: ItemsWeight = 0, low: ItemsMoment = 0, high: ItemsMoment = 0 }

pub const nothing = Totals {}

// Returns a band for these totals, and the excess that it has no room for.
pub fn Totals.split(self) -> (Band, Totals) fails Uncheckable {
  claim if succeeds {
    (band, excess) = result
    band.weight == @weight
      and excess.weight == 0
      and band.low + parts * excess.low == parts * @low
      and band.high + parts * excess.high == parts * @high
  }

  // There's an excess only if the moments can't go in the band, and then it has all of them.
  claim if succeeds {
    (band, excess) = result
    excess == nothing
      or (band.low == 0
        and band.high == 0
        and max(excess.low.abs(), excess.high.abs()) * parts
          > band.weight * max_arm * parts + max_couple)
  }

  if @weight < 0 { fail :negative_weight }
  weight = Weight.of(@weight) else fail :too_heavy
  if Band.of_whole(weight, @low, @high) is some(band) { return (band, nothing) }
  (Band { weight, low: 0, high: 0 }, Totals { ..self, weight: 0 })
}

// Allows for a table's tolerance on each item by itself, which takes no heap.
pub fn weigh(file: Image, items: [Item]) -> Totals fails Uncheckable {
  claim if succeeds {
    every item in items { arms_at(file, item.place) is not none }
      and result.weight == items.sum(item => item.weight)
      and result.low == items.sum(item => least_moment(file, item))
      and result.high == items.sum(item => greatest_moment(file, item))
  }

  var weight = i128(0), low: ItemsMoment = 0, high: ItemsMoment = 0
  for at, item in items {
    // Each end of the range is the sum of that end for the items so far.
    invariant low == items[..at].sum(done => least_moment(file, done))
    invariant high == items[..at].sum(done => greatest_moment(file, done))

    arms = arms_at(file, item.place) else fail first_mistake(items, at)
    added = arms.carrying(item.weight)
    weight += added.weight
    low = ItemsMoment.of(low + added.low) else fail :too_heavy
    high = ItemsMoment.of(high + added.high) else fail :too_heavy
  }

  Totals { weight, low, high }
}

// Why items can't be weighed, given the first of them whose position is unknown. If nothing is
// taken off, a load that's too heavy by then is the earlier mistake.
pub fn first_mistake(items: [Item], unknown: Size) -> Uncheckable {
  require unknown < items.size

  is_too_heavy = items.all(item => item.weight >= 0)
    and items[..unknown].sum(item => i128(item.weight)) > max_amount
  if is_too_heavy { :too_heavy } else { :unknown_position(unknown) }
}

type Arm = Int where -max_arm <= it <= max_arm

// The arms that the source may have had for a place.
pub data Arms { least: Arm, greatest: Arm }

// The totals of a weight here. Taking weight off leaves the least moment if its arm was the
// greatest.
pub fn Arms.carrying(self, weight: ItemsWeight) -> Totals {
  (forward, aft) = (weight * @least, weight * @greatest)
  (low, high) = if weight < 0 { (aft, forward) } else { (forward, aft) }
  Totals { weight, low, high }
}

pub fn arms_at(file: Image, place: Place) -> Arms? {
  match place {
    :arm(arm) => Arms { least: arm, greatest: arm }
    :position(table, name) => {
      section = try file.find(:table, table)
      arm = try section.find_arm(name)
      Arms { least: arm - section.tolerance(), greatest: arm + section.tolerance() }
    }
  }
}

pub spec fn least_moment(file: Image, item: Item) -> Int {
  arms = arms_at(file, item.place) else return 0
  item.weight * if item.weight < 0 { arms.greatest } else { arms.least }
}

pub spec fn greatest_moment(file: Image, item: Item) -> Int {
  arms = arms_at(file, item.place) else return 0
  item.weight * if item.weight < 0 { arms.least } else { arms.greatest }
}
