// A position has one arm, whatever its error is. So what's loaded and unloaded there has to cancel
// before the table's tolerance is allowed for, or a load that had left would still widen the range.
import ./image { Image }
import ./load { Item, Place, Uncheckable }
import ./weighing { Totals, arms_at, first_mistake, nothing }

// The totals before any item, and after each, as far as the first unknown position.
pub type Ledger { pub readonly file: Image, pub readonly items: [Item], running: List<Totals> }
  claim 1 <= @running.size <= @items.size + 1
  claim every count, totals in @running { are_net_totals(@file, totals, @items[..count]) }
  claim @running.size > @items.size or arms_at(@file, @items[@running.size - 1].place) is none

pub fn Ledger.new(file: Image, items: [Item]) -> Ledger {
  weights = running_weights(items)
  var totals = nothing, running: List<Totals> = [totals]
  for at, item in items {
    invariant running.size == at + 1 and running[at] == totals
    invariant every count, earlier in running { are_net_totals(file, earlier, items[..count]) }

    // What's at this place now counts in place of what was there.
    arms = arms_at(file, item.place) else break
    (before, after) = (arms.carrying(weights[at] - item.weight), arms.carrying(weights[at]))
    proof one_place_changes(file, items[..at], item)
    prove items[..at + 1] == items[..at] + [item]
    totals.weight += item.weight
    totals.low += after.low - before.low
    totals.high += after.high - before.high
    running.push(totals)
  }

  Ledger { file, items, running }
}

// The totals of the first `count` items.
pub fn Ledger.totals(self, count: Size) -> Totals fails Uncheckable {
  require count <= @items.size
  claim if succeeds { are_net_totals(@file, result, @items[..count]) }
  claim if fails {
    any item in @items[..count] { arms_at(@file, item.place) is none }
  }

  @running.get(count) else fail first_mistake(@items[..count], @running.size - 1)
}

// Whether these are the items' totals, with each table's tolerance on just the difference between
// what's been loaded and unloaded at each position.
pub spec fn are_net_totals(file: Image, totals: Totals, items: [Item]) -> Bool {
  totals.weight == items.sum(item => item.weight)
    and totals.low == least_net_moment(file, items)
    and totals.high == greatest_net_moment(file, items)
}

pub spec fn least_net_moment(file: Image, items: [Item]) -> Int {
  items.sum(item => item.weight * low_arm(file, items, item.place))
}

pub spec fn greatest_net_moment(file: Image, items: [Item]) -> Int {
  items.sum(item => item.weight * high_arm(file, items, item.place))
}

pub spec fn low_arm(file: Image, items: [Item], place: Place) -> Int {
  arms = arms_at(file, place) else return 0
  if weight_at(items, place) < 0 { arms.greatest } else { arms.least }
}

pub spec fn high_arm(file: Image, items: [Item], place: Place) -> Int {
  arms = arms_at(file, place) else return 0
  if weight_at(items, place) < 0 { arms.least } else { arms.greatest }
}

// For each item, the weight at its place once it's been loaded or unloaded.
pub fn running_weights(items: [Item]) -> List<i128> {
  claim result.size == items.size
  claim every at, item in items { result[at] == weight_at(items[..at + 1], item.place) }

  var weights = List<i128>(), held = Map<Place, i128>()
  for at, item in items {
    invariant every place: Place { (held.get(place) else 0) == weight_at(items[..at], place) }

    weight = (held.get(item.place) else 0) + item.weight
    held[item.place] = weight
    weights.push(weight)
  }

  weights
}

pub spec fn weight_at(items: [Item], place: Place) -> Int {
  items.sum(item => if item.place == place { item.weight } else { 0 })
}

pub spec fn is_same_load(first: [Item], second: [Item]) -> Bool {
  every place: Place { weight_at(first, place) == weight_at(second, place) }
}

// Whether no position has weight both put on and taken off.
pub spec fn is_netted(items: [Item]) -> Bool {
  every on in items {
    every off in items {
      on.place is :arm(_) or on.place != off.place or on.weight <= 0 or off.weight >= 0
    }
  }
}

// Any total that's in proportion to the weight at each place is the same for the same load.
pub proof fn totals_agree(first: [Item], second: [Item], rate: fn(Place) -> Int) {
  require is_same_load(first, second)
  claim first.sum(item => item.weight * rate(item.place))
    == second.sum(item => item.weight * rate(item.place))
  decreases first.size + second.size

  if first.is_empty() and second.is_empty() { return }
  place = if first.is_empty() { second[0].place } else { first[0].place }
  total_splits(first, place, rate)
  total_splits(second, place, rate)
  totals_agree(apart_from(first, place), apart_from(second, place), rate)
}

// A total is no greater than another if that's so at each place.
pub proof fn totals_keep_order(items: [Item], lesser: fn(Place) -> Int, greater: fn(Place) -> Int) {
  require every item in items {
    weight_at(items, item.place) * lesser(item.place)
      <= weight_at(items, item.place) * greater(item.place)
  }

  claim items.sum(item => item.weight * lesser(item.place))
    <= items.sum(item => item.weight * greater(item.place))
  decreases items.size

  first = items.first() else return
  total_splits(items, first.place, lesser)
  total_splits(items, first.place, greater)
  totals_keep_order(apart_from(items, first.place), lesser, greater)
}

proof fn one_place_changes(file: Image, items: [Item], item: Item) {
  spec more = items + [item]
  claim least_net_moment(file, more) - least_net_moment(file, items)
    == weight_at(more, item.place) * low_arm(file, more, item.place)
      - weight_at(items, item.place) * low_arm(file, items, item.place)
  claim greatest_net_moment(file, more) - greatest_net_moment(file, items)
    == weight_at(more, item.place) * high_arm(file, more, item.place)
      - weight_at(items, item.place) * high_arm(file, items, item.place)

  total_splits(items, item.place, place => low_arm(file, items, place))
  total_splits(more, item.place, place => low_arm(file, more, place))
  total_splits(items, item.place, place => high_arm(file, items, place))
  total_splits(more, item.place, place => high_arm(file, more, place))
  others = apart_from(items, item.place)
  prove apart_from(more, item.place) == others
  prove every other in others {
    low_arm(file, more, other.place) == low_arm(file, items, other.place)
      and high_arm(file, more, other.place) == high_arm(file, items, other.place)
  }
}

spec fn apart_from(items: [Item], place: Place) -> [Item] {
  items.filter(item => item.place != place)
}

proof fn total_splits(items: [Item], place: Place, rate: fn(Place) -> Int) {
  claim items.sum(item => item.weight * rate(item.place))
    == weight_at(items, place) * rate(place)
      + apart_from(items, place).sum(item => item.weight * rate(item.place))
  claim every other: Place {
    weight_at(apart_from(items, place), other)
      == if other == place { 0 } else { weight_at(items, other) }
  }

  if not items.is_empty() { total_splits(items[..items.size - 1], place, rate) }
}
