// A position has one arm, whatever its error is. So what's loaded and unloaded there has to cancel
// before the table's tolerance is allowed for, or a load that had left would still widen the range.
import ./load { Item, Place, Uncheckable }

// Moves all the weight at each position to the first item that names it. Every item keeps its index
// and its place, so one that's unknown is still found, and blamed on the right line.
pub fn netted(items: [Item]) -> List<Item> fails Uncheckable {
  claim if succeeds { is_netting_of(result, items) and is_netted(result) }

  var net = copy items, firsts = Map<(Str, Str), Size>()
  for at, item in items {
    invariant net.size == items.size
      and every index, each in items { net[index].place == each.place }
    invariant every later in at..items.size { net[later] == items[later] }

    // Weight only moves between items at the same position.
    invariant is_same_load(net, items)
    invariant every key, first in firsts {
      first < at and net[first].place == :position(key.0, key.1)
    }

    invariant every done in 0..at {
      if net[done].place is :position(table, name) {
        firsts.get((table, name)) is some(first) and (first == done or net[done].weight == 0)
      }
    }

    :position(table, name) = item.place else continue
    if firsts.get((table, name)) is some(first) {
      net[first].weight = net[first].weight.checked_add(item.weight) else fail :too_heavy
      net[at].weight = 0
    } else {
      firsts[(table, name)] = at
    }
  }

  net
}

// For each item, the weight at its place once it's been loaded or unloaded.
pub fn running_weights(items: [Item]) -> List<i128> {
  claim result.size == items.size
  claim every at, item in items { result[at] == weight_at(items[..at + 1], item.place) }

  var weights = List<i128>(), held = Map<Place, i128>()
  for at, item in items {
    invariant every place: Place { (held.get(place) else 0) == weight_at(items[..at], place) }

    weight = (held.get(item.place) else 0) + item.weight
    held[item.place] = weight
    weights.push(weight)
  }

  weights
}

pub spec fn weight_at(items: [Item], place: Place) -> Int {
  items.sum(item => if item.place == place { item.weight } else { 0 })
}

pub spec fn is_same_load(first: [Item], second: [Item]) -> Bool {
  every place: Place { weight_at(first, place) == weight_at(second, place) }
}

pub spec fn is_netting_of(net: [Item], items: [Item]) -> Bool {
  is_same_load(net, items)
    and net.size == items.size
    and every at, item in items { net[at].place == item.place }
}

// Whether no position has weight both put on and taken off.
pub spec fn is_netted(items: [Item]) -> Bool {
  every on in items {
    every off in items {
      on.place is :arm(_) or on.place != off.place or on.weight <= 0 or off.weight >= 0
    }
  }
}

// Any total that's in proportion to the weight at each place is the same for the same load.
pub proof fn totals_agree(first: [Item], second: [Item], rate: fn(Place) -> Int) {
  require is_same_load(first, second)
  claim first.sum(item => item.weight * rate(item.place))
    == second.sum(item => item.weight * rate(item.place))
  decreases first.size + second.size

  if first.is_empty() and second.is_empty() { return }
  place = if first.is_empty() { second[0].place } else { first[0].place }
  total_splits(first, place, rate)
  total_splits(second, place, rate)
  totals_agree(apart_from(first, place), apart_from(second, place), rate)
}

spec fn apart_from(items: [Item], place: Place) -> [Item] {
  items.filter(item => item.place != place)
}

proof fn total_splits(items: [Item], place: Place, rate: fn(Place) -> Int) {
  claim items.sum(item => item.weight * rate(item.place))
    == weight_at(items, place) * rate(place)
      + apart_from(items, place).sum(item => item.weight * rate(item.place))
  claim every other: Place {
    weight_at(apart_from(items, place), other)
      == if other == place { 0 } else { weight_at(items, other) }
  }

  if not items.is_empty() { total_splits(items[..items.size - 1], place, rate) }
}
