// Terms and lemmas for proofs about the weight that a list of items leaves at each place. Nothing
// here runs, and none of it depends on a packed file or a source.
import ./load { Item, Place }

pub spec fn weight_at(items: [Item], place: Place) -> Int {
  items.sum(item => if item.place == place { item.weight } else { 0 })
}

pub spec fn is_same_load(first: [Item], second: [Item]) -> Bool {
  every place: Place { weight_at(first, place) == weight_at(second, place) }
}

// Any total that's in proportion to the weight at each place is the same for the same load.
pub proof fn totals_agree(first: [Item], second: [Item], rate: fn(Place) -> Int) {
  require is_same_load(first, second)
  claim first.sum(item => item.weight * rate(item.place))
    == second.sum(item => item.weight * rate(item.place))
  decreases first.size + second.size

  if first.is_empty() and second.is_empty() { return }
  place = if first.is_empty() { second[0].place } else { first[0].place }
  total_splits(first, place, rate)
  total_splits(second, place, rate)
  totals_agree(apart_from(first, place), apart_from(second, place), rate)
}

// A total is no greater than another if that's so at each place.
pub proof fn totals_keep_order(items: [Item], lesser: fn(Place) -> Int, greater: fn(Place) -> Int) {
  require every item in items {
    weight_at(items, item.place) * lesser(item.place)
      <= weight_at(items, item.place) * greater(item.place)
  }

  claim items.sum(item => item.weight * lesser(item.place))
    <= items.sum(item => item.weight * greater(item.place))
  decreases items.size

  first = items.first() else return
  total_splits(items, first.place, lesser)
  total_splits(items, first.place, greater)
  totals_keep_order(apart_from(items, first.place), lesser, greater)
}

pub spec fn apart_from(items: [Item], place: Place) -> [Item] {
  items.filter(item => item.place != place)
}

pub proof fn total_splits(items: [Item], place: Place, rate: fn(Place) -> Int) {
  claim items.sum(item => item.weight * rate(item.place))
    == weight_at(items, place) * rate(place)
      + apart_from(items, place).sum(item => item.weight * rate(item.place))
  claim every other: Place {
    weight_at(apart_from(items, place), other)
      == if other == place { 0 } else { weight_at(items, other) }
  }

  if not items.is_empty() { total_splits(items[..items.size - 1], place, rate) }
}
