// What a ledger's totals mean, and why an item changes only its own place's part in them.
part of netting

// Whether these are the items' totals, with each table's tolerance on just the difference between
// what's been loaded and unloaded at each position.
pub spec fn are_net_totals(file: Image, totals: Totals, items: [Item]) -> Bool {
  totals.weight == items.sum(item => item.weight)
    and totals.low == least_net_moment(file, items)
    and totals.high == greatest_net_moment(file, items)
}

pub spec fn least_net_moment(file: Image, items: [Item]) -> Int {
  items.sum(item => item.weight * low_arm(file, items, item.place))
}

pub spec fn greatest_net_moment(file: Image, items: [Item]) -> Int {
  items.sum(item => item.weight * high_arm(file, items, item.place))
}

pub spec fn low_arm(file: Image, items: [Item], place: Place) -> Int {
  arms = arms_at(file, place) else return 0
  if weight_at(items, place) < 0 { arms.greatest } else { arms.least }
}

pub spec fn high_arm(file: Image, items: [Item], place: Place) -> Int {
  arms = arms_at(file, place) else return 0
  if weight_at(items, place) < 0 { arms.least } else { arms.greatest }
}

proof fn one_place_changes(file: Image, items: [Item], item: Item) {
  spec more = items + [item]
  claim least_net_moment(file, more) - least_net_moment(file, items)
    == weight_at(more, item.place) * low_arm(file, more, item.place)
      - weight_at(items, item.place) * low_arm(file, items, item.place)
  claim greatest_net_moment(file, more) - greatest_net_moment(file, items)
    == weight_at(more, item.place) * high_arm(file, more, item.place)
      - weight_at(items, item.place) * high_arm(file, items, item.place)

  total_splits(items, item.place, place => low_arm(file, items, place))
  total_splits(more, item.place, place => low_arm(file, more, place))
  total_splits(items, item.place, place => high_arm(file, items, place))
  total_splits(more, item.place, place => high_arm(file, more, place))
  others = apart_from(items, item.place)
  prove apart_from(more, item.place) == others
  prove every other in others {
    low_arm(file, more, other.place) == low_arm(file, items, other.place)
      and high_arm(file, more, other.place) == high_arm(file, items, other.place)
  }
}
