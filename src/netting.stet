// A position has one arm, whatever its error is. So what's loaded and unloaded there has to cancel
// before the table's tolerance is allowed for, or a load that had left would still widen the range.
import ./load { Item, Uncheckable }

// Moves all the weight at each position to the first item that names it. Every item keeps its index
// and its place, so one that's unknown is still found, and blamed on the right line.
pub fn netted(items: [Item]) -> List<Item> fails Uncheckable {
  var net = copy items, firsts = Map<(Str, Str), Size>()
  for at, item in items {
    :position(table, name) = item.place else continue
    if firsts.get((table, name)) is some(first) {
      net[first].weight = net[first].weight.checked_add(item.weight) else fail :too_heavy
      net[at].weight = 0
    } else {
      firsts[(table, name)] = at
    }
  }

  net
}
