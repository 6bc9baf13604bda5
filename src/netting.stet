// Keeps the running totals that a plan's stages are judged from.
//
// A position has one arm, whatever its error is. So what's loaded and unloaded there has to cancel
// before the table's tolerance is allowed for, or a load that had left would still widen the range.
part netting_proofs

import ./image { Image }
import ./load { Item, Place, Uncheckable }
import ./places { apart_from, total_splits, weight_at }
import ./weighing { Totals, arms_at, first_mistake, nothing }

// The totals before any item, and after each, as far as the first unknown position.
pub type Ledger { pub readonly file: Image, pub readonly items: [Item], running: List<Totals> }
  claim 1 <= @running.size <= @items.size + 1
  claim every count, totals in @running { are_net_totals(@file, totals, @items[..count]) }
  claim @running.size > @items.size or arms_at(@file, @items[@running.size - 1].place) is none

pub fn Ledger.new(file: Image, items: [Item]) -> Ledger {
  weights = running_weights(items)
  var totals = nothing, running: List<Totals> = [totals]
  for at, item in items {
    invariant running.size == at + 1 and running[at] == totals
    invariant every count, earlier in running { are_net_totals(file, earlier, items[..count]) }

    // What's at this place now counts in place of what was there.
    arms = arms_at(file, item.place) else break
    (before, after) = (arms.carrying(weights[at] - item.weight), arms.carrying(weights[at]))
    proof one_place_changes(file, items[..at], item)
    prove items[..at + 1] == items[..at] + [item]
    totals.weight += item.weight
    totals.low += after.low - before.low
    totals.high += after.high - before.high
    running.push(totals)
  }

  Ledger { file, items, running }
}

// The totals of the first `count` items.
pub fn Ledger.totals(self, count: Size) -> Totals fails Uncheckable {
  require count <= @items.size
  claim if succeeds { are_net_totals(@file, result, @items[..count]) }
  claim if fails {
    any item in @items[..count] { arms_at(@file, item.place) is none }
  }

  @running.get(count) else fail first_mistake(@items[..count], @running.size - 1)
}

// For each item, the weight at its place once it's been loaded or unloaded.
pub fn running_weights(items: [Item]) -> List<i128> {
  claim result.size == items.size
  claim every at, item in items { result[at] == weight_at(items[..at + 1], item.place) }

  var weights = List<i128>(), held = Map<Place, i128>()
  for at, item in items {
    invariant every place: Place { (held.get(place) else 0) == weight_at(items[..at], place) }

    weight = (held.get(item.place) else 0) + item.weight
    held[item.place] = weight
    weights.push(weight)
  }

  weights
}
