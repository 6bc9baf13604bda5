// The same load check, from the source's exact numbers.
import ./amount { Amount, Weight }
import ./exact { Exact }
import ./load { Burn, Fuel, Item, ItemsMoment, ItemsWeight, Place, Uncheckable }
import ./polygon { Balance, Point, index_before }
import ./source { Aircraft, Level }

pub data Verdict { load: Exact, is_accepted: Bool }

// Some items' weight and their moment, in gram-micrometers.
pub data Totals { weight: ItemsWeight = 0, moment: ItemsMoment = 0 }

pub spec fn Totals.are_of(self, aircraft: Aircraft, items: [Item]) -> Bool {
  @weight == items.sum(item => item.weight)
    and @moment == items.sum(item => moment_of(aircraft, item))
    and knows_places(aircraft, items)
}

pub spec fn knows_places(aircraft: Aircraft, items: [Item]) -> Bool {
  every item in items { arm_at(aircraft, item.place) is not none }
}

fn Totals.load(self) -> Exact fails Uncheckable {
  if @weight < 0 { fail :negative_weight }
  Exact(Weight.of(@weight) else fail :too_heavy, @moment)
}

// The totals before any item, and after each, as far as the first unknown position.
pub type Ledger {
  pub readonly aircraft: read Aircraft,
  pub readonly items: [Item],
  running: List<Totals>,
}
  claim 1 <= @running.size <= @items.size + 1
  claim every count, totals in @running { totals.are_of(@aircraft, @items[..count]) }

pub fn Ledger.new(aircraft: Aircraft, items: [Item]) -> Ledger {
  var totals = Totals {}, running: List<Totals> = [totals]
  for at, item in items {
    invariant running.size == at + 1 and running[at] == totals

    // Each entry has the totals of the items before it.
    invariant every count, earlier in running { earlier.are_of(aircraft, items[..count]) }

    arm = arm_at(aircraft, item.place) else break
    totals.weight += item.weight
    totals.moment += i128(item.weight) * arm
    running.push(totals)
  }

  Ledger { aircraft, items, running }
}

// The totals of the first `count` items.
pub fn Ledger.totals(self, count: Size) -> Totals fails Uncheckable {
  require count <= @items.size
  claim if succeeds { result.are_of(@aircraft, @items[..count]) }

  @running.get(count) else fail :unknown_position(@running.size - 1)
}

pub fn check(aircraft: Aircraft, envelope: Str, totals: Totals, fuel: [Fuel]) -> Verdict
    fails Uncheckable {
  limits = aircraft.envelopes.get(envelope) else fail :unknown_envelope
  load = add_fuel(aircraft, totals.load(), fuel)
  if load.weight == 0 { fail :no_weight }
  Verdict { is_accepted: load.is_within(limits.vertices), load }
}

// Whether `check` would accept every gram of a burn, with `others` in the other tanks.
pub fn accepts_burn(
  aircraft: Aircraft,
  envelope: Str,
  totals: Totals,
  others: [Fuel],
  burn: Burn,
) -> Bool fails Uncheckable {
  limits = aircraft.envelopes.get(envelope) else fail :unknown_envelope
  rest = add_fuel(aircraft, totals.load(), others)
  if rest.weight + burn.end == 0 { fail :no_weight }

  var held = burn.start
  loop {
    stretch = stretch_of(aircraft, burn.at(held))
    load = rest.plus(stretch.at(held)) else fail :too_heavy
    if not load.is_within(limits.vertices) { return false }

    least = max(stretch.lower.weight, burn.end)
    held -= BurnInStretch { rest, stretch, held }.steady_drop(limits.vertices, held - least)
    if held == burn.end { return true }
    held -= 1
  }
}

// A burn within one stretch of a tank, from where the tank holds `held`.
data BurnInStretch { rest: read Exact, stretch: Stretch, held: Weight }

// How much can be burned, up to `most`, while the load passes no vertex's weight and stays on the
// same side of every edge. That leaves its verdict as it is.
fn BurnInStretch.steady_drop(self, vertices: [Point], most: Int) -> Int {
  start = @after(0)
  var drop = most
  for vertex in vertices {
    if vertex.weight <= start.weight { drop = min(drop, max(start.weight - vertex.weight - 1, 0)) }
  }

  for at, to in vertices {
    from = vertices[index_before(at, vertices.size)]
    if (from.weight < start.weight) == (to.weight < start.weight) { continue }
    if start.keeps_side(@after(drop), from, to) { continue }

    var too_far = drop
    drop = 0
    while too_far - drop > 1 {
      middle = (drop + too_far) / 2
      if start.keeps_side(@after(middle), from, to) { drop = middle } else { too_far = middle }
    }
  }

  drop
}

fn BurnInStretch.after(self, drop: Int) -> Exact {
  @rest.plus(@stretch.at(@held - drop)) else panic("the burn's start wasn't too heavy")
}

pub fn arm_at(aircraft: Aircraft, place: Place) -> Amount? {
  match place {
    :arm(arm) => arm
    :position(table, name) => try (try aircraft.tables.get(table)).arms.get(name)
  }
}

pub spec fn moment_of(aircraft: Aircraft, item: Item) -> Int {
  if arm_at(aircraft, item.place) is some(arm) { item.weight * arm } else { 0 }
}

pub fn add_fuel(aircraft: Aircraft, take dry: Exact, fuel: [Fuel]) -> Exact fails Uncheckable {
  claim if succeeds {
    fueled(aircraft, (old dry).balance(), fuel) == result.balance()
  }

  spec start = dry.balance()
  var load = dry
  for at, held in fuel {
    invariant fueled(aircraft, start, fuel[..at]) == load.balance()

    load = load.plus(stretch_of(aircraft, held).at(held.weight)) else fail :too_heavy
  }

  load
}

pub spec fn fueled(aircraft: Aircraft, dry: Balance, fuel: [Fuel]) -> Balance? {
  last = fuel.last() else return dry
  earlier = try fueled(aircraft, dry, fuel[..fuel.size - 1])
  if stretch_of(aircraft, last) returns stretch {
    earlier.plus(stretch.balance(last.weight))
  } else {
    none
  }
}

// Two of a tank's levels in a row, between which the moment runs in a straight line.
pub data Stretch { lower: Level, upper: Level }

pub spec fn Stretch.balance(self, weight: Weight) -> Balance {
  (start, end) = (@lower.weight * @lower.arm, @upper.weight * @upper.arm)
  run = @upper.weight - @lower.weight
  Balance {
    weight,
    numerator: start * run + (end - start) * (weight - @lower.weight),
    denominator: run,
  }
}

pub fn Stretch.at(self, weight: Weight) -> Exact {
  require @lower.weight <= weight <= @upper.weight
  claim result.balance() == @balance(weight)

  from_lower = i128(@lower.weight) * @lower.arm * (@upper.weight - weight)
  from_upper = i128(@upper.weight) * @upper.arm * (weight - @lower.weight)
  Exact(weight, from_lower + from_upper, @upper.weight - @lower.weight)
}

pub fn stretch_of(aircraft: Aircraft, held: Fuel) -> Stretch fails Uncheckable {
  tank = aircraft.tanks.get(held.tank) else fail :unknown_tank
  at = first_level_holding(tank.levels, held.weight)
  if held.weight > tank.levels[at].weight { fail :overfull }
  lower = if at == 0 { Level { weight: 0, arm: 0 } } else { tank.levels[at - 1] }
  Stretch { lower, upper: tank.levels[at] }
}

pub fn first_level_holding(levels: [Level], held: Weight) -> Int {
  require not levels.is_empty()
  claim 0 <= result < levels.size and (result == 0 or levels[result - 1].weight < held)
  claim every at in result..levels.size - 1 { levels[at].weight >= held }

  var at = levels.size - 1
  while at > 0 and levels[at - 1].weight >= held { at -= 1 }
  at
}
