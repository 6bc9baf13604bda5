// The same load check, from the source's exact numbers.
import ./amount { Amount, Weight }
import ./exact { Exact }
import ./load { Fuel, Item, Place, Uncheckable }
import ./polygon { LoadMoment }
import ./source { Aircraft, Level }

pub data Verdict { load: Exact, is_accepted: Bool }

pub fn check(aircraft: Aircraft, envelope: Str, items: [Item], fuel: [Fuel] = []) -> Verdict
    fails Uncheckable {
  limits = aircraft.envelopes.get(envelope) else fail :unknown_envelope
  (weight, moment) = weigh(aircraft, items)
  load = add_fuel(aircraft, Exact(weight, moment), fuel)
  if load.weight == 0 { fail :no_weight }
  Verdict { is_accepted: load.is_within(limits.vertices), load }
}

pub fn weigh(aircraft: Aircraft, items: [Item]) -> (Weight, LoadMoment) fails Uncheckable {
  claim if succeeds {
    result.0 == items.sum(item => item.weight)
      and result.1 == items.sum(item => moment_of(aircraft, item))
      and every item in items { arm_at(aircraft, item.place) is not none }
  }

  var weight: Weight = 0, moment = i128(0)
  for at, item in items {
    arm = arm_at(aircraft, item.place) else fail :unknown_position(at)
    weight = Weight.of(weight + item.weight) else fail :too_heavy
    moment += i128(item.weight) * arm
  }

  (weight, moment)
}

pub fn arm_at(aircraft: Aircraft, place: Place) -> Amount? {
  match place {
    :arm(arm) => arm
    :position(table, name) => try (try aircraft.tables.get(table)).arms.get(name)
  }
}

pub spec fn moment_of(aircraft: Aircraft, item: Item) -> Int {
  if arm_at(aircraft, item.place) is some(arm) { item.weight * arm } else { 0 }
}

pub fn add_fuel(aircraft: Aircraft, take dry: Exact, fuel: [Fuel]) -> Exact fails Uncheckable {
  var load = dry
  for held in fuel {
    load = load.plus(stretch_of(aircraft, held).at(held.weight)) else fail :too_heavy
  }

  load
}

// Two of a tank's levels in a row, between which the moment runs in a straight line.
pub data Stretch { lower: Level, upper: Level }

pub fn Stretch.at(self, weight: Weight) -> Exact {
  require @lower.weight <= weight <= @upper.weight

  from_lower = i128(@lower.weight) * @lower.arm * (@upper.weight - weight)
  from_upper = i128(@upper.weight) * @upper.arm * (weight - @lower.weight)
  Exact(weight, from_lower + from_upper, @upper.weight - @lower.weight)
}

pub fn stretch_of(aircraft: Aircraft, held: Fuel) -> Stretch fails Uncheckable {
  tank = aircraft.tanks.get(held.tank) else fail :unknown_tank
  var at = tank.levels.size - 1
  while at > 0 and tank.levels[at - 1].weight >= held.weight { at -= 1 }

  if held.weight > tank.levels[at].weight { fail :overfull }
  lower = if at == 0 { Level { weight: 0, arm: 0 } } else { tank.levels[at - 1] }
  Stretch { lower, upper: tank.levels[at] }
}
