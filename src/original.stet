// The same load check, from the source's exact numbers.
import ./amount { Amount, Weight }
import ./load { Item, Place, Uncheckable }
import ./polygon { LoadMoment, contains }
import ./source { Aircraft }

pub data Verdict { weight: Weight, moment: LoadMoment, is_accepted: Bool }

pub fn check(aircraft: Aircraft, envelope: Str, items: [Item]) -> Verdict fails Uncheckable {
  limits = aircraft.envelopes.get(envelope) else fail :unknown_envelope
  (weight, moment) = weigh(aircraft, items)
  if weight == 0 { fail :no_weight }
  Verdict { weight, moment, is_accepted: contains(limits.vertices, weight, moment) }
}

pub fn weigh(aircraft: Aircraft, items: [Item]) -> (Weight, LoadMoment) fails Uncheckable {
  claim if succeeds {
    result.0 == items.sum(item => item.weight)
      and result.1 == items.sum(item => moment_of(aircraft, item))
      and every item in items { arm_at(aircraft, item.place) is not none }
  }

  var weight: Weight = 0, moment = i128(0)
  for at, item in items {
    arm = arm_at(aircraft, item.place) else fail :unknown_position(at)
    weight = Weight.of(weight + item.weight) else fail :too_heavy
    moment += i128(item.weight) * arm
  }

  (weight, moment)
}

pub fn arm_at(aircraft: Aircraft, place: Place) -> Amount? {
  match place {
    :arm(arm) => arm
    :position(table, name) => try (try aircraft.tables.get(table)).arms.get(name)
  }
}

pub spec fn moment_of(aircraft: Aircraft, item: Item) -> Int {
  if arm_at(aircraft, item.place) is some(arm) { item.weight * arm } else { 0 }
}
