// The load check that the onboard unit runs, straight from the packed file's bytes.
import ./amount { Weight, max_amount }
import ./band { Band, is_between, max_arm, max_couple, parts }
import ./descent { first_rejected, is_covered }
import ./image { Image, Section }
import ./load { Burn, Fuel, Item, ItemsMoment, ItemsWeight, Place, Uncheckable }
import ./polygon { Balance }
import ./ramp { Ramp, stretch_is_one_piece }

pub data Verdict { band: Band, is_accepted: Bool, excess: Excess = no_excess }

// What has to be added to a band's moments, if the items' were too large to go in it. That puts the
// center of gravity beyond any source's envelope, whatever the fuel.
pub data Excess { low: ItemsMoment, high: ItemsMoment }

pub const no_excess = Excess { low: 0, high: 0 }

pub spec fn Verdict.holds(self, load: Balance) -> Bool {
  load.weight == @band.weight
    and is_between(@band.low + @excess.low * parts, load, @band.high + @excess.high * parts)
}

// The weight of the first `count` items, and their least and greatest moments.
pub data Totals {
  count: Size = 0,
  weight: ItemsWeight = 0,
  low: ItemsMoment = 0,
  high: ItemsMoment = 0,
}

// Each arm may be off by its table's or its tank's tolerance, so the load is accepted only if it's
// inside however those errors add up. The items that `known` counts aren't weighed again.
pub fn check(
  file: Image,
  envelope: Str,
  items: [Item],
  fuel: [Fuel] = [],
  known: Totals = Totals {},
) -> Verdict fails Uncheckable {
  proved require known.count <= items.size
  claim never allocates
  claim never frees
  claim never panics
  claim terminates

  section = file.find(:envelope, envelope) else fail :unknown_envelope
  (dry, excess) = weigh(file, items, known)
  band = add_fuel(file, dry, fuel)
  if band.weight == 0 { fail :no_weight }
  Verdict { band, is_accepted: excess == no_excess and band.is_within(section), excess }
}

// Accepts a burn just if `check` would accept every gram of it, with `others` in the other tanks.
// The band is at the first gram that's rejected, or else at the end.
pub fn check_burn(
  file: Image,
  envelope: Str,
  items: [Item],
  others: [Fuel],
  burn: Burn,
  known: Totals = Totals {},
) -> Verdict fails Uncheckable {
  proved require known.count <= items.size
  claim never allocates
  claim never frees
  claim never panics
  claim terminates

  section = file.find(:envelope, envelope) else fail :unknown_envelope
  (dry, excess) = weigh(file, items, known)
  rest = add_fuel(file, dry, others)
  if others.any(other => other.tank == burn.tank) { fail :repeated_tank }
  if rest.weight + burn.end == 0 { fail :no_weight }
  if excess == no_excess { return follow_burn(file, section, rest, burn) }
  Verdict { band: add_fuel(file, rest, [burn.at(burn.start)]), is_accepted: false, excess }
}

// Takes one stretch of the tank at a time.
pub fn follow_burn(file: Image, envelope: Section, rest: Band, burn: Burn) -> Verdict
    fails Uncheckable {
  claim if succeeds {
    shown = result.band.weight - rest.weight
    burn.end <= shown <= burn.start
      and (shown == burn.end or not result.is_accepted)
      and verdict_on(file, envelope, rest, burn.at(shown)) == result
      and every gram in shown + 1..burn.start + 1 {
        verdict_on(file, envelope, rest, burn.at(gram))?.is_accepted == true
      }
  }

  var held = burn.start
  loop {
    invariant burn.end <= held <= burn.start
    invariant every gram in held + 1..burn.start + 1 {
      verdict_on(file, envelope, rest, burn.at(gram))?.is_accepted == true
    }

    decreases held

    ramp = ramp_of(file, burn.at(held)).above(rest, held, burn.end) else fail :too_heavy
    prove every gram in ramp.bottom - rest.weight..held + 1 {
      verdict_on(file, envelope, rest, burn.at(gram)) == Verdict {
        band: ramp.at(rest.weight + gram),
        is_accepted: is_covered(ramp, envelope, rest.weight + gram),
      }
    } by {
      if file.find(:tank, burn.tank) is some(tank) { stretch_is_one_piece(tank, held, gram) }
    }

    if first_rejected(ramp, envelope) is some(weight) {
      return Verdict { band: ramp.at(weight), is_accepted: false }
    }

    held = ramp.bottom - rest.weight
    if held == burn.end {
      return Verdict { band: ramp.at(ramp.bottom), is_accepted: true }
    }

    held -= 1
  }
}

// The verdict on a load, once one more tank is added to it.
pub spec fn verdict_on(file: Image, envelope: Section, rest: Band, held: Fuel) -> Verdict? {
  opaque
  if ramp_of(file, held) returns ramp and rest.plus(ramp.at(held.weight)) is some(band) {
    Verdict { band, is_accepted: band.is_covered_by(envelope.vertices()) }
  } else {
    none
  }
}

pub fn weigh(file: Image, items: [Item], known: Totals) -> (Band, Excess) fails Uncheckable {
  proved require known.count <= items.size
  claim if succeeds {
    (band, excess) = result
    rest = items[known.count..]
    every item in rest { arms_at(file, item.place) is not none }
      and band.weight == known.weight + rest.sum(item => item.weight)
      and band.low + parts * excess.low
        == parts * (known.low + rest.sum(item => least_moment(file, item)))
      and band.high + parts * excess.high
        == parts * (known.high + rest.sum(item => greatest_moment(file, item)))
  }

  // There's an excess only if the moments can't go in the band, and then it has all of them.
  claim if succeeds {
    (band, excess) = result
    excess == no_excess
      or (band.low == 0
        and band.high == 0
        and max(excess.low.abs(), excess.high.abs()) * parts
          > band.weight * max_arm * parts + max_couple)
  }

  rest = items[known.count..]
  var weight = i128(known.weight), low = known.low, high = known.high
  for at, item in rest {
    invariant low == known.low + rest[..at].sum(done => least_moment(file, done))
    invariant high == known.high + rest[..at].sum(done => greatest_moment(file, done))

    arms = arms_at(file, item.place) else {
      // If nothing is taken off, a load that's too heavy already is the earlier mistake.
      if weight > max_amount and items.all(other => other.weight >= 0) { fail :too_heavy }
      fail :unknown_position(known.count + at)
    }

    weight += item.weight
    (least, greatest) = arms.moments(item.weight)
    low = ItemsMoment.of(low + least) else fail :too_heavy
    high = ItemsMoment.of(high + greatest) else fail :too_heavy
  }

  if weight < 0 { fail :negative_weight }
  total = Weight.of(weight) else fail :too_heavy
  if Band.of_whole(total, low, high) is some(band) { return (band, no_excess) }
  (Band { weight: total, low: 0, high: 0 }, Excess { low, high })
}

pub fn add_fuel(file: Image, dry: Band, fuel: [Fuel]) -> Band fails Uncheckable {
  claim if succeeds {
    result.weight == dry.weight + fuel.sum(held => held.weight)
      and result.low == dry.low + fuel.sum(held => fuel_band(file, held).low)
      and result.high == dry.high + fuel.sum(held => fuel_band(file, held).high)
  }

  claim succeeds
    == (can_weigh(file, fuel) and dry.weight + fuel.sum(held => held.weight) <= max_amount)

  var band = dry
  for at, held in fuel {
    invariant band.weight == dry.weight + fuel[..at].sum(done => done.weight)
    invariant band.low == dry.low + fuel[..at].sum(done => fuel_band(file, done).low)
    invariant band.high == dry.high + fuel[..at].sum(done => fuel_band(file, done).high)

    if fuel[..at].any(earlier => earlier.tank == held.tank) { fail :repeated_tank }
    band = band.plus(ramp_of(file, held).at(held.weight)) else fail :too_heavy
  }

  band
}

pub spec fn can_weigh(file: Image, fuel: [Fuel]) -> Bool {
  every at, held in fuel {
    ramp_of(file, held) returns _ and every earlier in 0..at { fuel[earlier].tank != held.tank }
  }
}

pub spec fn fuel_band(file: Image, held: Fuel) -> Band {
  if ramp_of(file, held) returns ramp {
    ramp.at(held.weight)
  } else {
    Band { weight: 0, low: 0, high: 0 }
  }
}

pub fn ramp_of(file: Image, held: Fuel) -> Ramp fails Uncheckable {
  tank = file.find(:tank, held.tank) else fail :unknown_tank
  Ramp.of_tank(tank, held.weight) else fail :overfull
}

type Arm = Int where -max_arm <= it <= max_arm

// The arms that the source may have had for a place.
pub data Arms { least: Arm, greatest: Arm }

// The least and the greatest moments of a weight here. Taking weight off leaves the least if its
// arm was the greatest.
pub fn Arms.moments(self, weight: ItemsWeight) -> (i128, i128) {
  (forward, aft) = (weight * @least, weight * @greatest)
  if weight < 0 { (aft, forward) } else { (forward, aft) }
}

pub fn arms_at(file: Image, place: Place) -> Arms? {
  match place {
    :arm(arm) => Arms { least: arm, greatest: arm }
    :position(table, name) => {
      section = try file.find(:table, table)
      arm = try section.find_arm(name)
      Arms { least: arm - section.tolerance(), greatest: arm + section.tolerance() }
    }
  }
}

pub spec fn least_moment(file: Image, item: Item) -> Int {
  arms = arms_at(file, item.place) else return 0
  item.weight * if item.weight < 0 { arms.greatest } else { arms.least }
}

pub spec fn greatest_moment(file: Image, item: Item) -> Int {
  arms = arms_at(file, item.place) else return 0
  item.weight * if item.weight < 0 { arms.least } else { arms.greatest }
}
