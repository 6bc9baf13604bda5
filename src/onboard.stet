// The load check that the onboard unit runs, straight from the packed file's bytes.
import ./amount { max_amount }
import ./band { Band, is_between, parts }
import ./descent { first_rejected, is_covered }
import ./image { Image, Section }
import ./load { Burn, Fuel, Item, Uncheckable }
import ./polygon { Balance }
import ./ramp { Ramp, stretch_is_one_piece }
import ./weighing { Totals, nothing, weigh }

// `excess` has the items' moments, if they were too large to go in the band. That puts the center
// of gravity beyond any source's envelope, whatever the fuel.
pub data Verdict { band: Band, is_accepted: Bool, excess: Totals = nothing }

// These are the whole load's moments, in parts.
spec fn Verdict.least_moment(self) -> Int { @band.low + @excess.low * parts }
spec fn Verdict.greatest_moment(self) -> Int { @band.high + @excess.high * parts }

pub spec fn Verdict.holds(self, load: Balance) -> Bool {
  load.weight == @band.weight and is_between(@least_moment(), load, @greatest_moment())
}

// The narrowest range of whole micrometers that holds every center of gravity that the load may
// have.
pub fn Verdict.arm_range(self) -> (i128, i128) {
  require @band.weight > 0
  claim result.0 * @band.weight * parts <= @least_moment() < (result.0 + 1) * @band.weight * parts
  claim (result.1 - 1) * @band.weight * parts
    < @greatest_moment()
    <= result.1 * @band.weight * parts

  low = @excess.low + @band.low.floor_div(parts)
  high = @excess.high - (-@band.high).floor_div(parts)
  (low.floor_div(@band.weight), -(-high).floor_div(@band.weight))
}

// Each arm may be off by its table's or its tank's tolerance, so the load is accepted only if it's
// inside however those errors add up.
pub fn check(file: Image, envelope: Str, items: [Item], fuel: [Fuel] = []) -> Verdict
    fails Uncheckable {
  claim never allocates
  claim never frees
  claim never panics
  claim terminates

  section = find_envelope(file, envelope)
  judge(file, section, weigh(file, items), fuel)
}

// Accepts a burn just if `check` would accept every gram of it, with `others` in the other tanks.
// The band is at the first gram that's rejected, or else at the end.
pub fn check_burn(file: Image, envelope: Str, items: [Item], others: [Fuel], burn: Burn) -> Verdict
    fails Uncheckable {
  claim never allocates
  claim never frees
  claim never panics
  claim terminates

  section = find_envelope(file, envelope)
  judge_burn(file, section, weigh(file, items), others, burn)
}

pub fn find_envelope(file: Image, name: Str) -> Section fails Uncheckable {
  file.find(:envelope, name) else fail :unknown_envelope
}

// `check`, for items that have been added up already.
pub fn judge(file: Image, envelope: Section, totals: Totals, fuel: [Fuel]) -> Verdict
    fails Uncheckable {
  claim never allocates
  claim never frees
  claim never panics
  claim terminates

  (dry, excess) = totals.split()
  band = add_fuel(file, dry, fuel)
  if band.weight == 0 { fail :no_weight }
  Verdict { band, is_accepted: excess == nothing and band.is_within(envelope), excess }
}

// The same for `check_burn`.
pub fn judge_burn(
  file: Image,
  envelope: Section,
  totals: Totals,
  others: [Fuel],
  burn: Burn,
) -> Verdict fails Uncheckable {
  claim never allocates
  claim never frees
  claim never panics
  claim terminates

  (dry, excess) = totals.split()
  rest = add_fuel(file, dry, others)
  if others.any(other => other.tank == burn.tank) { fail :repeated_tank }
  if rest.weight + burn.end == 0 { fail :no_weight }
  if excess == nothing { return follow_burn(file, envelope, rest, burn) }
  Verdict { band: add_fuel(file, rest, [burn.at(burn.start)]), is_accepted: false, excess }
}

// Takes one stretch of the tank at a time.
pub fn follow_burn(file: Image, envelope: Section, rest: Band, burn: Burn) -> Verdict
    fails Uncheckable {
  claim if succeeds {
    shown = result.band.weight - rest.weight
    burn.end <= shown <= burn.start
      and (shown == burn.end or not result.is_accepted)
      and verdict_on(file, envelope, rest, burn.at(shown)) == result
      and every gram in shown + 1..burn.start + 1 {
        verdict_on(file, envelope, rest, burn.at(gram))?.is_accepted == true
      }
  }

  var held = burn.start
  loop {
    invariant burn.end <= held <= burn.start
    invariant every gram in held + 1..burn.start + 1 {
      verdict_on(file, envelope, rest, burn.at(gram))?.is_accepted == true
    }

    decreases held

    ramp = ramp_of(file, burn.at(held)).above(rest, held, burn.end) else fail :too_heavy
    prove every gram in ramp.bottom - rest.weight..held + 1 {
      verdict_on(file, envelope, rest, burn.at(gram)) == Verdict {
        band: ramp.at(rest.weight + gram),
        is_accepted: is_covered(ramp, envelope, rest.weight + gram),
      }
    } by {
      if file.find(:tank, burn.tank) is some(tank) { stretch_is_one_piece(tank, held, gram) }
    }

    if first_rejected(ramp, envelope) is some(weight) {
      return Verdict { band: ramp.at(weight), is_accepted: false }
    }

    held = ramp.bottom - rest.weight
    if held == burn.end {
      return Verdict { band: ramp.at(ramp.bottom), is_accepted: true }
    }

    held -= 1
  }
}

// The verdict on a load, once one more tank is added to it.
pub spec fn verdict_on(file: Image, envelope: Section, rest: Band, held: Fuel) -> Verdict? {
  opaque
  if ramp_of(file, held) returns ramp and rest.plus(ramp.at(held.weight)) is some(band) {
    Verdict { band, is_accepted: band.is_covered_by(envelope.vertices()) }
  } else {
    none
  }
}

pub fn add_fuel(file: Image, dry: Band, fuel: [Fuel]) -> Band fails Uncheckable {
  claim if succeeds {
    result.weight == dry.weight + fuel.sum(held => held.weight)
      and result.low == dry.low + fuel.sum(held => fuel_band(file, held).low)
      and result.high == dry.high + fuel.sum(held => fuel_band(file, held).high)
  }

  claim succeeds
    == (can_weigh(file, fuel) and dry.weight + fuel.sum(held => held.weight) <= max_amount)

  var band = dry
  for at, held in fuel {
    invariant band.weight == dry.weight + fuel[..at].sum(done => done.weight)
    invariant band.low == dry.low + fuel[..at].sum(done => fuel_band(file, done).low)
    invariant band.high == dry.high + fuel[..at].sum(done => fuel_band(file, done).high)

    if fuel[..at].any(earlier => earlier.tank == held.tank) { fail :repeated_tank }
    band = band.plus(ramp_of(file, held).at(held.weight)) else fail :too_heavy
  }

  band
}

pub spec fn can_weigh(file: Image, fuel: [Fuel]) -> Bool {
  every at, held in fuel {
    ramp_of(file, held) returns _ and every earlier in 0..at { fuel[earlier].tank != held.tank }
  }
}

pub spec fn fuel_band(file: Image, held: Fuel) -> Band {
  if ramp_of(file, held) returns ramp {
    ramp.at(held.weight)
  } else {
    Band { weight: 0, low: 0, high: 0 }
  }
}

pub fn ramp_of(file: Image, held: Fuel) -> Ramp fails Uncheckable {
  tank = file.find(:tank, held.tank) else fail :unknown_tank
  Ramp.of_tank(tank, held.weight) else fail :overfull
}
