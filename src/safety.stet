// The program's main promises, proved from the parts.
import ./amount { Weight }
import ./band { Band, is_between, least_is_least, parts }
import ./faithful { is_faithful, keeps_tank }
import ./image { Image, Section }
import ./inward { is_inward, moved_inward, packing_only_shrinks }
import ./load { Burn, Fuel, Item }
import ./netting { are_net_totals, greatest_net_moment, high_arm, least_net_moment, low_arm }
import ./nudge { Nudge, nudge_keeps_winding }
import ./onboard { can_weigh, find_envelope, fuel_band, judge, judge_burn }
import ./original { knows_places }
import ./places { is_same_load, totals_agree, totals_keep_order }
import ./polygon { Balance, Point, denominator_is_ignored, encloses, touches }
import ./ramp { is_close_around, levels_around, rounding_only_widens, scaled_moment }
import ./source { Aircraft }
import ./weighing { Totals, greatest_moment, least_moment, nothing, weigh }

// A load that the onboard unit accepts is accepted by its source too. The source is given the items
// as they're `listed`. The unit may be given any that leave the same weight at each place, such as
// one item for each position's total.
pub proof fn accepted_load_is_safe(
  aircraft: Aircraft,
  file: Image,
  envelope: Str,
  items: [Item],
  listed: [Item],
  fuel: [Fuel],
  true_totals: original.Totals,
) {
  require is_faithful(aircraft, file), true_totals.are_of(aircraft, listed)
  require is_same_load(items, listed), knows_places(aircraft, items)
  claim if onboard.check(file, envelope, items, fuel) returns packed
      and original.check(aircraft, envelope, true_totals, fuel) returns truth {
    is_safe(packed, truth)
  }

  if weigh(file, items) returns totals {
    same_load_has_same_totals(aircraft, items, listed)
    weighing_is_bracketed(aircraft, file, totals, items)
    verdict_is_safe(aircraft, file, envelope, totals, fuel, true_totals)
  }
}

// Every gram of a burn that the onboard unit accepts is accepted by its source too.
pub proof fn accepted_burn_is_safe(
  aircraft: Aircraft,
  file: Image,
  envelope: Str,
  items: [Item],
  listed: [Item],
  others: [Fuel],
  burn: Burn,
  held: Weight,
  fuel: [Fuel],
  true_totals: original.Totals,
) {
  require is_faithful(aircraft, file), true_totals.are_of(aircraft, listed)
  require is_same_load(items, listed), knows_places(aircraft, items)
  require burn.end <= held <= burn.start, fuel == others + [burn.at(held)]
  claim if onboard.check_burn(file, envelope, items, others, burn) returns packed
      and original.check(aircraft, envelope, true_totals, fuel) returns truth {
    truth.is_accepted or not packed.is_accepted
  }

  burn_is_checked_at_every_gram(file, envelope, items, others, burn, held, fuel)
  accepted_load_is_safe(aircraft, file, envelope, items, listed, fuel, true_totals)
}

// The same goes for a plan's `check`, which is judged from a ledger's totals.
pub proof fn planned_load_is_safe(
  aircraft: Aircraft,
  file: Image,
  envelope: Str,
  totals: Totals,
  items: [Item],
  fuel: [Fuel],
  true_totals: original.Totals,
) {
  require is_faithful(aircraft, file), are_net_totals(file, totals, items)
  require true_totals.are_of(aircraft, items)
  claim if find_envelope(file, envelope) returns section
      and judge(file, section, totals, fuel) returns packed
      and original.check(aircraft, envelope, true_totals, fuel) returns truth {
    is_safe(packed, truth)
  }

  net_moment_is_bracketed(aircraft, file, items)
  verdict_is_safe(aircraft, file, envelope, totals, fuel, true_totals)
}

// And it goes for every gram of a plan's `burn`.
pub proof fn planned_burn_is_safe(
  aircraft: Aircraft,
  file: Image,
  envelope: Str,
  totals: Totals,
  items: [Item],
  others: [Fuel],
  burn: Burn,
  held: Weight,
  fuel: [Fuel],
  true_totals: original.Totals,
) {
  require is_faithful(aircraft, file), are_net_totals(file, totals, items)
  require true_totals.are_of(aircraft, items)
  require burn.end <= held <= burn.start, fuel == others + [burn.at(held)]
  claim if find_envelope(file, envelope) returns section
      and judge_burn(file, section, totals, others, burn) returns packed
      and original.check(aircraft, envelope, true_totals, fuel) returns truth {
    truth.is_accepted or not packed.is_accepted
  }

  if find_envelope(file, envelope) returns section {
    burn_is_judged_at_every_gram(file, section, totals, others, burn, held, fuel)
    planned_load_is_safe(aircraft, file, envelope, totals, items, fuel, true_totals)
  }
}

// The packed file accepts the load only if the source does. The weight is the true one, and the
// true center of gravity is in the range that's reported.
spec fn is_safe(packed: onboard.Verdict, truth: original.Verdict) -> Bool {
  (truth.is_accepted or not packed.is_accepted) and packed.holds(truth.load.balance())
}

// A burn gets `check`'s verdict on one of its grams, and `check` accepts every gram before that
// one. If the burn is accepted, that gram is its last.
pub proof fn burn_is_checked_at_every_gram(
  file: Image,
  envelope: Str,
  items: [Item],
  others: [Fuel],
  burn: Burn,
  held: Weight,
  fuel: [Fuel],
) {
  require burn.end <= held <= burn.start, fuel == others + [burn.at(held)]
  claim if onboard.check_burn(file, envelope, items, others, burn) returns verdict {
    shown = verdict.band.weight - items.sum(item => item.weight) - others.sum(other => other.weight)
    burn.end <= shown <= burn.start
      and (shown == burn.end or not verdict.is_accepted)
      and if held >= shown {
        onboard.check(file, envelope, items, fuel) returns gram
          and if held == shown { gram == verdict } else { gram.is_accepted }
      }
  }

  if find_envelope(file, envelope) returns section and weigh(file, items) returns totals {
    burn_is_judged_at_every_gram(file, section, totals, others, burn, held, fuel)
  }
}

// The same for any totals, such as a plan's.
pub proof fn burn_is_judged_at_every_gram(
  file: Image,
  envelope: Section,
  totals: Totals,
  others: [Fuel],
  burn: Burn,
  held: Weight,
  fuel: [Fuel],
) {
  require burn.end <= held <= burn.start, fuel == others + [burn.at(held)]
  claim if judge_burn(file, envelope, totals, others, burn) returns verdict {
    shown = verdict.band.weight - totals.weight - others.sum(other => other.weight)
    burn.end <= shown <= burn.start
      and (shown == burn.end or not verdict.is_accepted)
      and if held >= shown {
        judge(file, envelope, totals, fuel) returns gram
          and if held == shown { gram == verdict } else { gram.is_accepted }
      }
  }

  if judge_burn(file, envelope, totals, others, burn) returns _
      and totals.split() returns (dry, excess)
      and onboard.add_fuel(file, dry, others) returns rest
      and (excess == nothing or held == burn.start)
      and onboard.verdict_on(file, envelope, rest, burn.at(held)) is some(gram) {
    prove can_weigh(file, fuel)
    prove rest.plus(fuel_band(file, burn.at(held))) == gram.band
    prove fuel[..others.size] == others and fuel[others.size] == burn.at(held)
    prove fuel.sum(each => fuel_band(file, each).low)
      == others.sum(each => fuel_band(file, each).low) + fuel_band(file, burn.at(held)).low
    prove fuel.sum(each => fuel_band(file, each).high)
      == others.sum(each => fuel_band(file, each).high) + fuel_band(file, burn.at(held)).high
    prove onboard.add_fuel(file, dry, fuel) returns band and band == gram.band
    prove judge(file, envelope, totals, fuel) returns found
      and found == onboard.Verdict {
        band: gram.band,
        is_accepted: gram.is_accepted and excess == nothing,
        excess,
      }
  }
}

// Every index value is in the file, and within the tolerance that the file records.
pub proof fn index_value_is_within_tolerance(
  aircraft: Aircraft,
  file: Image,
  name: Str,
  position: Str,
) {
  require is_faithful(aircraft, file)
  claim if aircraft.tables.get(name) is some(table) and table.arms.get(position) is some(arm) {
    file.find(:table, name) is some(section)
      and section.find_arm(position) is some(packed)
      and arm - section.tolerance() <= packed <= arm + section.tolerance()
      and section.tolerance() <= table.tolerance
  }
}

// Every level is in the file, with its exact weight, and its arm within the recorded tolerance.
pub proof fn level_is_within_tolerance(aircraft: Aircraft, file: Image, name: Str, at: Int) {
  require is_faithful(aircraft, file)
  claim if aircraft.tanks.get(name) is some(tank) and tank.levels.get(at) is some(level) {
    file.find(:tank, name) is some(section)
      and section.row_count == tank.levels.size
      and section.level_weight(at) == level.weight
      and level.arm - section.tolerance() <= section.arm(at) <= level.arm + section.tolerance()
      and section.tolerance() <= tank.tolerance
  }
}

// However the items were added up, a verdict is safe if the true moment is within their totals.
proof fn verdict_is_safe(
  aircraft: Aircraft,
  file: Image,
  envelope: Str,
  totals: Totals,
  fuel: [Fuel],
  true_totals: original.Totals,
) {
  require is_faithful(aircraft, file)
  require totals.weight == true_totals.weight, totals.low <= true_totals.moment <= totals.high
  claim if find_envelope(file, envelope) returns section
      and judge(file, section, totals, fuel) returns packed
      and original.check(aircraft, envelope, true_totals, fuel) returns truth {
    is_safe(packed, truth)
  }

  if totals.split() returns (band, excess) {
    dry = Balance { weight: band.weight, numerator: true_totals.moment, denominator: 1 }
    (low, high) = (band.low + excess.low * parts, band.high + excess.high * parts)
    if onboard.add_fuel(file, band, fuel) returns total
        and original.fueled(aircraft, dry, fuel) is some(load) {
      fuel_adds_up(aircraft, file, low, dry, high, fuel)
      prove onboard.Verdict { band: total, is_accepted: false, excess }.holds(load)
      if load.weight > 0
          and excess == nothing
          and aircraft.envelopes.get(envelope) is some(limits)
          and file.find(:envelope, envelope) is some(section) {
        admitted_point_is_in_original(limits.vertices, section, total, load)
      }
    }
  }
}

proof fn weighing_is_bracketed(aircraft: Aircraft, file: Image, totals: Totals, items: [Item]) {
  require is_faithful(aircraft, file), weigh(file, items) returns weighed and weighed == totals
  require knows_places(aircraft, items)
  claim totals.low <= items.sum(item => original.moment_of(aircraft, item)) <= totals.high

  prove every item in items {
    least_moment(file, item) <= original.moment_of(aircraft, item) <= greatest_moment(file, item)
  }
}

proof fn same_load_has_same_totals(aircraft: Aircraft, items: [Item], listed: [Item]) {
  require is_same_load(items, listed)
  claim items.sum(item => item.weight) == listed.sum(item => item.weight)
  claim items.sum(item => original.moment_of(aircraft, item))
    == listed.sum(item => original.moment_of(aircraft, item))

  totals_agree(items, listed, _ => 1)
  totals_agree(items, listed, place => original.arm_at(aircraft, place) else 0)
}

proof fn net_moment_is_bracketed(aircraft: Aircraft, file: Image, items: [Item]) {
  require is_faithful(aircraft, file)
  require knows_places(aircraft, items)
  claim least_net_moment(file, items)
    <= items.sum(item => original.moment_of(aircraft, item))
    <= greatest_net_moment(file, items)

  totals_keep_order(
    items,
    place => low_arm(file, items, place),
    place => original.arm_at(aircraft, place) else 0,
  )
  totals_keep_order(
    items,
    place => original.arm_at(aircraft, place) else 0,
    place => high_arm(file, items, place),
  )
}

proof fn fuel_adds_up(
  aircraft: Aircraft,
  file: Image,
  low: Int,
  dry: Balance,
  high: Int,
  fuel: [Fuel],
) {
  require is_faithful(aircraft, file), is_between(low, dry, high), can_weigh(file, fuel)
  claim if original.fueled(aircraft, dry, fuel) is some(load) {
    load.weight == dry.weight + fuel.sum(held => held.weight)
      and is_between(
        low + fuel.sum(held => fuel_band(file, held).low),
        load,
        high + fuel.sum(held => fuel_band(file, held).high),
      )
  }

  last = fuel.last() else return
  others = fuel[..fuel.size - 1]
  fuel_adds_up(aircraft, file, low, dry, high, others)
  fuel_is_bracketed(aircraft, file, last)
  if original.fueled(aircraft, dry, others) is some(earlier)
      and original.stretch_of(aircraft, last) returns stretch {
    brackets_add(
      low + others.sum(held => fuel_band(file, held).low),
      earlier,
      high + others.sum(held => fuel_band(file, held).high),
      fuel_band(file, last),
      stretch.balance(last.weight),
    )
  }
}

proof fn brackets_add(low: Int, first: Balance, high: Int, band: Band, second: Balance) {
  require is_between(low, first, high), band.holds(second)
  claim if first.plus(second) is some(sum) { is_between(low + band.low, sum, high + band.high) }
}

proof fn fuel_is_bracketed(aircraft: Aircraft, file: Image, held: Fuel) {
  require is_faithful(aircraft, file), onboard.ramp_of(file, held) returns _
  claim if original.stretch_of(aircraft, held) returns stretch {
    fuel_band(file, held).holds(stretch.balance(held.weight))
  }

  if original.stretch_of(aircraft, held) returns stretch
      and aircraft.tanks.get(held.tank) is some(tank)
      and file.find(:tank, held.tank) is some(section)
      and levels_around(section, held.weight) is some((lower, upper)) {
    prove keeps_tank(tank, section)
    prove ramp.first_level_holding(section, held.weight)
      == original.first_level_holding(tank.levels, held.weight)
    rounding_only_widens(section, held.weight)
    stretch_is_bracketed(stretch, lower, upper, section.tolerance(), fuel_band(file, held))
  }
}

proof fn stretch_is_bracketed(
  stretch: original.Stretch,
  lower: ramp.Level,
  upper: ramp.Level,
  tolerance: Int,
  band: Band,
) {
  require lower.weight == stretch.lower.weight, upper.weight == stretch.upper.weight
  require (lower.arm - stretch.lower.arm).abs() <= tolerance,
    (upper.arm - stretch.upper.arm).abs() <= tolerance
  require lower.weight <= band.weight <= upper.weight, lower.weight < upper.weight
  require is_close_around(band, lower, upper, tolerance)
  claim band.holds(stretch.balance(band.weight))

  (below, above) =
    (lower.weight * (upper.weight - band.weight), upper.weight * (band.weight - lower.weight))
  (first, second) = (stretch.lower.arm - lower.arm, stretch.upper.arm - upper.arm)
  prove (first * below).abs() <= tolerance * below and (second * above).abs() <= tolerance * above
  prove stretch.balance(band.weight).numerator
    == scaled_moment(lower, upper, band.weight) + first * below + second * above
}

// A packed envelope never admits a point that its original rejects.
pub proof fn admitted_point_is_in_original(
  limits: [Point],
  packed: Section,
  band: Band,
  load: Balance,
) {
  require is_inward(limits, packed.vertices()), band.weight > 0, band.holds(load)
  claim if band.is_within(packed) { encloses(limits, load) }

  covered_point_is_in_original(limits, packed.vertices(), band, load)
}

proof fn covered_point_is_in_original(limits: [Point], packed: [Point], band: Band, load: Balance) {
  require is_inward(limits, packed), band.weight > 0, band.holds(load)
  claim if band.is_covered_by(packed) { encloses(limits, load) }

  if touches(limits, limits.size, load) { return }
  if Nudge.all.first_where(each => band.least_sum(packed, packed.size, each) > 0) is some(nudge) {
    least_is_least(band, packed, packed.size, load, nudge)
    packing_only_shrinks(limits, packed, load, nudge)
    nudge_keeps_winding(limits, load, nudge)
  } else if packed.find_where(vertex => band.is_exactly(vertex)) is some(at) {
    // The load is on a packed vertex, and each of those was checked against the original.
    prove moved_inward(limits, packed, at)
    whole = Balance { weight: load.weight, numerator: packed[at].arm * load.weight, denominator: 1 }
    denominator_is_ignored(limits, limits.size, load, whole)
  }
}
