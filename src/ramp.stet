// The moments of a packed tank's fuel, which run in a straight line from one level to the next.
import ./amount { Coordinate, Weight, max_amount }
import ./band { Band, FineMoment, max_arm, max_couple, parts }
import ./image { Section }

// How much a moment changes with each gram, in parts.
type Rate = i128 where -(1 << 118) <= it <= 1 << 118

// A band for each weight from `bottom` up to that of `top`.
pub type Ramp {
  pub readonly top: Band,
  pub readonly bottom: Weight,
  low_rate: Rate,
  high_rate: Rate,
}
  claim @bottom <= @top.weight
  claim is_in_range(@top.weight, @top.low, @low_rate, @bottom, max_couple)
  claim is_in_range(@top.weight, @top.high, @high_rate, @bottom, max_couple)

// Whether a moment that runs straight down from `top` is in range by the time it's at `weight`.
spec fn is_in_range(top: Int, moment: Int, rate: Int, weight: Int, couple: Int) -> Bool {
  (moment - (top - weight) * rate).abs() <= weight * max_arm * parts + couple
}

pub spec fn Ramp.has_no_couple(self) -> Bool {
  @top.has_no_couple()
    and is_in_range(@top.weight, @top.low, @low_rate, @bottom, 0)
    and is_in_range(@top.weight, @top.high, @high_rate, @bottom, 0)
}

pub fn Ramp.at(self, weight: Weight) -> Band {
  require @bottom <= weight <= @top.weight
  claim if @has_no_couple() { result.has_no_couple() }

  spec couple = if @has_no_couple() { 0 } else { max_couple }
  proof stays_in_range(@top.weight, @top.low, @low_rate, @bottom, weight, couple)
  proof stays_in_range(@top.weight, @top.high, @high_rate, @bottom, weight, couple)
  drop = @top.weight - weight
  Band { weight, low: @top.low - drop * @low_rate, high: @top.high - drop * @high_rate }
}

// A moment that runs straight is in range wherever it's between two that are.
proof fn stays_in_range(top: Int, moment: Int, rate: Int, bottom: Int, weight: Int, couple: Int) {
  require bottom <= weight <= top, moment.abs() <= top * max_arm * parts + couple
  require (moment - (top - bottom) * rate).abs() <= bottom * max_arm * parts + couple
  claim (moment - (top - weight) * rate).abs() <= weight * max_arm * parts + couple

  prove moment - (top - weight) * rate <= weight * max_arm * parts + couple by {
    cases rate >= max_arm * parts
  }

  prove moment - (top - weight) * rate >= -weight * max_arm * parts - couple by {
    cases rate >= -max_arm * parts
  }
}

pub proof fn runs_straight(ramp: Ramp, light: Weight, weight: Weight, heavy: Weight) {
  require ramp.bottom <= light <= weight <= heavy <= ramp.top.weight
  claim ramp.at(weight).low * (heavy - light)
    == ramp.at(light).low * (heavy - weight) + ramp.at(heavy).low * (weight - light)
  claim ramp.at(weight).high * (heavy - light)
    == ramp.at(light).high * (heavy - weight) + ramp.at(heavy).high * (weight - light)
}

// The part of this ramp from `start` down to `end` or its bottom, on top of the rest of a load.
// Returns none if that's too heavy.
pub fn Ramp.above(self, rest: Band, start: Weight, end: Weight) -> Ramp? {
  require @bottom <= start <= @top.weight, end <= start
  proved require @has_no_couple()
  claim (result is none) == (rest.weight + start > max_amount)
  claim if result is some(raised) {
    raised.top.weight == rest.weight + start
      and raised.bottom == rest.weight + max(@bottom, end)
      and every weight in max(@bottom, end)..start + 1 {
        rest.plus(@at(weight)) == raised.at(rest.weight + weight)
      }
  }

  top = try rest.plus(@at(start))
  proof stays_in_range(@top.weight, @top.low, @low_rate, @bottom, max(@bottom, end), 0)
  proof stays_in_range(@top.weight, @top.high, @high_rate, @bottom, max(@bottom, end), 0)
  Ramp { ..self, top, bottom: rest.weight + max(@bottom, end) }
}

// The stretch of a tank that has this weight in it, or none if the tank can't hold so much. A level
// belongs to the stretch below it, where it's the top, and so isn't rounded.
pub fn Ramp.of_tank(tank: Section, held: Weight) -> Ramp? {
  require tank.kind is :tank
  claim if result is some(ramp) { ramp.has_no_couple() }

  (lower, upper) = try levels_around(tank, held)
  between(lower, upper, tank.tolerance())
}

pub proof fn stretch_is_one_piece(tank: Section, held: Weight, weight: Weight) {
  require tank.kind is :tank
  claim if Ramp.of_tank(tank, held) is some(ramp) and ramp.bottom <= weight <= held {
    Ramp.of_tank(tank, weight) == ramp
  }
}

// Rounding never narrows a tank's range of moments, and widens it by at most a gram-micrometer.
pub proof fn rounding_only_widens(tank: Section, held: Weight) {
  require tank.kind is :tank
  claim if levels_around(tank, held) is some((lower, upper)) {
    Ramp.of_tank(tank, held) is some(ramp)
      and is_close_around(ramp.at(held), lower, upper, tank.tolerance())
  }

  if levels_around(tank, held) is some((lower, upper)) {
    between_is_close(lower, upper, tank.tolerance(), held)
  }
}

pub spec fn is_close_around(band: Band, lower: Level, upper: Level, tolerance: Int) -> Bool {
  run = upper.weight - lower.weight
  least = scaled_moment(lower, upper, band.weight) - tolerance * band.weight * run
  greatest = scaled_moment(lower, upper, band.weight) + tolerance * band.weight * run
  (least - run) * parts <= band.low * run <= least * parts
    and greatest * parts <= band.high * run <= (greatest + run) * parts
}

// The moment on the straight line between two levels, times the gap between their weights.
pub spec fn scaled_moment(lower: Level, upper: Level, weight: Int) -> Int {
  lower.weight * lower.arm * (upper.weight - weight)
    + upper.weight * upper.arm * (weight - lower.weight)
}

proof fn between_is_close(lower: Level, upper: Level, tolerance: Shift, weight: Weight) {
  require lower.weight < upper.weight,
    weight <= upper.weight,
    lower.weight < weight or lower.weight == 0
  claim is_close_around(between(lower, upper, tolerance).at(weight), lower, upper, tolerance)

  ramp = between(lower, upper, tolerance)
  (run, drop) = (upper.weight - lower.weight, upper.weight - weight)
  low_error = lower.moment(-tolerance) - (ramp.top.low - run * ramp.low_rate)
  high_error = ramp.top.high - run * ramp.high_rate - lower.moment(tolerance)
  prove 0 <= low_error < run and 0 <= high_error < run
  prove 0 <= low_error * drop <= run * parts and 0 <= high_error * drop <= run * parts
  prove ramp.at(weight).low * run
    == (scaled_moment(lower, upper, weight) - tolerance * weight * run) * parts - low_error * drop
  prove ramp.at(weight).high * run
    == (scaled_moment(lower, upper, weight) + tolerance * weight * run) * parts + high_error * drop
}

pub data Level { weight: Weight, arm: Coordinate }

// Below the first level is an empty tank.
pub fn levels_around(tank: Section, held: Weight) -> (Level, Level)? {
  require tank.kind is :tank

  at = first_level_holding(tank, held)
  upper = Level { weight: try Weight.of(tank.level_weight(at)), arm: tank.arm(at) }
  lower = if at == 0 {
    Level { weight: 0, arm: 0 }
  } else {
    Level { weight: tank.level_weight(at - 1), arm: tank.arm(at - 1) }
  }

  // `image.open` refuses a level that has no weight, but a Section doesn't show that.
  if upper.weight == 0 or (at > 0 and lower.weight == 0) { return none }
  if held > upper.weight { return none }
  (lower, upper)
}

// Looking from the top keeps each stretch in one piece, without relying on the weights to rise.
pub fn first_level_holding(tank: Section, held: Weight) -> Int {
  require tank.kind is :tank
  claim 0 <= result < tank.row_count and (result == 0 or tank.level_weight(result - 1) < held)
  claim every at in result..tank.row_count - 1 { tank.level_weight(at) >= held }

  var at = tank.row_count - 1
  while at > 0 and tank.level_weight(at - 1) >= held { at -= 1 }
  at
}

type Shift = Int where -(1 << 41) < it < 1 << 41

// In parts, with the arm moved by `shift`.
fn Level.moment(self, shift: Shift) -> FineMoment {
  claim result.abs() <= @weight * (max_arm - 1) * parts

  i128(@weight) * (@arm + shift) * parts
}

// Each rate is rounded so that the band widens on the way down, by less than a part for each gram.
fn between(lower: Level, upper: Level, tolerance: Shift) -> Ramp {
  require lower.weight < upper.weight
  claim result.top.weight == upper.weight and result.has_no_couple()

  run = upper.weight - lower.weight
  top = Band { weight: upper.weight, low: upper.moment(-tolerance), high: upper.moment(tolerance) }
  low_rate = -(lower.moment(-tolerance) - top.low).floor_div(run)
  high_rate = (top.high - lower.moment(tolerance)).floor_div(run)

  // Below the first level nothing is rounded, so an empty tank has no moment at all.
  prove if lower.weight == 0 {
    low_rate == (upper.arm - tolerance) * parts and high_rate == (upper.arm + tolerance) * parts
  }

  // At the lower level, each end is out by less than a part for each gram.
  prove -run < top.low - run * low_rate - lower.moment(-tolerance) <= 0
  prove 0 <= top.high - run * high_rate - lower.moment(tolerance) < run
  proof stays_in_range(top.weight, top.low, low_rate, lower.weight, lower.weight + 1, 0)
  proof stays_in_range(top.weight, top.high, high_rate, lower.weight, lower.weight + 1, 0)
  Ramp { top, bottom: if lower.weight == 0 { 0 } else { lower.weight + 1 }, low_rate, high_rate }
}
