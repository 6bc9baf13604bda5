// Decides whether a packed envelope holds a load whose moment is only known to be within a band.
import ./amount { Weight }
import ./image { Section }
import ./nudge { Nudge, nudged_winding }
import ./polygon { Balance, Point, side, sign_of, vertex_before }

// A band counts this many parts to a gram-micrometer. That's so fine that a tank's moment per gram
// can be rounded, and its moment then changes by just the same amount with each gram.
pub const parts = 100_000_000_000

// Beyond any arm that a packed file can give, even with its tolerance.
pub const max_arm: i128 = 1 << 43

// Taking weight off at one arm that went on at another leaves a moment with no weight behind it. A
// band has room for this much of that, in parts.
pub const max_couple: i128 = (1 << 78) * parts

pub type FineMoment = i128 where -(1 << 117) <= it <= 1 << 117

pub data Band { weight: Weight, low: FineMoment, high: FineMoment }
  where low.abs() <= weight * max_arm * parts + max_couple,
    high.abs() <= weight * max_arm * parts + max_couple

// From moments in gram-micrometers. Returns none if they're too large for a band.
pub fn Band.of_whole(weight: Weight, low: i128, high: i128) -> Band? {
  limit = weight * max_arm + max_couple / parts
  if not (-limit <= low <= limit and -limit <= high <= limit) { return none }
  Band { weight, low: low * parts, high: high * parts }
}

// Whether all of the moment comes from the weight, as that of fuel does.
pub spec fn Band.has_no_couple(self) -> Bool {
  @low.abs() <= @weight * max_arm * parts and @high.abs() <= @weight * max_arm * parts
}

// Returns none if the two are too heavy together.
pub fn Band.plus(self, other: Band) -> Band? {
  proved require other.has_no_couple()

  weight = try Weight.of(@weight + other.weight)
  Band { weight, low: @low + other.low, high: @high + other.high }
}

// True only if the envelope holds the load at every moment in the band.
pub fn Band.is_within(self, envelope: Section) -> Bool {
  claim result == @is_covered_by(envelope.vertices())

  if @nudge_inside(envelope) is not none { return true }

  // No nudge gets inside a corner that's sharp and slanted.
  for at in 0..envelope.row_count {
    if @is_exactly(envelope.vertex(at)) { return true }
  }

  false
}

// Returns a nudge that takes all of the band inside the envelope.
pub fn Band.nudge_inside(self, envelope: Section) -> Nudge? {
  claim (result is none)
    == Nudge.all.all(nudge => @least_sum(envelope.vertices(), envelope.row_count, nudge) <= 0)
  claim if result is some(nudge) {
    @least_sum(envelope.vertices(), envelope.row_count, nudge) > 0
  }

  for nudge in Nudge.all {
    if @least_winding(envelope, nudge) > 0 { return nudge }
  }

  none
}

pub spec fn Band.is_covered_by(self, vertices: [Point]) -> Bool {
  Nudge.all.any(nudge => @least_sum(vertices, vertices.size, nudge) > 0)
    or vertices.any(vertex => @is_exactly(vertex))
}

pub fn Band.is_exactly(self, point: Point) -> Bool {
  @weight == point.weight and @low == @high and @low == i128(point.arm) * @weight * parts
}

// No moment in the band has a smaller winding number than this.
fn Band.least_winding(self, envelope: Section, nudge: Nudge) -> Int {
  claim result == @least_sum(envelope.vertices(), envelope.row_count, nudge)

  var total = 0, from = envelope.vertex(envelope.row_count - 1)
  for at in 0..envelope.row_count {
    invariant total == @least_sum(envelope.vertices(), at, nudge) and -at <= total <= at
    invariant from == envelope.vertex(if at == 0 { envelope.row_count - 1 } else { at - 1 })

    to = envelope.vertex(at)
    total += @least_step(from, to, nudge)
    from = to
  }

  total
}

pub spec fn Band.least_sum(self, vertices: [Point], count: Int, nudge: Nudge) -> Int {
  if count <= 0 or count > vertices.size { return 0 }
  @least_sum(vertices, count - 1, nudge)
    + @least_step(vertex_before(vertices, count - 1), vertices[count - 1], nudge)
}

fn Band.least_step(self, from: Point, to: Point, nudge: Nudge) -> Int {
  claim result == nudge.step_at(from, to, @facing(from, to))

  if nudge.is_below(@weight, from) == nudge.is_below(@weight, to) { return 0 }
  nudge.step(from, to, @weight, Int(@lean(from, to).sign()))
}

// A rising edge is an aft limit, and is tried against the band's aft end. A falling edge is a
// forward limit, and is tried against its forward end.
pub fn Band.end_facing(self, from: Point, to: Point) -> FineMoment {
  if from.weight < to.weight { @high } else { @low }
}

pub spec fn Band.facing(self, from: Point, to: Point) -> Balance {
  Balance { weight: @weight, numerator: @end_facing(from, to), denominator: parts }
}

pub type Lean = i128 where -(1 << 125) <= it <= 1 << 125

// The `side` of the facing end, rounded away from zero. In parts, it would need more than 128 bits.
pub fn Band.lean(self, from: Point, to: Point) -> Lean {
  claim result.sign() == sign_of(@facing(from, to).side(from, to))
  claim (result * parts - @facing(from, to).side(from, to)).abs() < parts

  moment = @end_facing(from, to)
  whole = moment.floor_div(parts)
  rest = i128(from.weight - to.weight) * (moment - whole * parts)
  carried = rest.floor_div(parts)
  rounded_down = side(from, to, @weight, whole) + carried
  if rounded_down >= 0 and carried * parts < rest { rounded_down + 1 } else { rounded_down }
}

pub spec fn Band.holds(self, load: Balance) -> Bool {
  load.weight == @weight and is_between(@low, load, @high)
}

pub spec fn is_between(low: Int, load: Balance, high: Int) -> Bool {
  load.denominator > 0
    and low * load.denominator <= load.numerator * parts <= high * load.denominator
}

pub proof fn least_is_least(
  band: Band,
  vertices: [Point],
  count: Int,
  load: Balance,
  nudge: Nudge,
) {
  require band.holds(load), 0 <= count <= vertices.size
  claim band.least_sum(vertices, count, nudge) <= nudged_winding(vertices, count, load, nudge)

  if count == 0 { return }
  least_is_least(band, vertices, count - 1, load, nudge)
  step_is_least(band, vertex_before(vertices, count - 1), vertices[count - 1], load, nudge)
}

proof fn step_is_least(band: Band, from: Point, to: Point, load: Balance, nudge: Nudge) {
  require band.holds(load)
  claim nudge.step_at(from, to, band.facing(from, to)) <= nudge.step_at(from, to, load)

  end = band.facing(from, to)
  prove load.side(from, to) * parts - end.side(from, to) * load.denominator
    == (to.weight - from.weight) * (end.numerator * load.denominator - load.numerator * parts)
  prove load.side(from, to) * parts >= end.side(from, to) * load.denominator
}
