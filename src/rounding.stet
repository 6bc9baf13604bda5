// Decides which floats stand for a source's envelopes, tables and tanks.
import ./amount { Amount, max_amount }
import ./float16 { Rank, round_down, round_up, value_of }
import ./grid { Axis, Grid, GridPoint, Reach, Scale }
import ./inward { is_inward, moved_inward }
import ./source { Envelope, Table, Tank, Tolerance }
import ./tangles { untangle }
import ./unpackable { Unpackable }

pub data RoundedEnvelope { origin: GridPoint, vertices: List<GridPoint> }

// A stated origin can make one axis's floats much coarser than the other's, which takes rounding by
// gaps. That's only tried second, so that the files which are in use keep their bytes.
pub fn round_envelope(name: Str, envelope: Envelope) -> RoundedEnvelope fails Unpackable {
  grid = Grid.of(envelope.vertices, envelope.origin)
  has_origin = envelope.origin is not none
  vertices = round_vertices(grid, by_shares(grid), name, has_origin) catch refusal {
    if not has_origin { fail refusal }
    round_vertices(grid, by_gaps(grid), name, has_origin)
  }

  RoundedEnvelope {
    origin: GridPoint { weight: grid.weights.origin, arm: grid.arms.origin },
    vertices,
  }
}

// A way of rounding: how it measures a vertex's move, and the reaches that it tries in turn on any
// tangles.
data Method { scale: Scale, reaches: List<Reach> }

// Compares kilograms and millimeters as shares of the envelope's height and width.
fn by_shares(grid: Grid) -> Method {
  Method {
    scale: Scale { weight: grid.weights.span(), arm: grid.arms.span() },
    reaches: [full_reach(grid)],
  }
}

// Counts distances in the gaps between floats. If one axis is much coarser than the other, shares
// let a vertex slide along its edge and past its neighbors, to save part of a gap.
fn by_gaps(grid: Grid) -> Method {
  scale = Scale { weight: grid.weights.gap(), arm: grid.arms.gap() }
  (height, width, full) = (grid.weights.span(), grid.arms.span(), full_reach(grid))

  // The reach starts at one gap, so that the smallest joins are made first, and doubles on
  // whichever axis has the lesser share of its span until both are full. That takes the finer one
  // much further, as a tip that's narrower than the other's gaps needs.
  var reach = Reach { weight: scale.weight, arm: scale.arm }, reaches: List<Reach> = [reach]
  while reach.weight < min(full.weight, height) or reach.arm < min(full.arm, width) {
    if i128(reach.weight) * width < i128(reach.arm) * height {
      reach.weight *= 2
    } else {
      reach.arm *= 2
    }

    reaches.push(reach)
  }

  Method { scale, reaches }
}

const reach_in_gaps = 8

fn full_reach(grid: Grid) -> Reach {
  Reach { weight: reach_in_gaps * grid.weights.gap(), arm: reach_in_gaps * grid.arms.gap() }
}

// Rounds each vertex by itself, and mends any tangles. `name` and `has_origin` are for a refusal.
fn round_vertices(grid: Grid, method: Method, name: Str, has_origin: Bool) -> List<GridPoint>
    fails Unpackable {
  original = grid.outline.vertices
  var separate = List<GridPoint>()
  for at, vertex in original {
    separate.push(grid.round_inward(method.scale, at) else fail :too_fine(name, vertex, has_origin))
  }

  if is_inward(original, separate.map(place => grid.point(place))) { return separate }

  joined = untangle(grid, method.scale, separate, method.reaches)
  packed = joined.map(place => grid.point(place))
  if is_inward(original, packed) { return joined }
  for at, vertex in original {
    if not moved_inward(original, packed, at) { fail :too_fine(name, vertex, has_origin) }
  }

  fail :too_fine(name, none, has_origin)
}

pub data RoundedArms { origin: Rank, tolerance: Rank, arms: List<Rank> }

pub fn round_table(name: Str, table: Table) -> RoundedArms fails Unpackable {
  round_arms(table.arms.map((_, arm) => Int(arm)), table.tolerance, table.origin) catch miss {
    fail :out_of_tolerance(name, table.arms.keys()[miss.row], miss.needed)
  }
}

pub fn round_tank(name: Str, tank: Tank) -> RoundedArms fails Unpackable {
  round_arms(tank.levels.map(level => Int(level.arm)), tank.tolerance, tank.origin) catch miss {
    fail :level_out_of_tolerance(name, tank.levels[miss.row].weight, miss.needed)
  }
}

// The first of the arms that moved furthest, and the least tolerance that would allow that.
data Miss { row: Int, needed: Int }

fn round_arms(arms: [Int], tolerance: Tolerance, origin: Amount?) -> RoundedArms fails Miss {
  axis = Axis.of(arms, origin)
  recorded = round_down(tolerance)
  ranks = arms.map(arm => closest_arm(axis, arm))

  var miss: Miss? = none, worst_error = value_of(recorded)
  for row, arm in arms {
    error = (axis.value(ranks[row]) - arm).abs()
    if error > worst_error {
      miss = Miss { row, needed: value_of(round_up(error)) }
      worst_error = error
    }
  }

  if miss is some(worst) { fail worst }
  RoundedArms { origin: axis.origin, tolerance: recorded, arms: ranks }
}

// An arm beyond `max_amount` couldn't be read again after unpacking, so it's never chosen.
fn closest_arm(axis: Axis, arm: Amount) -> Rank {
  axis.floats_around(arm)
      .filter(rank => axis.value(rank).abs() <= max_amount)
      .min_by(rank => (axis.value(rank) - arm).abs())
    else panic("the float on the origin's side is in range")
}
