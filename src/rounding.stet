// Decides which floats stand for a source's envelopes, tables and tanks.
import ./amount { Amount, max_amount }
import ./float16 { Rank, round_down, round_up, value_of }
import ./grid { Axis, Grid, GridPoint }
import ./inward { is_inward, moved_inward }
import ./outline { Outline }
import ./polygon { Point }
import ./source { Envelope, Table, Tank, Tolerance }
import ./tangles { untangle }
import ./unpackable { Unpackable }

pub data RoundedEnvelope { origin: GridPoint, vertices: List<GridPoint> }

// A stated origin can make one axis's floats much coarser than the other's, which takes another way
// of rounding. That's only tried second, so that the files which are in use keep their bytes.
pub fn round_envelope(name: Str, envelope: Envelope) -> RoundedEnvelope fails Unpackable {
  grid = Grid.of(envelope.vertices, envelope.origin)
  outline = Outline(envelope.vertices)
  vertices = round_vertices(name, envelope, outline, grid, [grid.reach()]) catch refusal {
    if envelope.origin is none { fail refusal }
    round_vertices(name, envelope, outline, grid.by_gaps(), grid.growing_reaches())
  }

  RoundedEnvelope {
    origin: GridPoint { weight: grid.weights.origin, arm: grid.arms.origin },
    vertices,
  }
}

fn round_vertices(
  name: Str,
  envelope: Envelope,
  outline: Outline,
  grid: Grid,
  reaches: [Point],
) -> List<GridPoint> fails Unpackable {
  (original, has_origin) = (envelope.vertices, envelope.origin is not none)
  var separate = List<GridPoint>()
  for at, vertex in original {
    separate.push(grid.round_inward(outline, at) else fail :too_fine(name, vertex, has_origin))
  }

  if is_inward(original, separate.map(place => grid.point(place))) { return separate }

  joined = untangle(grid, outline, separate, reaches)
  packed = joined.map(place => grid.point(place))
  if is_inward(original, packed) { return joined }
  for at, vertex in original {
    if not moved_inward(original, packed, at) { fail :too_fine(name, vertex, has_origin) }
  }

  fail :too_fine(name, none, has_origin)
}

pub data RoundedArms { origin: Rank, tolerance: Rank, arms: List<Rank> }

pub fn round_table(name: Str, table: Table) -> RoundedArms fails Unpackable {
  round_arms(table.arms.map((_, arm) => Int(arm)), table.tolerance, table.origin) catch miss {
    fail :out_of_tolerance(name, table.arms.keys()[miss.row], miss.needed)
  }
}

pub fn round_tank(name: Str, tank: Tank) -> RoundedArms fails Unpackable {
  round_arms(tank.levels.map(level => Int(level.arm)), tank.tolerance, tank.origin) catch miss {
    fail :level_out_of_tolerance(name, tank.levels[miss.row].weight, miss.needed)
  }
}

// The first of the arms that moved furthest, and the least tolerance that would allow that.
data Miss { row: Int, needed: Int }

fn round_arms(arms: [Int], tolerance: Tolerance, origin: Amount?) -> RoundedArms fails Miss {
  axis = Axis.of(arms, origin)
  recorded = round_down(tolerance)
  ranks = arms.map(arm => closest_arm(axis, arm))

  var miss: Miss? = none, worst_error = value_of(recorded)
  for row, arm in arms {
    error = (axis.value(ranks[row]) - arm).abs()
    if error > worst_error {
      miss = Miss { row, needed: value_of(round_up(error)) }
      worst_error = error
    }
  }

  if miss is some(worst) { fail worst }
  RoundedArms { origin: axis.origin, tolerance: recorded, arms: ranks }
}

// An arm beyond `max_amount` couldn't be read again after unpacking, so it's never chosen.
fn closest_arm(axis: Axis, arm: Amount) -> Rank {
  [axis.round_down(arm), axis.round_up(arm)]
      .filter(rank => axis.value(rank).abs() <= max_amount)
      .min_by(rank => (axis.value(rank) - arm).abs())
    else panic("the float on the origin's side is in range")
}
