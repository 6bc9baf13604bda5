// Chooses the floats for an envelope's vertices. This only proposes, and inward.stet decides.
//
// No direction is inward for both coordinates at every corner: at a sharp one, all four of the
// surrounding floats can be outside. So each vertex goes to the closest point that floats can
// express, among those on the inner side of both of its edges.
import ./amount { Amount }
import ./float16 { Rank, round_down, round_toward_zero, round_up, value_of }
import ./polygon { Point, contains_point, turn }

// A float is more precise near zero, so each is an offset from an origin, which is a float too.
pub data Axis { origin: Rank, low: Amount, high: Amount }

// The origin is the middle of the values, unless the source gives one.
pub fn Axis.of(values: [Int], origin: Amount?) -> Axis {
  low = values.min() else panic("an axis has values")
  high = values.max() else panic("an axis has values")
  Axis { origin: round_toward_zero(origin else (low + high) / 2), low, high }
}

pub fn Axis.value(self, rank: Rank) -> Int { value_of(@origin) + value_of(rank) }

pub fn Axis.round_down(self, value: Amount) -> Rank { round_down(value - value_of(@origin)) }

pub fn Axis.round_up(self, value: Amount) -> Rank { round_up(value - value_of(@origin)) }

pub data Grid { weights: Axis, arms: Axis }
pub data GridPoint { weight: Rank, arm: Rank }

pub fn Grid.of(vertices: [Point], origin: Point?) -> Grid {
  Grid {
    weights: Axis.of(
      vertices.map(vertex => vertex.weight),
      origin.map(point => Amount(point.weight)),
    ),
    arms: Axis.of(vertices.map(vertex => vertex.arm), origin.map(point => Amount(point.arm))),
  }
}

pub fn Grid.point(self, at: GridPoint) -> Point {
  Point { weight: @weights.value(at.weight), arm: @arms.value(at.arm) }
}

// Kilograms and millimeters are compared as shares of the envelope's height and width.
fn Grid.distance(self, a: Point, b: Point) -> i128 {
  i128((a.weight - b.weight).abs()) * (@arms.high - @arms.low)
    + i128((a.arm - b.arm).abs()) * (@weights.high - @weights.low)
}

data Corner { before: Point, vertex: Point, after: Point }

// Skips any repeats of the vertex.
fn corner_at(vertices: [Point], at: Int) -> Corner {
  count = vertices.size
  var before = at, after = at
  while vertices[before] == vertices[at] { before = (before + count - 1) % count }
  while vertices[after] == vertices[at] { after = (after + 1) % count }
  Corner { before: vertices[before], vertex: vertices[at], after: vertices[after] }
}

fn Corner.has_inside(self, point: Point) -> Bool {
  turn(@before, @vertex, point) >= 0 and turn(@vertex, @after, point) >= 0
}

// Returns the arm that's closest to the vertex's, among those that neither sloping edge rules out
// at this weight.
fn Corner.closest_arm(self, weight: Int, arms: Axis) -> Amount? {
  var low = i128(arms.low), high = i128(arms.high)
  for (from, to) in [(@before, @vertex), (@vertex, @after)] {
    rise = i128(to.weight - from.weight)
    run = i128(to.arm - from.arm) * (weight - from.weight)
    if rise > 0 { high = min(high, from.arm + run.floor_div(rise)) }
    if rise < 0 { low = max(low, from.arm - run.floor_div(-rise)) }
  }

  if low > high { none } else { Int(i128(@vertex.arm).clamp(low, high)) }
}

// Returns none if there's no such point. `vertices` is a simple polygon, counterclockwise.
pub fn Grid.round_inward(self, vertices: [Point], at: Int) -> GridPoint? {
  corner = corner_at(vertices, at)
  vertex = corner.vertex
  var best: GridPoint? = none, best_distance = i128.max_value()

  // Takes the grid's weights in order of their distance, until none can do better.
  var lighter = @weights.round_down(vertex.weight), heavier = lighter + 1
  loop {
    (below, above) = (@weights.value(lighter), @weights.value(heavier))
    (has_below, has_above) = (below >= @weights.low, above <= @weights.high)
    if not has_below and not has_above { return best }

    goes_down = has_below and (not has_above or vertex.weight - below <= above - vertex.weight)
    (row, weight) = if goes_down { (lighter, below) } else { (heavier, above) }
    if goes_down { lighter -= 1 } else { heavier += 1 }
    if @distance(vertex, Point { weight, arm: vertex.arm }) >= best_distance { return best }

    arm = corner.closest_arm(weight, @arms) else continue
    for column in [@arms.round_down(arm), @arms.round_up(arm)] {
      point = Point { weight, arm: @arms.value(column) }
      distance = @distance(vertex, point)
      if distance < best_distance and corner.has_inside(point) and contains_point(vertices, point) {
        best = GridPoint { weight: row, arm: column }
        best_distance = distance
      }
    }
  }
}
