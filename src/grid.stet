// Finds floats for an envelope's vertices. This only proposes, and inward.stet decides.
//
// No direction is inward for both coordinates at every corner: at a sharp one, all four of the
// surrounding floats can be outside. So each vertex goes to the closest point that floats can
// express, among those on the inner side of both of its edges.
import ./amount { Amount }
import ./float16 { Rank, round_down, round_toward_zero, round_up, value_of }
import ./outline { Outline }
import ./polygon { Point, contains_point, index_before, turn }

// A float is more precise near zero, so each is an offset from an origin, which is a float too.
pub data Axis { origin: Rank, low: Amount, high: Amount }

// The origin is the middle of the values, unless the source gives one.
pub fn Axis.of(values: [Int], origin: Amount?) -> Axis {
  low = values.min() else panic("an axis has values")
  high = values.max() else panic("an axis has values")
  Axis { origin: round_toward_zero(origin else (low + high) / 2), low, high }
}

pub fn Axis.value(self, rank: Rank) -> Int { value_of(@origin) + value_of(rank) }

pub fn Axis.round_down(self, value: Amount) -> Rank { round_down(value - value_of(@origin)) }

pub fn Axis.round_up(self, value: Amount) -> Rank { round_up(value - value_of(@origin)) }

fn Axis.span(self) -> Int { @high - @low }

// The widest gap between two floats that are in use.
fn Axis.gap(self) -> Int {
  (first, last) = (@round_down(@low), @round_up(@high))
  max(@value(first + 1) - @value(first), @value(last) - @value(last - 1))
}

// A row is one of the weights' floats, and a column is one of the arms'. No row before the first or
// after the last has a point inside the envelope. `unit` has a weight and an arm that count as the
// same distance.
pub data Grid { weights: Axis, arms: Axis, first_row: Rank, last_row: Rank, unit: Point }

pub data GridPoint { weight: Rank, arm: Rank }

// Kilograms and millimeters are compared as shares of the envelope's height and width.
pub fn Grid.of(vertices: [Point], origin: Point?) -> Grid {
  weights =
    Axis.of(vertices.map(vertex => vertex.weight), origin.map(point => Amount(point.weight)))
  arms = Axis.of(vertices.map(vertex => vertex.arm), origin.map(point => Amount(point.arm)))
  var grid = Grid {
    weights,
    arms,
    first_row: weights.round_up(weights.low),
    last_row: weights.round_down(weights.high),
    unit: Point { weight: weights.span(), arm: arms.span() },
  }

  // A tip can span thousands of empty rows, which each of its vertices would otherwise search.
  outline = Outline(vertices)
  while grid.first_row <= grid.last_row and grid.is_empty_at(outline, grid.first_row) {
    grid.first_row += 1
  }

  while grid.first_row <= grid.last_row and grid.is_empty_at(outline, grid.last_row) {
    grid.last_row -= 1
  }

  grid
}

fn Grid.is_empty_at(self, outline: Outline, row: Rank) -> Bool {
  vertices = outline.around(@weights.value(row))
  not @columns_at_limits(vertices, @weights.value(row)).any(column => {
    contains_point(vertices, @point(GridPoint { weight: row, arm: column }))
  })
}

pub fn Grid.point(self, at: GridPoint) -> Point {
  Point { weight: @weights.value(at.weight), arm: @arms.value(at.arm) }
}

// The same floats, with distances counted in the gaps between them. If one axis is much coarser
// than the other, shares let a vertex slide along its edge and past its neighbors, to save part of
// a gap.
pub fn Grid.by_gaps(self) -> Grid {
  Grid { ..self, unit: Point { weight: @weights.gap(), arm: @arms.gap() } }
}

fn Grid.distance(self, a: Point, b: Point) -> i128 {
  i128((a.weight - b.weight).abs()) * @unit.arm + i128((a.arm - b.arm).abs()) * @unit.weight
}

// One or more vertices in a row that are to become one point, and all the edges that they're on.
data Corner { middle: Point, edges: List<(Point, Point)> }

// Skips any repeats of the first and last vertices.
fn corner_at(vertices: [Point], first: Int, count: Int = 1) -> Corner {
  size = vertices.size
  own = List.filled_by(count, step => vertices[(first + step) % size])
  (start, end) = (own[0], own[count - 1])
  var before = first, after = (first + count - 1) % size
  while vertices[before] == start { before = (before + size - 1) % size }
  while vertices[after] == end { after = (after + 1) % size }

  path = [vertices[before]] + own + [vertices[after]]
  Corner {
    middle: Point { weight: (start.weight + end.weight) / 2, arm: (start.arm + end.arm) / 2 },
    edges: List.filled_by(count + 1, at => (path[at], path[at + 1])),
  }
}

fn Corner.has_inside(self, point: Point) -> Bool {
  @edges.all(((from, to)) => turn(from, to, point) >= 0)
}

// Returns the least and the greatest arms that no sloping edge rules out all the way from one
// weight to another.
fn Corner.allowed_arms(self, near: Int, far: Int, arms: Axis) -> (Amount, Amount)? {
  var low = i128(arms.low), high = i128(arms.high)
  for (from, to) in @edges {
    if from.weight == to.weight { continue }
    (first, last) = (limit_at(from, to, near), limit_at(from, to, far))
    if from.weight < to.weight { high = min(high, max(first, last)) }
    if from.weight > to.weight { low = max(low, min(first, last)) }
  }

  if low > high { none } else { (Amount(low), Amount(high)) }
}

// Where the line of a sloping edge is at this weight, rounded toward the edge's inner side.
fn limit_at(from: Point, to: Point, weight: Int) -> i128 {
  rise = i128(to.weight - from.weight)
  run = i128(to.arm - from.arm) * (weight - from.weight)
  if rise > 0 { from.arm + run.floor_div(rise) } else { from.arm - run.floor_div(-rise) }
}

// Returns none if there's no such point. `outline` is a simple polygon, counterclockwise.
pub fn Grid.round_inward(self, outline: Outline, at: Int) -> GridPoint? {
  @closest_inside(outline, corner_at(outline.vertices, at), i128.max_value())
}

const reach_in_gaps = 8

// How far a vertex may move in order to share a point.
pub fn Grid.reach(self) -> Point {
  Point { weight: reach_in_gaps * @weights.gap(), arm: reach_in_gaps * @arms.gap() }
}

// Starts at one gap, so that the smallest joins are made first, and doubles whichever axis has the
// lesser share of its span until both have their `reach`. That takes the finer one much further,
// as a tip that's narrower than the other's gaps needs.
pub fn Grid.growing_reaches(self) -> List<Point> {
  (height, width, last) = (@weights.span(), @arms.span(), @reach())
  var reach = Point { weight: @weights.gap(), arm: @arms.gap() }, reaches: List<Point> = [reach]
  while reach.weight < min(last.weight, height) or reach.arm < min(last.arm, width) {
    if i128(reach.weight) * width < i128(reach.arm) * height {
      reach.weight *= 2
    } else {
      reach.arm *= 2
    }

    reaches.push(reach)
  }

  reaches
}

// Returns one point for `count` vertices in a row, or none unless it's within reach of them all.
pub fn Grid.round_together(
  self,
  outline: Outline,
  first: Int,
  count: Int,
  reach: Point,
) -> GridPoint? {
  corner = corner_at(outline.vertices, first, count)
  found = try @closest_inside(outline, corner, @distance(Point { weight: 0, arm: 0 }, reach))
  point = @point(found)
  is_close = corner.edges[1..].all(((vertex, _)) => {
    (vertex.weight - point.weight).abs() <= reach.weight
      and (vertex.arm - point.arm).abs() <= reach.arm
  })

  if is_close { found } else { none }
}

// Looks only at points whose distance is less than `limit`.
fn Grid.closest_inside(self, outline: Outline, corner: Corner, limit: i128) -> GridPoint? {
  middle = corner.middle
  var best: GridPoint? = none, best_distance = limit

  // Takes the grid's weights in order of their distance, until none can do better.
  start = @weights.round_down(middle.weight)
  var lighter = min(start, @last_row), heavier = max(start + 1, @first_row)
  loop {
    (below, above) = (@weights.value(lighter), @weights.value(heavier))
    (has_below, has_above) = (lighter >= @first_row, heavier <= @last_row)
    if not has_below and not has_above { return best }

    goes_down = has_below and (not has_above or middle.weight - below <= above - middle.weight)
    (row, weight) = if goes_down { (lighter, below) } else { (heavier, above) }
    if @distance(middle, Point { weight, arm: middle.arm }) >= best_distance { return best }
    if goes_down {
      lighter = @next_row(corner, row, -1, best_distance)
    } else {
      heavier = @next_row(corner, row, 1, best_distance)
    }

    (low, high) = corner.allowed_arms(weight, weight, @arms) else continue
    arm = middle.arm.clamp(low, high)
    var columns: List<Rank> = [@arms.round_down(arm), @arms.round_up(arm)], tried = 0
    while tried < columns.size {
      column = columns[tried]
      tried += 1
      point = Point { weight, arm: @arms.value(column) }
      distance = @distance(middle, point)
      if distance >= best_distance or not corner.has_inside(point) { continue }
      vertices = outline.around(weight)
      if contains_point(vertices, point) {
        best = GridPoint { weight: row, arm: column }
        best_distance = distance
      } else if columns.size == 2 {
        // Another edge cuts this point off, as the one after a short edge often does.
        columns.append(@columns_at_limits(vertices, weight))
      }
    }
  }
}

// The next row in a direction that may have a point inside the corner and closer than `limit`, or
// else the one past them all. Near the origin there are thousands to pass, so it takes strides.
fn Grid.next_row(self, corner: Corner, from: Rank, direction: Int, limit: i128) -> Rank {
  last = if direction < 0 { @first_row } else { @last_row }
  var row = from + direction, stride = 1
  while row != last + direction {
    end = row + direction * min(stride - 1, (last - row).abs())
    if not @may_have_point(corner, @weights.value(row), @weights.value(end), limit) {
      row = end + direction
      stride *= 2
    } else if stride == 1 {
      break
    } else {
      stride /= 2
    }
  }

  row
}

// False only if no point between two weights is inside the corner and closer than `limit`.
fn Grid.may_have_point(self, corner: Corner, near: Int, far: Int, limit: i128) -> Bool {
  (low, high) = corner.allowed_arms(near, far, @arms) else return false
  arm = corner.middle.arm.clamp(low, high)
  [@arms.round_down(arm), @arms.round_up(arm)].any(column => {
    point = Point { weight: near, arm: @arms.value(column) }
    low <= point.arm <= high and @distance(corner.middle, point) < limit
  })
}

// The first float on the inner side of each limit at this weight.
fn Grid.columns_at_limits(self, vertices: [Point], weight: Int) -> List<Rank> {
  var columns = Set<Rank>()
  for at, to in vertices {
    from = vertices[index_before(at, vertices.size)]
    (lightest, heaviest) = (min(from.weight, to.weight), max(from.weight, to.weight))
    if lightest == heaviest or weight < lightest or weight > heaviest { continue }
    limit = Amount(limit_at(from, to, weight))
    _ = columns.add(
      if to.weight == heaviest { @arms.round_down(limit) } else { @arms.round_up(limit) }
    )
  }

  columns.keys()
}
