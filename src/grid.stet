// Finds floats for an envelope's vertices. This only proposes, and inward.stet decides.
//
// No direction is inward for both coordinates at every corner: at a sharp one, all four of the
// surrounding floats can be outside. So each vertex goes to the closest point that floats can
// express, among those on the inner side of both of its edges.
import ./amount { Amount, Coordinate }
import ./float16 { Rank, round_down, round_toward_zero, round_up, value_of }
import ./outline { Outline }
import ./polygon { Point, contains_point, index_before, turn }

// A float is more precise near zero, so each is an offset from an origin, which is a float too.
pub data Axis { origin: Rank, low: Amount, high: Amount }

// The origin is the middle of the values, unless the source gives one.
pub fn Axis.of(values: [Int], origin: Amount?) -> Axis {
  low = values.min() else panic("an axis has values")
  high = values.max() else panic("an axis has values")
  Axis { origin: round_toward_zero(origin else (low + high) / 2), low, high }
}

pub fn Axis.value(self, rank: Rank) -> Int { value_of(@origin) + value_of(rank) }

pub fn Axis.round_down(self, value: Amount) -> Rank { round_down(value - value_of(@origin)) }

pub fn Axis.round_up(self, value: Amount) -> Rank { round_up(value - value_of(@origin)) }

pub fn Axis.floats_around(self, value: Amount) -> [Rank; 2] {
  [@round_down(value), @round_up(value)]
}

pub fn Axis.span(self) -> Int { @high - @low }

// The widest gap between two floats that are in use.
pub fn Axis.gap(self) -> Int {
  (first, last) = (@round_down(@low), @round_up(@high))
  max(@value(first + 1) - @value(first), @value(last) - @value(last - 1))
}

// The floats around one envelope. A row is one of the weights' floats, and a column is one of the
// arms'. No row before the first or after the last has a point inside the envelope.
pub data Grid { outline: Outline, weights: Axis, arms: Axis, first_row: Rank, last_row: Rank }

pub data GridPoint { weight: Rank, arm: Rank }

// `vertices` is a simple polygon, counterclockwise.
pub fn Grid.of(vertices: [Point], origin: Point?) -> Grid {
  weights =
    Axis.of(vertices.map(vertex => vertex.weight), origin.map(point => Amount(point.weight)))
  arms = Axis.of(vertices.map(vertex => vertex.arm), origin.map(point => Amount(point.arm)))
  var grid = Grid {
    outline: Outline(vertices),
    weights,
    arms,
    first_row: weights.round_up(weights.low),
    last_row: weights.round_down(weights.high),
  }

  // A tip can span thousands of empty rows, which each of its vertices would otherwise search.
  while grid.first_row <= grid.last_row and grid.is_empty_at(grid.first_row) { grid.first_row += 1 }

  while grid.first_row <= grid.last_row and grid.is_empty_at(grid.last_row) { grid.last_row -= 1 }

  grid
}

fn Grid.is_empty_at(self, row: Rank) -> Bool {
  vertices = @outline.around(@weights.value(row))
  not @columns_at_limits(vertices, @weights.value(row)).any(column => {
    contains_point(vertices, @point(GridPoint { weight: row, arm: column }))
  })
}

pub fn Grid.point(self, at: GridPoint) -> Point {
  Point { weight: @weights.value(at.weight), arm: @arms.value(at.arm) }
}

// A change in weight and a change in arm that count as the same distance.
pub data Scale { weight: Coordinate, arm: Coordinate }

fn Scale.length(self, up: Int, across: Int) -> i128 {
  i128(up.abs()) * @arm + i128(across.abs()) * @weight
}

fn Scale.distance(self, a: Point, b: Point) -> i128 { @length(a.weight - b.weight, a.arm - b.arm) }

// How far a vertex may move, in weight and in arm, in order to share a point.
pub data Reach { weight: Coordinate, arm: Coordinate }

fn Reach.allows(self, from: Point, to: Point) -> Bool {
  (to.weight - from.weight).abs() <= @weight and (to.arm - from.arm).abs() <= @arm
}

// One or more vertices in a row that are to become one point, and all the edges that they're on.
data Corner { middle: Point, edges: List<(Point, Point)> }

// Skips any repeats of the first and last vertices.
fn corner_at(vertices: [Point], first: Int, count: Int = 1) -> Corner {
  size = vertices.size
  own = List.filled_by(count, step => vertices[(first + step) % size])
  (start, end) = (own[0], own[count - 1])
  var before = first, after = (first + count - 1) % size
  while vertices[before] == start { before = (before + size - 1) % size }
  while vertices[after] == end { after = (after + 1) % size }

  path = [vertices[before]] + own + [vertices[after]]
  Corner {
    middle: Point { weight: (start.weight + end.weight) / 2, arm: (start.arm + end.arm) / 2 },
    edges: List.filled_by(count + 1, at => (path[at], path[at + 1])),
  }
}

fn Corner.has_inside(self, point: Point) -> Bool {
  @edges.all(((from, to)) => turn(from, to, point) >= 0)
}

// Returns the least and the greatest arms that no sloping edge rules out all the way from one
// weight to another.
fn Corner.allowed_arms(self, near: Int, far: Int, arms: Axis) -> (Amount, Amount)? {
  var low = i128(arms.low), high = i128(arms.high)
  for (from, to) in @edges {
    if from.weight == to.weight { continue }
    (first, last) = (limit_at(from, to, near), limit_at(from, to, far))
    if from.weight < to.weight { high = min(high, max(first, last)) }
    if from.weight > to.weight { low = max(low, min(first, last)) }
  }

  if low > high { none } else { (Amount(low), Amount(high)) }
}

// Where the line of a sloping edge is at this weight, rounded toward the edge's inner side.
fn limit_at(from: Point, to: Point, weight: Int) -> i128 {
  rise = i128(to.weight - from.weight)
  run = i128(to.arm - from.arm) * (weight - from.weight)
  if rise > 0 { from.arm + run.floor_div(rise) } else { from.arm - run.floor_div(-rise) }
}

// Returns none if there's no such point.
pub fn Grid.round_inward(self, scale: Scale, at: Int) -> GridPoint? {
  @closest_inside(scale, corner_at(@outline.vertices, at), i128.max_value())
}

// Returns one point for `count` vertices in a row, or none unless it's within reach of them all.
pub fn Grid.round_together(self, scale: Scale, first: Int, count: Int, reach: Reach) -> GridPoint? {
  corner = corner_at(@outline.vertices, first, count)
  found = try @closest_inside(scale, corner, scale.length(reach.weight, reach.arm))
  point = @point(found)
  if corner.edges[1..].all(((vertex, _)) => reach.allows(vertex, point)) { found } else { none }
}

// Looks only at points whose distance is less than `limit`.
fn Grid.closest_inside(self, scale: Scale, corner: Corner, limit: i128) -> GridPoint? {
  var search = Search { grid: self, scale, corner, limit }
  search.walk_rows()
  search.best
}

// A point is better than the `best` so far if it's inside the corner and closer than `limit`.
data Search {
  grid: read Grid,
  scale: Scale,
  corner: read Corner,
  limit: i128,
  best: GridPoint? = none,
}

fn Search.distance(self, point: Point) -> i128 { @scale.distance(@corner.middle, point) }

fn Search.is_better(self, place: GridPoint) -> Bool {
  point = @grid.point(place)
  @distance(point) < @limit and @corner.has_inside(point)
}

// Tries the rows in order of their distance, until none can do better.
fn Search.walk_rows(edit self) {
  middle = @corner.middle
  start = @grid.weights.round_down(middle.weight)
  var lighter = min(start, @grid.last_row), heavier = max(start + 1, @grid.first_row)
  loop {
    (below, above) = (@grid.weights.value(lighter), @grid.weights.value(heavier))
    (has_below, has_above) = (lighter >= @grid.first_row, heavier <= @grid.last_row)
    if not has_below and not has_above { return }

    goes_down = has_below and (not has_above or middle.weight - below <= above - middle.weight)
    (row, weight) = if goes_down { (lighter, below) } else { (heavier, above) }
    if @distance(Point { weight, arm: middle.arm }) >= @limit { return }
    if goes_down { lighter = @next_row(row, -1) } else { heavier = @next_row(row, 1) }
    @try_row(row)
  }
}

// Tries the floats on either side of the closest arm that the corner allows. Another edge may cut
// one of those off, as the one after a short edge often does, and then the row's best point is
// beside one of the envelope's limits.
fn Search.try_row(edit self, row: Rank) {
  weight = @grid.weights.value(row)
  (low, high) = @corner.allowed_arms(weight, weight, @grid.arms) else return
  nearest = @grid.arms.floats_around(@corner.middle.arm.clamp(low, high))
  if not nearest.any(column => @is_better(GridPoint { weight: row, arm: column })) { return }

  vertices = @grid.outline.around(weight)
  is_cut_off = @try_columns(row, nearest, vertices)
  if is_cut_off {
    _ = @try_columns(row, @grid.columns_at_limits(vertices, weight), vertices)
  }
}

// Keeps each better point that the envelope holds, and returns whether there was one that it
// doesn't. `vertices` is the envelope around this row.
fn Search.try_columns(edit self, row: Rank, columns: [Rank], vertices: [Point]) -> Bool {
  var is_cut_off = false
  for column in columns {
    place = GridPoint { weight: row, arm: column }
    if not @is_better(place) { continue }
    point = @grid.point(place)
    if contains_point(vertices, point) {
      @best = place
      @limit = @distance(point)
    } else {
      is_cut_off = true
    }
  }

  is_cut_off
}

// The next row in a direction that may have a better point, or else the one past them all. Near the
// origin there are thousands to pass, so it takes strides.
fn Search.next_row(self, from: Rank, direction: Int) -> Rank {
  last = if direction < 0 { @grid.first_row } else { @grid.last_row }
  var row = from + direction, stride = 1
  while row != last + direction {
    end = row + direction * min(stride - 1, (last - row).abs())
    if not @may_have_better(@grid.weights.value(row), @grid.weights.value(end)) {
      row = end + direction
      stride *= 2
    } else if stride == 1 {
      break
    } else {
      stride /= 2
    }
  }

  row
}

// False only if there's no better point between two weights.
fn Search.may_have_better(self, near: Int, far: Int) -> Bool {
  (low, high) = @corner.allowed_arms(near, far, @grid.arms) else return false
  @grid.arms.floats_around(@corner.middle.arm.clamp(low, high)).any(column => {
    point = Point { weight: near, arm: @grid.arms.value(column) }
    low <= point.arm <= high and @distance(point) < @limit
  })
}

// The first float on the inner side of each limit at this weight.
fn Grid.columns_at_limits(self, vertices: [Point], weight: Int) -> List<Rank> {
  var columns = Set<Rank>()
  for at, to in vertices {
    from = vertices[index_before(at, vertices.size)]
    (lightest, heaviest) = (min(from.weight, to.weight), max(from.weight, to.weight))
    if lightest == heaviest or weight < lightest or weight > heaviest { continue }
    limit = Amount(limit_at(from, to, weight))
    _ = columns.add(
      if to.weight == heaviest { @arms.round_down(limit) } else { @arms.round_up(limit) }
    )
  }

  columns.keys()
}
