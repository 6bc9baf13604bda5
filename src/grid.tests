import ./inward { is_inward }
import ./shapes { Cell, cut_edges, grown_polygon, points }

fn shares(grid: Grid) -> Scale { Scale { weight: grid.weights.span(), arm: grid.arms.span() } }

fn rounded(grid: Grid) -> List<Point> {
  List.filled_by(
    grid.outline.vertices.size,
    at => grid.point(grid.round_inward(shares(grid), at) else panic("no room")),
  )
}

const zero = Point { weight: 0, arm: 0 }

test "a rectangle's corners each round toward its middle" {
  // From 4,096 to 8,192, the floats are 4 apart.
  box = points([(5001, 5001), (5001, 6003), (6003, 6003), (6003, 5001)])
  expect rounded(Grid.of(box, zero))
    == points([(5004, 5004), (5004, 6000), (6000, 6000), (6000, 5004)])
}

test "a needle's tip moves as far as it has to" {
  needle = points([(5002, 5001), (4952, 7000), (5052, 7000)])
  expect rounded(Grid.of(needle, zero))[0] == Point { weight: 5000, arm: 5084 }
}

test "the rows start and end where there's room for a float" {
  diamond = points([(5000, 5002), (5100, 5012), (5400, 5002), (5100, 4992)])
  grid = Grid.of(diamond, zero)
  expect grid.weights.value(grid.first_row) == 5020 and grid.weights.value(grid.last_row) == 5340
}

test "an envelope that fits between the floats has no answer" {
  speck = points([(5001, 5001), (5001, 5003), (5003, 5002)])
  grid = Grid.of(speck, zero)
  expect grid.round_inward(shares(grid), 0) is none
}

// The slow model, which tries all of the floats at these weights and arms.
fn expect_closest_floats(vertices: [Point], origin: Point, weights: [Int], arms: [Int]) {
  var floats = weights.flat_map(weight => arms.map(arm => Point { weight, arm }))
  floats.retain(point => contains_point(vertices, point))
  grid = Grid.of(vertices, origin)
  scale = shares(grid)
  for at, vertex in vertices {
    corner = corner_at(vertices, at)
    candidates = floats.filter(point => corner.has_inside(point))
    found = grid.round_inward(scale, at).map(place => grid.point(place))
    if found is some(point) { expect candidates.has(point) }
    expect found.map(point => scale.distance(vertex, point))
      == candidates.map(point => scale.distance(vertex, point)).min()
  }
}

fn spaced(first: Int, gap: Int, count: Size) -> List<Int> {
  List.filled_by(count, at => first + gap * at)
}

test "the search agrees with trying every float" (cells: List<(Cell, Cell)>) {
  vertices = grown_polygon(cells)
    .map(cell => Point { weight: 5000 + 13 * cell.weight, arm: 5000 + 7 * cell.arm })
  expect_closest_floats(vertices, zero, spaced(5000, 4, 30), spaced(5000, 4, 17))
}

// From this origin the weights' floats are 1 apart, and the arms' are 64 apart, so
// most rows have no point for a corner, and many have none at all.
test "so does a long search, in a polygon of many edges" (cells: List<(Cell, Cell)>) {
  vertices = cut_edges(grown_polygon(cells), 4)
    .map(cell => Point { weight: 5000 + 3 * cell.weight, arm: 70_000 + 7 * cell.arm })
  origin = Point { weight: 5000, arm: 0 }
  expect_closest_floats(vertices, origin, spaced(5000, 1, 120), spaced(70_016, 64, 5))
}

test "an airliner-sized polygon rounds inward, and then stays put" (
  cells: List<(Cell, Cell)>,
  extra: u16,
) {
  vertices = grown_polygon(cells).map(cell => Point {
    weight: 35_000_000 + (5_000_001 + Int(extra)) * cell.weight,
    arm: 18_000_000 + (100_003 + Int(extra)) * cell.arm,
  })

  grid = Grid.of(vertices, none)
  packed = rounded(grid)
  expect is_inward(vertices, packed)
  expect rounded(Grid.of(packed, grid.point(GridPoint { weight: 0, arm: 0 }))) == packed
}

test "a corner that's cut off by less than one float becomes one point" {
  cut = points([(5001, 5001), (5001, 6003), (6002, 6003), (6003, 6002), (6003, 5001)])
  packed = rounded(Grid.of(cut, zero))
  expect packed[2] == packed[3] and is_inward(cut, packed)
}
