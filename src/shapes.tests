// Polygons for the tests of several modules.
import ./polygon { Point, find_flaw, is_clockwise }

// Each pair is a weight and an arm.
pub fn points(pairs: [(Int, Int)]) -> List<Point> {
  pairs.map(((weight, arm)) => Point { weight, arm })
}

// On so small a grid, points often land on edges, and edges often line up.
pub type Cell = Int where 1 <= it <= 9

// Builds a counterclockwise simple polygon, by putting each point wherever it first fits. There's
// always one, since it starts from a triangle, and it's usually concave.
pub fn grown_polygon(cells: [(Cell, Cell)]) -> List<Point> {
  var vertices = points([(3, 3), (4, 7), (7, 4)])
  for (weight, arm) in cells.first_items(12) {
    for at in 0..vertices.size {
      vertices.insert(at, Point { weight, arm })
      if find_flaw(vertices) is none { break }
      _ = vertices.remove(at)
    }
  }

  if is_clockwise(vertices) { vertices.reverse() }
  vertices
}

// The same shape, `count` times as large, with each edge cut into that many.
pub fn cut_edges(corners: [Point], count: Int) -> List<Point> {
  List.filled_by(corners.size * count, at => {
    (from, to) = (corners[at / count], corners[(at / count + 1) % corners.size])
    Point {
      weight: count * from.weight + at % count * (to.weight - from.weight),
      arm: count * from.arm + at % count * (to.arm - from.arm),
    }
  })
}
