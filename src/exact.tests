import ./polygon { contains }
import ./shapes { Cell, grown_polygon }

test "a moment in thirds is within just when it would be on a chart three times as wide" (
  cells: List<(Cell, Cell)>,
  weight: Cell,
) {
  vertices = grown_polygon(cells)
  widened = vertices.map(vertex => Point { ..vertex, arm: 3 * vertex.arm })
  for thirds in 0..=30 * weight {
    expect Exact(weight, thirds, 3).is_within(vertices) == contains(widened, weight, thirds)
  }
}

test "the center of gravity is rounded to the nearest, and a tie to the even one" {
  expect Exact(2, 5).arm() == 2 and Exact(2, 7).arm() == 4 and Exact(2, -5).arm() == -2
  expect Exact(2, 5001, 1000).arm() == 3 and Exact(2, 6999, 1000).arm() == 3
}
