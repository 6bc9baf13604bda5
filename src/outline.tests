import ./polygon { contains_point, index_before }
import ./shapes { Cell, cut_edges, grown_polygon }

fn sloping_edges(vertices: [Point], weight: Int) -> List<(Point, Point)> {
  edges =
    List.filled_by(vertices.size, at => (vertices[index_before(at, vertices.size)], vertices[at]))
  edges.filter(((from, to)) => {
    from.weight != to.weight
      and min(from.weight, to.weight) <= weight <= max(from.weight, to.weight)
  })
}

test "the polygon around a weight is the same as the whole one there" (
  cells: List<(Cell, Cell)>,
  row: Cell,
) {
  vertices = cut_edges(grown_polygon(cells), 40)
  for weight in [40 * row - 1, 40 * row, 40 * row + 17] {
    around = Outline(vertices).around(weight)
    expect sloping_edges(around, weight) == sloping_edges(vertices, weight)
    for arm in 0..400 by 10 {
      point = Point { weight, arm }
      expect contains_point(around, point) == contains_point(vertices, point)
    }
  }
}

test "it has few vertices, even along a level edge" {
  vertices = cut_edges(
    [Point { weight: 1, arm: 1 }, Point { weight: 1, arm: 9 }, Point { weight: 9, arm: 5 }],
    5000,
  )
  expect Outline(vertices).around(each(5000, 20_000)).size < 150
}
