import ./shapes { Cell, grown_polygon, points }
import ./polygon { contains }

test "an envelope is within itself, and not within a smaller one" {
  large = points([(1, 1), (1, 9), (9, 9), (9, 1)])
  small = points([(2, 2), (1, 8), (8, 8), (9, 1)])
  expect is_inward(large, large) and is_inward(large, small)
  expect not is_inward(small, large) and not is_inward(large, small[..3])
}

test "an edge that cuts across a notch is refused, though every vertex is inside" {
  notched = points([(1, 1), (1, 9), (9, 9), (5, 5), (9, 1)])
  moved = points([(1, 1), (1, 9), (9, 9), (5, 6), (9, 1)])
  expect moved.all(vertex => contains_point(notched, vertex))
  expect contains(moved, 6, 27) and not contains(notched, 6, 27)
  expect not is_inward(notched, moved)
}

test "a thin lobe whose sides pass through each other is refused" {
  rest = points([(2, 1), (5, 3), (3, 3), (4, 7), (7, 4)])
  expect not is_inward(points([(6, 3)]) + rest, points([(6, 4)]) + rest)
}

test "an envelope whose top and bottom change places is refused" {
  box = points([(1, 1), (1, 9), (9, 9), (9, 1)])
  inside_out = points([(6, 1), (6, 9), (4, 9), (4, 1)])

  // Only its direction gives it away.
  expect every at in 0..4 { moved_inward(box, inside_out, at) }
  expect find_flaw(inside_out) is none
  expect not is_inward(box, inside_out)
}

test "no move that passes the check lets in a new point" (cells: List<(Cell, Cell)>, pick: u8) {
  original = grown_polygon(cells)
  at = Int(pick) % original.size
  for (up, across) in [(0, 1), (1, 1), (1, 0), (1, -1), (0, -1), (-1, -1), (-1, 0), (-1, 1)] {
    var moved = copy original
    moved[at] = Point { weight: original[at].weight + up, arm: original[at].arm + across }
    if not is_inward(original, moved) { continue }

    for weight in 1..=10 {
      for moment in 0..=10 * weight {
        if contains(moved, weight, moment) { expect contains(original, weight, moment) }
      }
    }
  }
}
