import ./shapes { Cell, grown_polygon, points }

test "a notched envelope holds its edges and corners, but not its notch" {
  notched = points([(1, 1), (1, 9), (9, 9), (5, 5), (9, 1)])
  for point in notched + points([(1, 5), (7, 7), (4, 5), (5, 2), (8, 9)]) {
    expect contains_point(notched, point)
  }

  for point in points([(6, 5), (9, 5), (5, 0), (5, 10), (10, 9), (0, 5), (1, 0)]) {
    expect not contains_point(notched, point)
  }
}

test "a center of gravity isn't rounded" {
  square = points([(1, 1), (1, 9), (9, 9), (9, 1)])
  expect contains(square, 7, 63) and not contains(square, 7, 64)
  expect contains(square, 7, 7) and not contains(square, 7, 6)
}

// Pick's theorem gives the number of grid points in a polygon from its area and its edges, and has
// nothing in common with a winding number.
test "a polygon holds as many points as Pick's theorem says" (cells: List<(Cell, Cell)>) {
  vertices = grown_polygon(cells)
  var twice_area = 0, on_edges = 0, held = 0
  for at, from in vertices {
    to = vertices[(at + 1) % vertices.size]
    twice_area += from.arm * to.weight - to.arm * from.weight
    on_edges += (to.arm - from.arm).abs().gcd((to.weight - from.weight).abs())
  }

  for weight in 0..=10 {
    for arm in 0..=10 {
      if contains_point(vertices, Point { weight, arm }) { held += 1 }
    }
  }

  expect 2 * held == twice_area + on_edges + 2
}

test "flaws" {
  expect find_flaw([]) == :too_few_corners
  expect find_flaw(points([(1, 1), (2, 2), (2, 2), (1, 1)])) == :too_few_corners

  line = points([(1, 1), (2, 2), (3, 3)])
  bow_tie = points([(1, 1), (9, 9), (1, 9), (9, 1)])
  pinched = points([(1, 1), (1, 9), (9, 9), (1, 5), (9, 1)])
  spiked = points([(1, 1), (1, 9), (1, 5), (9, 5)])
  for flawed in [line, bow_tie, pinched, spiked] {
    expect find_flaw(flawed) is some(:meets_itself(_))
  }
}

test "repeated vertices, and ones along an edge, aren't flaws" {
  expect find_flaw(points([(1, 1), (1, 5), (1, 9), (1, 9), (9, 5), (1, 1)])) is none
}

test "nor are edges that line up, or that pass close by each other" {
  notched = points([(1, 1), (1, 9), (9, 9), (9, 6), (5, 6), (5, 4), (9, 4), (9, 1)])
  slit = points([(1, 1), (1, 9), (9, 9), (2, 3), (9, 8)])
  for simple in [notched, slit] {
    expect find_flaw(simple) is none and find_flaw(simple.reversed()) is none
    expect find_flaw(simple.map(point => Point { weight: point.arm, arm: point.weight })) is none
  }
}
