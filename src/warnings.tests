import ./shapes { points }

// It's 500 high and 2,000 wide, with arms of both signs.
const box = points([(1000, -500), (1000, 1500), (1500, 1500), (1500, -500)])

test "a shift of exactly 1/100 of the span isn't far, and any more is" {
  at = each(0..box.size)
  (weight, arm) = (each(-6, -5, 0, 5, 6), each(-21, -20, 0, 20, 21))
  var packed = copy box
  packed[at] = Point { weight: box[at].weight + weight, arm: box[at].arm + arm }
  expected: List<Int> = if weight.abs() == 6 or arm.abs() == 21 { [at] } else { [] }
  expect far_vertices(box, packed) == expected
}

test "the span is the source's, however much the packed envelope has shrunk" {
  packed = points([(1005, -480), (1005, 0), (1100, 0), (1100, -480)])
  expect far_vertices(box, packed) == [1, 2, 3]
}
