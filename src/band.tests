import ./files { packed_polygon, section_in }
import ./polygon { contains }
import ./shapes { Cell, grown_polygon, points }

fn whole(weight: Weight, low: Int, high: Int) -> Band {
  Band { weight, low: i128(low) * parts, high: i128(high) * parts }
}

// These polygons are small enough to be packed without rounding.
test "an exact load is within just when the polygon holds it, even on a limit" (
  cells: List<(Cell, Cell)>,
) {
  vertices = grown_polygon(cells)
  bytes = packed_polygon(vertices)
  envelope = section_in(bytes, :envelope, "e")
  for weight in 1..=10 {
    for moment in 0..=10 * weight {
      expect whole(weight, moment, moment).is_within(envelope) == contains(vertices, weight, moment)
    }
  }
}

test "a band is within if it's clear of every limit, and only if it's all inside" (
  cells: List<(Cell, Cell)>,
  weight: Cell,
  width: Cell,
) {
  vertices = grown_polygon(cells)
  bytes = packed_polygon(vertices)
  envelope = section_in(bytes, :envelope, "e")
  for low in 0..=10 * weight {
    high = low + width
    is_inside = every moment in low..=high { contains(vertices, weight, moment) }
    is_clear = every at in 0..vertices.size {
      not meets(vertices[at], vertices[(at + 1) % vertices.size], weight, low, high)
    }

    is_within = whole(weight, low, high).is_within(envelope)
    if is_within { expect is_inside }
    if is_inside and is_clear { expect is_within }
  }
}

fn meets(from: Point, to: Point, weight: Weight, low: Int, high: Int) -> Bool {
  min(from.weight, to.weight) <= weight <= max(from.weight, to.weight)
    and side(from, to, weight, low) * side(from, to, weight, high) <= 0
}

test "a band that bridges a notch is refused, though both its ends are inside" {
  bytes = packed_polygon(points([(1, 1), (1, 9), (9, 9), (5, 5), (9, 1)]))
  envelope = section_in(bytes, :envelope, "e")
  expect whole(7, 7, 14).is_within(envelope)
  expect whole(7, 56, 63).is_within(envelope)
  expect not whole(7, 14, 56).is_within(envelope)
}

test "an airliner's packed envelope admits nothing just outside its original" (
  cells: List<(Cell, Cell)>,
  extra: u16,
) {
  vertices = grown_polygon(cells).map(cell => Point {
    weight: 35_000_000 + (5_000_001 + Int(extra)) * cell.weight,
    arm: 18_000_000 + (100_003 + Int(extra)) * cell.arm,
  })

  bytes = packed_polygon(vertices)
  envelope = section_in(bytes, :envelope, "e")
  for at, from in vertices {
    to = vertices[(at + 1) % vertices.size]
    for step in 0..20 {
      for (heavier, aft) in [(0, -1), (0, 1), (-1, 0), (1, 0)] {
        weight = from.weight + (to.weight - from.weight) * step / 20 + heavier
        moment = (from.arm + (to.arm - from.arm) * step / 20 + aft) * weight
        if whole(weight, moment, moment).is_within(envelope) {
          expect contains(vertices, weight, moment)
        }
      }
    }
  }
}

// At a weight of 3, the limits are at moments of 6 and 23.25.
test "one part beyond a limit is outside" {
  bytes = packed_polygon(points([(1, 1), (1, 9), (9, 4), (5, 3)]))
  envelope = section_in(bytes, :envelope, "e")
  (low, high) = (6 * parts, 23 * parts + parts / 4)
  expect Band { weight: 3, low, high: high - 1 }.is_within(envelope)
  expect Band { weight: 3, low: low + 1, high }.is_within(envelope)
  expect not Band { weight: 3, low: low - 1, high: high - 1 }.is_within(envelope)
  expect not Band { weight: 3, low: low + 1, high: high + 1 }.is_within(envelope)
}
