// The check that a packed envelope lies within its original, and the proof that it's enough.
//
// Having every vertex inside isn't enough, since an edge between two of them can cut across a
// notch. So the check looks at the strip that each edge sweeps as it moves. The original's winding
// number is the packed one's plus those of all the strips. If each strip is made of two
// counterclockwise triangles, none of those is negative, so packing can only take points away.
import ./amount { Weight }
import ./nudge { Nudge, nudged_winding }
import ./polygon {
  Balance, Point, contains_point, find_flaw, index_before, is_clockwise, is_simple, sign_of, turn,
  twice_area, vertex_before,
}

// Whether the edge from `from` to `to` only gave up ground in moving to `new_from` and `new_to`.
// Either diagonal may split the strip.
pub fn edge_moved_inward(from: Point, to: Point, new_from: Point, new_to: Point) -> Bool {
  (turn(from, to, new_to) >= 0 and turn(from, new_to, new_from) >= 0)
    or (turn(from, to, new_from) >= 0 and turn(new_from, to, new_to) >= 0)
}

// Whether a vertex is inside the original, and the edge that ends at it moved inward.
pub fn moved_inward(original: [Point], packed: [Point], at: Int) -> Bool {
  require 0 <= at < original.size, packed.size == original.size

  before = index_before(at, original.size)
  edge_moved_inward(original[before], original[at], packed[before], packed[at])
    and contains_point(original, packed[at])
}

// The safety proof doesn't need the packed polygon to be simple. But one that's been turned inside
// out, even in part, has edges outside the original, which another reader of the file might accept.
pub fn is_inward(original: [Point], packed: [Point]) -> Bool {
  packed.size == original.size
    and every at in 0..original.size { moved_inward(original, packed, at) }
    and find_flaw(packed) is none
    and not is_clockwise(packed)
}

pub proof fn packing_keeps_polygon_simple(original: [Point], packed: [Point]) {
  require is_inward(original, packed)
  claim is_simple(packed) and twice_area(packed) >= 0
}

pub proof fn packing_only_shrinks(original: [Point], packed: [Point], load: Balance, nudge: Nudge) {
  require load.has_center(), is_inward(original, packed)
  claim nudged_winding(packed, packed.size, load, nudge)
    <= nudged_winding(original, original.size, load, nudge)

  if original.size > 0 { strips_add_up(original, packed, original.size, load, nudge) }
}

// Neighboring strips share a side, the path of one vertex, so only the first and last sides count.
proof fn strips_add_up(
  original: [Point],
  packed: [Point],
  count: Int,
  load: Balance,
  nudge: Nudge,
) {
  require load.has_center(), is_inward(original, packed), 1 <= count <= original.size
  claim nudged_winding(original, count, load, nudge)
      + nudge.step_at(original[count - 1], packed[count - 1], load)
    >= nudged_winding(packed, count, load, nudge)
      + nudge.step_at(original[original.size - 1], packed[original.size - 1], load)

  at = count - 1
  strip_winds_forward(
    vertex_before(original, at),
    original[at],
    vertex_before(packed, at),
    packed[at],
    load,
    nudge,
  )
  if count > 1 { strips_add_up(original, packed, at, load, nudge) }
}

proof fn strip_winds_forward(
  from: Point,
  to: Point,
  new_from: Point,
  new_to: Point,
  load: Balance,
  nudge: Nudge,
) {
  require load.has_center(), edge_moved_inward(from, to, new_from, new_to)
  claim nudge.step_at(from, to, load) + nudge.step_at(to, new_to, load)
    >= nudge.step_at(new_from, new_to, load) + nudge.step_at(from, new_from, load)

  if turn(from, to, new_to) >= 0 and turn(from, new_to, new_from) >= 0 {
    triangle_winds_forward(from, to, new_to, load, nudge)
    triangle_winds_forward(from, new_to, new_from, load, nudge)
  } else {
    triangle_winds_forward(from, to, new_from, load, nudge)
    triangle_winds_forward(new_from, to, new_to, load, nudge)
  }
}

proof fn triangle_winds_forward(a: Point, b: Point, c: Point, load: Balance, nudge: Nudge) {
  require load.has_center(), turn(a, b, c) >= 0
  claim nudge.step_at(a, b, load) + nudge.step_at(b, c, load) + nudge.step_at(c, a, load) >= 0

  corner_winds_forward(a, b, c, load, nudge)
  corner_winds_forward(b, c, a, load, nudge)
  corner_winds_forward(c, a, b, load, nudge)
}

// If `a` is alone on its side of the load's weight, the rising one of its edges is the further aft.
proof fn corner_winds_forward(a: Point, b: Point, c: Point, load: Balance, nudge: Nudge) {
  require load.has_center(), turn(a, b, c) >= 0
  claim if nudge.is_below(load.weight, a) != nudge.is_below(load.weight, b)
      and nudge.is_below(load.weight, a) != nudge.is_below(load.weight, c) {
    nudge.step_at(a, b, load) + nudge.step_at(c, a, load) >= 0
  }

  (first, second) = (load.side(a, b), load.side(c, a))
  height = turn(a, b, c) * (load.weight - a.weight)
  scale = load.weight * load.denominator
  prove first * (c.weight - a.weight) + second * (b.weight - a.weight) == height * scale
  corner_leans_forward(a, b, c, load.weight, first, second, nudge)
}

proof fn corner_leans_forward(
  a: Point,
  b: Point,
  c: Point,
  weight: Weight,
  first: Int,
  second: Int,
  nudge: Nudge,
) {
  require turn(a, b, c) >= 0
  require sign_of(first * (c.weight - a.weight) + second * (b.weight - a.weight))
    == sign_of(turn(a, b, c) * (weight - a.weight))
  claim if nudge.is_below(weight, a) != nudge.is_below(weight, b)
      and nudge.is_below(weight, a) != nudge.is_below(weight, c) {
    nudge.step(a, b, weight, sign_of(first)) + nudge.step(c, a, weight, sign_of(second)) >= 0
  }
}
