// Exact geometry of envelopes. The chart has the arm across and the weight up, and an envelope's
// vertices run counterclockwise on it, so the inside is to the left of each edge.
import ./amount { Coordinate, Weight }

pub data Point { weight: Coordinate, arm: Coordinate }

// In gram-micrometers. A load's center of gravity is its moment over its weight, which is left as
// a fraction so that it's never rounded.
pub type LoadMoment = i128 where -(1 << 80) <= it <= 1 << 80

pub fn index_before(index: Int, count: Int) -> Int {
  require 0 <= index < count

  if index == 0 { count - 1 } else { index - 1 }
}

// Positive if `point` is to the left of the line from `from` to `to`, and zero if it's on it.
pub fn turn(from: Point, to: Point, point: Point) -> i128 {
  i128(to.arm - from.arm) * (point.weight - from.weight)
    - i128(to.weight - from.weight) * (point.arm - from.arm)
}

// The same as `turn`, for a load, and multiplied by its weight.
pub fn side(from: Point, to: Point, weight: Weight, moment: LoadMoment) -> i128 {
  i128(to.arm - from.arm) * (weight - from.weight) * weight
    - i128(to.weight - from.weight) * (moment - i128(from.arm) * weight)
}

// What an edge adds to the winding number: 1 if it rises past the load's weight aft of the load,
// and -1 if it falls past it there. `lean` is the sign of the load's `side`.
pub fn winding_step(from: Point, to: Point, weight: Weight, lean: Int) -> Int {
  if from.weight <= weight < to.weight and lean > 0 { return 1 }
  if to.weight <= weight < from.weight and lean < 0 { return -1 }
  0
}

// A load, for claims. Its moment is a fraction, since that of fuel needn't be a whole number.
pub spec data Balance { weight: Weight, numerator: Int, denominator: Int }

pub spec fn Balance.has_center(self) -> Bool { @weight > 0 and @denominator > 0 }

pub spec fn Balance.plus(self, other: Balance) -> Balance? {
  Balance {
    weight: try Weight.of(@weight + other.weight),
    numerator: @numerator * other.denominator + other.numerator * @denominator,
    denominator: @denominator * other.denominator,
  }
}

// How far aft of an arm the center of gravity is, multiplied by the weight and the denominator.
pub spec fn Balance.beyond(self, arm: Int) -> Int { @numerator - arm * @weight * @denominator }

// The same as `side`, and multiplied by the denominator.
pub spec fn Balance.side(self, from: Point, to: Point) -> Int {
  (to.arm - from.arm) * (@weight - from.weight) * @weight * @denominator
    - (to.weight - from.weight) * @beyond(from.arm)
}

pub spec fn Balance.is_on_edge(self, from: Point, to: Point) -> Bool {
  @side(from, to) == 0
    and min(from.weight, to.weight) <= @weight <= max(from.weight, to.weight)
    and @beyond(max(from.arm, to.arm)) <= 0 <= @beyond(min(from.arm, to.arm))
}

pub spec fn Balance.winding_step(self, from: Point, to: Point) -> Int {
  winding_step(from, to, @weight, sign_of(@side(from, to)))
}

pub spec fn sign_of(number: Int) -> Int {
  if number > 0 { 1 } else if number < 0 { -1 } else { 0 }
}

pub proof fn scaling_keeps_sign(number: Int, scale: Int) {
  require scale > 0
  claim sign_of(number * scale) == sign_of(number)
}

// What it means for an original envelope to accept a load: the load is on an edge, or the edges
// wind around it.
pub spec fn encloses(vertices: [Point], load: Balance) -> Bool {
  touches(vertices, vertices.size, load) or winding(vertices, vertices.size, load) > 0
}

// This and `winding` cover the edges that end at the first `count` vertices.
pub spec fn touches(vertices: [Point], count: Int, load: Balance) -> Bool {
  if count <= 0 or count > vertices.size { return false }
  touches(vertices, count - 1, load)
    or load.is_on_edge(vertex_before(vertices, count - 1), vertices[count - 1])
}

pub spec fn winding(vertices: [Point], count: Int, load: Balance) -> Int {
  if count <= 0 or count > vertices.size { return 0 }
  winding(vertices, count - 1, load)
    + load.winding_step(vertex_before(vertices, count - 1), vertices[count - 1])
}

// It doesn't matter which fraction a whole moment is written as.
pub proof fn denominator_is_ignored(vertices: [Point], count: Int, load: Balance, whole: Balance) {
  require load.has_center(), whole.weight == load.weight, whole.denominator == 1
  require load.numerator == whole.numerator * load.denominator, 0 <= count <= vertices.size
  claim touches(vertices, count, load) == touches(vertices, count, whole)
  claim winding(vertices, count, load) == winding(vertices, count, whole)

  if count == 0 { return }
  denominator_is_ignored(vertices, count - 1, load, whole)
  (from, to) = (vertex_before(vertices, count - 1), vertices[count - 1])
  prove load.side(from, to) == whole.side(from, to) * load.denominator
  scaling_keeps_sign(whole.side(from, to), load.denominator)
  prove every arm: Coordinate { sign_of(load.beyond(arm)) == sign_of(whole.beyond(arm)) }
}

pub spec fn vertex_before(vertices: [Point], index: Int) -> Point {
  require 0 <= index < vertices.size

  vertices[if index == 0 { vertices.size - 1 } else { index - 1 }]
}

pub fn contains(vertices: [Point], weight: Weight, moment: LoadMoment) -> Bool {
  claim result == encloses(vertices, Balance { weight, numerator: moment, denominator: 1 })

  spec load = Balance { weight, numerator: moment, denominator: 1 }
  var total = 0, is_touching = false
  for at, to in vertices {
    invariant total == winding(vertices, at, load)
    invariant is_touching == touches(vertices, at, load)

    from = vertices[index_before(at, vertices.size)]
    if weight < min(from.weight, to.weight) or weight > max(from.weight, to.weight) { continue }
    (forward, aft) = (i128(min(from.arm, to.arm)), i128(max(from.arm, to.arm)))
    is_in_span = forward * weight <= moment <= aft * weight

    // A level limit may have thousands of edges, and only one that the load is on can count.
    if from.weight == to.weight and not is_in_span { continue }
    lean = Int(side(from, to, weight, moment).sign())
    if lean == 0 and is_in_span { is_touching = true }
    total += winding_step(from, to, weight, lean)
  }

  is_touching or total > 0
}

pub fn contains_point(vertices: [Point], point: Point) -> Bool {
  weight = Weight.of(point.weight) else return false
  weight > 0 and contains(vertices, weight, i128(point.arm) * weight)
}

// The shoelace formula, which is negative for a clockwise polygon.
pub spec fn twice_area(vertices: [Point]) -> Int {
  if vertices.size == 0 { return 0 }
  swept(vertices) + sweep(vertices[vertices.size - 1], vertices[0])
}

// What the edges along a path add to the area. It leaves out the one that would close it.
spec fn swept(path: [Point]) -> Int {
  if path.size < 2 { return 0 }
  swept(path[..path.size - 1]) + sweep(path[path.size - 2], path[path.size - 1])
}

spec fn sweep(from: Point, to: Point) -> Int { from.arm * to.weight - to.arm * from.weight }

pub fn is_clockwise(vertices: [Point]) -> Bool {
  claim result == (twice_area(vertices) < 0)

  var total = i128(0)
  for at in 2..vertices.size {
    invariant total == twice_area(vertices[..min(at, vertices.size)])

    total += turn(vertices[0], vertices[at - 1], vertices[at])
  }

  total < 0
}

// The same polygon from the same first vertex, turned around if need be.
pub fn counterclockwise(vertices: [Point]) -> List<Point> {
  claim twice_area(result) >= 0
  claim result == vertices or result == vertices[..1] + vertices[1..].reversed()

  var turned = copy vertices
  if is_clockwise(vertices) {
    turned[1..].reverse()
    proof reversing_negates(vertices[1..])
    proof swept_from_front([vertices[0]] + vertices[1..].reversed())
  }

  turned
}

proof fn reversing_negates(path: [Point]) {
  claim swept(path.reversed()) == -swept(path)

  if path.size < 2 { return }
  reversing_negates(path[..path.size - 1])
  swept_from_front(path.reversed())
}

proof fn swept_from_front(path: [Point]) {
  require path.size >= 2
  claim swept(path) == sweep(path[0], path[1]) + swept(path[1..])

  if path.size > 2 { swept_from_front(path[..path.size - 1]) }
}

// The point is where one of the edges at fault ends.
pub type Flaw = too_few_corners | meets_itself(Point)

// Whether no two edges share a point, apart from the corner where one ends and the next begins.
pub spec fn is_simple(vertices: [Point]) -> Bool {
  corners = corners_of(vertices)
  corners.size >= 3 and every later in 0..corners.size {
    every earlier in 0..later { stay_apart(corners, earlier, later) }
  }
}

// A vertex may repeat the one before it, as when a list ends with its first vertex, or when two
// close vertices round to one point.
spec fn corners_of(vertices: [Point]) -> [Point] {
  kept = vertices.deduped()
  if kept.size > 1 and kept[0] == kept[kept.size - 1] { kept[..kept.size - 1] } else { kept }
}

// An edge is numbered by the corner that it ends at.
spec fn stay_apart(corners: [Point], earlier: Int, later: Int) -> Bool {
  require 0 <= earlier < later < corners.size

  (a, b) = (vertex_before(corners, earlier), corners[earlier])
  (c, d) = (vertex_before(corners, later), corners[later])
  if later == earlier + 1 { return share_only_corner(a, b, d) }
  if earlier == 0 and later == corners.size - 1 { return share_only_corner(c, d, b) }
  share_nothing(a, b, c, d)
}

// How far a point is along each of two edges, as fractions of `whole`.
spec data Along { first: Int, second: Int, whole: Int }

spec fn meet_at(a: Point, b: Point, c: Point, d: Point, along: Along) -> Bool {
  along.whole > 0
    and 0 <= along.first <= along.whole
    and 0 <= along.second <= along.whole
    and a.weight * along.whole + (b.weight - a.weight) * along.first
      == c.weight * along.whole + (d.weight - c.weight) * along.second
    and a.arm * along.whole + (b.arm - a.arm) * along.first
      == c.arm * along.whole + (d.arm - c.arm) * along.second
}

spec fn share_nothing(a: Point, b: Point, c: Point, d: Point) -> Bool {
  opaque
  every along: Along { not meet_at(a, b, c, d, along) }
}

spec fn share_only_corner(from: Point, corner: Point, to: Point) -> Bool {
  opaque
  every along: Along {
    if meet_at(from, corner, corner, to, along) { along.first == along.whole and along.second == 0 }
  }
}

// Returns none for a simple polygon.
pub fn find_flaw(vertices: [Point]) -> Flaw? {
  claim if result is none { is_simple(vertices) }

  var corners = copy vertices
  corners.dedup()
  if corners.size > 1 and corners[0] == corners[corners.size - 1] { _ = corners.pop() }
  if corners.size < 3 { return :too_few_corners }

  for at, to in corners {
    invariant every done in 0..at {
      share_only_corner(
        vertex_before(corners, done),
        corners[done],
        corners[if done == corners.size - 1 { 0 } else { done + 1 }],
      )
    }

    invariant every later in 0..at {
      every earlier in 0..later { stay_apart(corners, earlier, later) }
    }

    from = corners[index_before(at, corners.size)]
    if doubles_back(from, to, corners[(at + 1) % corners.size]) { return :meets_itself(to) }

    // The edges on either side share a corner with this one, so they're left out.
    first = if at == corners.size - 1 { 1 } else { 0 }
    for other in first..at - 1 {
      invariant every earlier in first..other { stay_apart(corners, earlier, at) }

      if edges_meet(from, to, corners[index_before(other, corners.size)], corners[other]) {
        return :meets_itself(to)
      }
    }
  }

  none
}

fn doubles_back(from: Point, corner: Point, to: Point) -> Bool {
  claim if not result and from != corner and corner != to { share_only_corner(from, corner, to) }

  turn(from, corner, to) == 0
    and (corner.weight - from.weight).sign() == (corner.weight - to.weight).sign()
    and (corner.arm - from.arm).sign() == (corner.arm - to.arm).sign()
}

pub fn edges_meet(a: Point, b: Point, c: Point, d: Point) -> Bool {
  claim if not result { share_nothing(c, d, a, b) } by {
    prove every along: Along { not meet_at(c, d, a, b, along) } by {
      meeting_straddles(c, d, a, b, along)
      meeting_straddles(a, b, c, d, Along {
        first: along.second,
        second: along.first,
        whole: along.whole,
      })
    }
  }

  spans_overlap(a.weight, b.weight, c.weight, d.weight)
    and spans_overlap(a.arm, b.arm, c.arm, d.arm)
    and turn(a, b, c).sign() * turn(a, b, d).sign() <= 0
    and turn(c, d, a).sign() * turn(c, d, b).sign() <= 0
}

fn spans_overlap(a: Int, b: Int, c: Int, d: Int) -> Bool {
  min(a, b) <= max(c, d) and min(c, d) <= max(a, b)
}

// If two edges share a point, their spans overlap, and the second isn't all to one side of the
// first.
proof fn meeting_straddles(a: Point, b: Point, c: Point, d: Point, along: Along) {
  claim if meet_at(a, b, c, d, along) {
    min(a.weight, b.weight) <= max(c.weight, d.weight)
      and min(a.arm, b.arm) <= max(c.arm, d.arm)
      and turn(a, b, c).sign() * turn(a, b, d).sign() <= 0
  }

  if not meet_at(a, b, c, d, along) { return }
  prove turn(a, b, c) * (along.whole - along.second) + turn(a, b, d) * along.second == 0
}
