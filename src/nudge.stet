// Winding numbers for a load that's been moved by an infinitely small amount, which takes it off
// any edge that it was on. A load on a limit is inside if one of the four nudges takes it inside.
// With no edge left to treat specially, winding numbers add up, as the proof in inward.stet needs.
import ./amount { Weight }
import ./polygon {
  LoadMoment, Point, is_on_edge, side, touches, vertex_before, winding, winding_step,
}

// The move along the arm is far larger than the change in weight.
pub table Nudge   | is_heavier: Bool | is_aft: Bool {
  heavier_forward | true             | false
  heavier_aft     | true             | true
  lighter_forward | false            | false
  lighter_aft     | false            | true
}

pub fn Nudge.is_below(self, weight: Weight, vertex: Point) -> Bool {
  weight < vertex.weight or (weight == vertex.weight and not @is_heavier)
}

// The same as `winding_step`, for the nudged load.
pub fn Nudge.step(self, from: Point, to: Point, weight: Weight, moment: LoadMoment) -> Int {
  is_rising = @is_below(weight, to)
  if @is_below(weight, from) == is_rising { return 0 }

  lean = side(from, to, weight, moment)
  is_edge_aft = if lean == 0 { not @is_aft } else { (lean > 0) == is_rising }
  if not is_edge_aft { 0 } else if is_rising { 1 } else { -1 }
}

pub spec fn nudged_winding(
  vertices: [Point],
  count: Int,
  weight: Weight,
  moment: LoadMoment,
  nudge: Nudge,
) -> Int {
  if count <= 0 or count > vertices.size { return 0 }
  nudged_winding(vertices, count - 1, weight, moment, nudge)
    + nudge.step(vertex_before(vertices, count - 1), vertices[count - 1], weight, moment)
}

// A nudge only matters to a load that's on an edge.
pub proof fn nudge_keeps_winding(
  vertices: [Point],
  weight: Weight,
  moment: LoadMoment,
  nudge: Nudge,
) {
  require weight > 0, not touches(vertices, vertices.size, weight, moment)
  claim nudged_winding(vertices, vertices.size, weight, moment, nudge)
    == winding(vertices, vertices.size, weight, moment)

  if vertices.size > 0 {
    partial_windings_agree(vertices, vertices.size, weight, moment, nudge)
  }
}

// The two counts differ only at a vertex that's level with the load and aft of it, where one of its
// edges gains what the other loses.
spec fn handover(vertex: Point, weight: Weight, moment: LoadMoment, nudge: Nudge) -> Int {
  if not nudge.is_heavier and vertex.weight == weight and vertex.arm * weight > moment {
    1
  } else {
    0
  }
}

proof fn partial_windings_agree(
  vertices: [Point],
  count: Int,
  weight: Weight,
  moment: LoadMoment,
  nudge: Nudge,
) {
  require weight > 0, 1 <= count <= vertices.size, not touches(vertices, count, weight, moment)
  claim nudged_winding(vertices, count, weight, moment, nudge)
      - winding(vertices, count, weight, moment)
    == handover(vertices[count - 1], weight, moment, nudge)
      - handover(vertices[vertices.size - 1], weight, moment, nudge)

  steps_agree(vertex_before(vertices, count - 1), vertices[count - 1], weight, moment, nudge)
  if count > 1 {
    partial_windings_agree(vertices, count - 1, weight, moment, nudge)
  }
}

proof fn steps_agree(from: Point, to: Point, weight: Weight, moment: LoadMoment, nudge: Nudge) {
  require weight > 0, not is_on_edge(from, to, weight, moment)
  claim nudge.step(from, to, weight, moment) - winding_step(from, to, weight, moment)
    == handover(to, weight, moment, nudge) - handover(from, weight, moment, nudge)
}
