// Winding numbers for a load that's been moved by an infinitely small amount, which takes it off
// any edge that it was on. A load on a limit is inside if one of the four nudges takes it inside.
// With no edge left to treat specially, winding numbers add up, as the proof in inward.stet needs.
import ./amount { Weight }
import ./polygon { Balance, Point, sign_of, touches, vertex_before, winding }

// The move along the arm is far larger than the change in weight.
pub table Nudge   | is_heavier: Bool | is_aft: Bool {
  heavier_forward | true             | false
  heavier_aft     | true             | true
  lighter_forward | false            | false
  lighter_aft     | false            | true
}

pub fn Nudge.is_below(self, weight: Weight, vertex: Point) -> Bool {
  weight < vertex.weight or (weight == vertex.weight and not @is_heavier)
}

// The same as `winding_step`, for the nudged load.
pub fn Nudge.step(self, from: Point, to: Point, weight: Weight, lean: Int) -> Int {
  is_rising = @is_below(weight, to)
  if @is_below(weight, from) == is_rising { return 0 }

  is_edge_aft = if lean == 0 { not @is_aft } else { (lean > 0) == is_rising }
  if not is_edge_aft { 0 } else if is_rising { 1 } else { -1 }
}

pub spec fn Nudge.step_at(self, from: Point, to: Point, load: Balance) -> Int {
  @step(from, to, load.weight, sign_of(load.side(from, to)))
}

pub spec fn nudged_winding(vertices: [Point], count: Int, load: Balance, nudge: Nudge) -> Int {
  if count <= 0 or count > vertices.size { return 0 }
  nudged_winding(vertices, count - 1, load, nudge)
    + nudge.step_at(vertex_before(vertices, count - 1), vertices[count - 1], load)
}

// A nudge only matters to a load that's on an edge.
pub proof fn nudge_keeps_winding(vertices: [Point], load: Balance, nudge: Nudge) {
  require load.has_center(), not touches(vertices, vertices.size, load)
  claim nudged_winding(vertices, vertices.size, load, nudge)
    == winding(vertices, vertices.size, load)

  if vertices.size > 0 { partial_windings_agree(vertices, vertices.size, load, nudge) }
}

// The two counts differ only at a vertex that's level with the load and aft of it, where one of its
// edges gains what the other loses.
spec fn handover(vertex: Point, load: Balance, nudge: Nudge) -> Int {
  if not nudge.is_heavier and vertex.weight == load.weight and load.beyond(vertex.arm) < 0 {
    1
  } else {
    0
  }
}

proof fn partial_windings_agree(vertices: [Point], count: Int, load: Balance, nudge: Nudge) {
  require load.has_center(), 1 <= count <= vertices.size, not touches(vertices, count, load)
  claim nudged_winding(vertices, count, load, nudge) - winding(vertices, count, load)
    == handover(vertices[count - 1], load, nudge)
      - handover(vertices[vertices.size - 1], load, nudge)

  steps_agree(vertex_before(vertices, count - 1), vertices[count - 1], load, nudge)
  if count > 1 { partial_windings_agree(vertices, count - 1, load, nudge) }
}

proof fn steps_agree(from: Point, to: Point, load: Balance, nudge: Nudge) {
  require load.has_center(), not load.is_on_edge(from, to)
  claim nudge.step_at(from, to, load) - load.winding_step(from, to)
    == handover(to, load, nudge) - handover(from, load, nudge)
}
