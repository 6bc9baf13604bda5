// Why a leap misses no change of verdict. As the weight falls past a vertex that's aft of the band,
// one of its edges gains just what the other loses, so the changes cancel around the polygon.
part of descent

// What an edge gains by the time the weight has fallen to `weight`, if it ends at this vertex.
spec fn Leap.handover(self, vertex: Point, weight: Weight) -> Int {
  if weight < @ramp.bottom or weight > @start { return 0 }
  if @nudge.is_below(weight, vertex) == @nudge.is_below(@start, vertex) { return 0 }
  if @is_aft(vertex, @ramp.at(vertex.weight).low) { 1 } else { 0 }
}

spec fn Leap.step(self, from: Point, to: Point, weight: Weight) -> Int {
  if weight < @ramp.bottom or weight > @start { return 0 }
  @nudge.step_at(from, to, @ramp.at(weight).facing(from, to))
}

// Whether an edge's part in the winding number has changed only by handovers.
spec fn Leap.hands_over(self, from: Point, to: Point, weight: Weight) -> Bool {
  opaque
  @step(from, to, weight) - @step(from, to, @start)
    == @handover(to, weight) - @handover(from, weight)
}

spec fn Leap.is_steady(self, from: Point, to: Point, end: Weight) -> Bool {
  every gram in end..@start { @hands_over(from, to, gram) }
}

proof fn leap_keeps_winding(leap: Leap, vertices: [Point], count: Int, weight: Weight) {
  require leap.ramp.bottom <= weight <= leap.start, 1 <= count <= vertices.size
  require every at in 0..vertices.size {
    weight == leap.start or leap.hands_over(vertex_before(vertices, at), vertices[at], weight)
  }

  claim leap.ramp.at(weight).least_sum(vertices, count, leap.nudge)
      - leap.ramp.at(leap.start).least_sum(vertices, count, leap.nudge)
    == leap.handover(vertices[count - 1], weight)
      - leap.handover(vertices[vertices.size - 1], weight)

  if count > 1 { leap_keeps_winding(leap, vertices, count - 1, weight) }
}

proof fn clear_edge_is_steady(leap: Leap, from: Point, to: Point, end: Weight) {
  require leap.ramp.bottom <= end <= leap.start
  claim if leap.clears(from, to, end) { leap.is_steady(from, to, end) }

  if not leap.clears(from, to, end) { return }
  prove every gram in end..leap.start { leap.hands_over(from, to, gram) } by {
    clear_edge_hands_over(leap, from, to, end, gram)
  }
}

proof fn clear_edge_hands_over(leap: Leap, from: Point, to: Point, end: Weight, weight: Weight) {
  require leap.ramp.bottom <= end <= weight < leap.start, leap.clears(from, to, end)
  claim leap.hands_over(from, to, weight)

  lightest = max(end, min(from.weight, to.weight))
  heaviest = min(leap.start, max(from.weight, to.weight))
  if lightest > heaviest or from.weight == to.weight { return }

  lean = lean_of(leap.ramp.at(lightest), from, to)
  prove every gram in lightest..heaviest + 1 { lean_of(leap.ramp.at(gram), from, to) == lean } by {
    side_is_parabola(leap.ramp, from, to, lightest, gram, heaviest)
  }

  if lightest <= from.weight <= heaviest { vertex_is_on_edge(leap, from, to, from) }
  if lightest <= to.weight <= heaviest { vertex_is_on_edge(leap, from, to, to) }
}

// Whether an edge is aft of the nudged load, given the sign of its side.
spec fn Leap.is_edge_aft(self, from: Point, to: Point, lean: Int) -> Bool {
  if lean == 0 { not @nudge.is_aft } else { (lean > 0) == (from.weight < to.weight) }
}

spec fn lean_of(band: Band, from: Point, to: Point) -> Int {
  opaque
  sign_of(band.facing(from, to).side(from, to))
}

proof fn parabola_keeps_sign(first: Int, last: Int, sag: Int, value: Int, before: Int, after: Int) {
  require before >= 0, after >= 0, before + after > 0
  require sign_of(first) == sign_of(last), sign_of(first + last - sag) == sign_of(first)
  require value * (before + after) * (before + after)
    == first * after * after + (first + last - sag) * before * after + last * before * before
  claim sign_of(value) == sign_of(first)
}

proof fn side_is_parabola(
  ramp: Ramp,
  from: Point,
  to: Point,
  light: Weight,
  weight: Weight,
  heavy: Weight,
) {
  require ramp.bottom <= light <= weight <= heavy <= ramp.top.weight
  require keeps_sign(
    ramp.at(light).lean(from, to),
    ramp.at(heavy).lean(from, to),
    (to.arm - from.arm) * (heavy - light) * (heavy - light),
  )
  claim lean_of(ramp.at(weight), from, to) == lean_of(ramp.at(light), from, to)

  if light == heavy { return }
  first = ramp.at(light).facing(from, to).side(from, to)
  last = ramp.at(heavy).facing(from, to).side(from, to)
  value = ramp.at(weight).facing(from, to).side(from, to)
  (before, after) = (weight - light, heavy - weight)
  sag = (to.arm - from.arm) * (heavy - light) * (heavy - light) * parts

  // The moment is linear in the weight, so the side is quadratic.
  runs_straight(ramp, light, weight, heavy)
  prove value * (before + after) * (before + after)
    == first * after * after + (first + last - sag) * before * after + last * before * before
  parabola_keeps_sign(first, last, sag, value, before, after)
}

// At an end of an edge, the side that the band is on is its side of that vertex.
proof fn vertex_is_on_edge(leap: Leap, from: Point, to: Point, vertex: Point) {
  require vertex == from or vertex == to, from.weight != to.weight
  require leap.ramp.bottom <= vertex.weight <= leap.start,
    not leap.straddles(leap.ramp.at(vertex.weight), vertex)
  claim leap.is_aft(vertex, leap.ramp.at(vertex.weight).low)
    == leap.is_edge_aft(from, to, lean_of(leap.ramp.at(vertex.weight), from, to))

  band = leap.ramp.at(vertex.weight)
  gap = vertex.arm * vertex.weight * parts - band.end_facing(from, to)
  prove band.facing(from, to).side(from, to) == gap * (to.weight - from.weight)
  scaling_keeps_sign(gap, (to.weight - from.weight).abs())
}
