// Decides whether a packed envelope holds a load whose moment is only known to be within a band.
import ./amount { Weight }
import ./image { Section }
import ./nudge { Nudge, nudged_winding }
import ./polygon { LoadMoment, Point, vertex_before }

pub data Band { weight: Weight, low: LoadMoment, high: LoadMoment }

// True only if the envelope holds the load at every moment in the band.
pub fn Band.is_within(self, envelope: Section) -> Bool {
  claim result == @is_covered_by(envelope.vertices())

  for nudge in Nudge.all {
    if @least_winding(envelope, nudge) > 0 { return true }
  }

  // No nudge gets inside a corner that's sharp and slanted.
  for at in 0..envelope.row_count {
    if @is_exactly(envelope.vertex(at)) { return true }
  }

  false
}

pub spec fn Band.is_covered_by(self, vertices: [Point]) -> Bool {
  Nudge.all.any(nudge => @least_sum(vertices, vertices.size, nudge) > 0)
    or vertices.any(vertex => @is_exactly(vertex))
}

pub fn Band.is_exactly(self, point: Point) -> Bool {
  @weight == point.weight and @low == @high and @low == i128(point.arm) * @weight
}

// No moment in the band has a smaller winding number than this.
fn Band.least_winding(self, envelope: Section, nudge: Nudge) -> Int {
  claim result == @least_sum(envelope.vertices(), envelope.row_count, nudge)

  var total = 0, from = envelope.vertex(envelope.row_count - 1)
  for at in 0..envelope.row_count {
    invariant total == @least_sum(envelope.vertices(), at, nudge) and -at <= total <= at
    invariant from == envelope.vertex(if at == 0 { envelope.row_count - 1 } else { at - 1 })

    to = envelope.vertex(at)
    total += @least_step(from, to, nudge)
    from = to
  }

  total
}

pub spec fn Band.least_sum(self, vertices: [Point], count: Int, nudge: Nudge) -> Int {
  if count <= 0 or count > vertices.size { return 0 }
  @least_sum(vertices, count - 1, nudge)
    + @least_step(vertex_before(vertices, count - 1), vertices[count - 1], nudge)
}

// A rising edge is an aft limit, and is tried against the band's aft end. A falling edge is a
// forward limit, and is tried against its forward end.
fn Band.least_step(self, from: Point, to: Point, nudge: Nudge) -> Int {
  nudge.step(from, to, @weight, if from.weight < to.weight { @high } else { @low })
}

pub proof fn least_is_least(
  band: Band,
  vertices: [Point],
  count: Int,
  moment: LoadMoment,
  nudge: Nudge,
) {
  require band.low <= moment <= band.high, 0 <= count <= vertices.size
  claim band.least_sum(vertices, count, nudge)
    <= nudged_winding(vertices, count, band.weight, moment, nudge)

  if count > 0 { least_is_least(band, vertices, count - 1, moment, nudge) }
}
