// Finds the first gram of a ramp that an envelope rejects, without trying every one. A verdict can
// only change where the band meets an edge, so the search leaps from one such place to the next.
part descent_proofs

import ./amount { Weight }
import ./band { Band, FineMoment, Lean, parts }
import ./image { Section }
import ./nudge { Nudge }
import ./polygon { Point, scaling_keeps_sign, sign_of, vertex_before }
import ./ramp { Ramp, runs_straight }

// Returns the heaviest weight whose band isn't within the envelope.
pub fn first_rejected(ramp: Ramp, envelope: Section) -> Weight? {
  claim if result is some(first) {
    ramp.bottom <= first <= ramp.top.weight and not is_covered(ramp, envelope, first)
  }

  claim every gram in (if result is some(first) { first + 1 } else { ramp.bottom })
      ..ramp.top.weight + 1 {
    is_covered(ramp, envelope, gram)
  }

  var weight = ramp.top.weight
  loop {
    // Every gram above this one has been accepted.
    invariant every gram in weight + 1..ramp.top.weight + 1 { is_covered(ramp, envelope, gram) }
    decreases weight

    band = ramp.at(weight)
    if band.nudge_inside(envelope) is some(nudge) {
      leap = Leap { ramp, nudge, start: weight }
      weight = leap.landing(envelope)
      prove every gram in weight..leap.start + 1 { is_covered(ramp, envelope, gram) } by {
        leap_keeps_winding(leap, envelope.vertices(), envelope.row_count, gram)
      }
    } else if not band.is_within(envelope) {
      return weight
    }

    if weight == ramp.bottom { return none }
    weight -= 1
  }
}

pub spec fn is_covered(ramp: Ramp, envelope: Section, weight: Int) -> Bool {
  ramp.bottom <= weight <= ramp.top.weight and ramp.at(weight).is_covered_by(envelope.vertices())
}

// A move down a ramp, over which the nudged band's winding number stays what it is at `start`.
data Leap { ramp: Ramp, nudge: Nudge, start: Weight } where ramp.bottom <= start <= ramp.top.weight

// Returns the lightest weight that every edge lets the leap reach.
fn Leap.landing(self, envelope: Section) -> Weight {
  claim @ramp.bottom <= result <= @start
  claim every at in 0..envelope.row_count {
    @is_steady(vertex_before(envelope.vertices(), at), envelope.vertex(at), result)
  }

  var end = @ramp.bottom, from = envelope.vertex(envelope.row_count - 1)
  for at in 0..envelope.row_count {
    invariant from == envelope.vertex(if at == 0 { envelope.row_count - 1 } else { at - 1 })

    // A shorter leap still suits the edges that are done.
    invariant every done in 0..at {
      @is_steady(vertex_before(envelope.vertices(), done), envelope.vertex(done), end)
    }

    to = envelope.vertex(at)
    proof clear_edge_is_steady(self, from, to, end)
    if not @clears(from, to, end) { end = @stop_short(from, to, end) }
    from = to
  }

  end
}

// Returns how far the leap can go before this edge is in its way, which it is by `blocked`.
fn Leap.stop_short(self, from: Point, to: Point, blocked: Weight) -> Weight {
  require @ramp.bottom <= blocked <= @start
  claim blocked <= result <= @start and @is_steady(from, to, result)

  var too_far = blocked, end = @start
  while end - too_far > 1 {
    invariant blocked <= too_far <= end <= @start and @is_steady(from, to, end)

    middle = (too_far + end) / 2
    proof clear_edge_is_steady(self, from, to, middle)
    if @clears(from, to, middle) { end = middle } else { too_far = middle }
  }

  end
}

// True only if the band stays on one side of an edge, all the way down to `end`.
fn Leap.clears(self, from: Point, to: Point, end: Weight) -> Bool {
  require @ramp.bottom <= end <= @start

  lightest = max(end, min(from.weight, to.weight))
  heaviest = min(@start, max(from.weight, to.weight))
  if lightest > heaviest { return true }

  // At a vertex, one edge takes over from another, which may face the band's other end.
  (lower, upper) = (@ramp.at(lightest), @ramp.at(heaviest))
  if @straddles(lower, from) or @straddles(lower, to) { return false }
  if @straddles(upper, from) or @straddles(upper, to) { return false }
  if from.weight == to.weight { return @is_aft(from, lower.low) == @is_aft(to, lower.low) }

  length = heaviest - lightest
  sag = i128(to.arm - from.arm) * length * length
  keeps_sign(lower.lean(from, to), upper.lean(from, to), sag)
}

fn Leap.straddles(self, band: Band, vertex: Point) -> Bool {
  vertex.weight == band.weight and @is_aft(vertex, band.low) != @is_aft(vertex, band.high)
}

// Whether a vertex is aft of the nudged load that has its weight and this moment.
fn Leap.is_aft(self, vertex: Point, moment: FineMoment) -> Bool {
  own = i128(vertex.arm) * vertex.weight * parts
  own > moment or (own == moment and not @nudge.is_aft)
}

// Along a ramp, an edge's lean is a parabola. From `first` to `last`, it's a weighted mean of those
// two and `(first + last - sag) / 2`, so it has any sign that all three have. The 2 allows for the
// leans' rounding.
fn keeps_sign(first: Lean, last: Lean, sag: Lean) -> Bool {
  first.sign() == last.sign() and (sag == 0 or first.sign() * (first + last - sag) >= 2)
}
