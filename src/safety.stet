// The program's main promises, proved from the parts.
import ./band { Band, least_is_least }
import ./image { Section }
import ./inward { is_inward, moved_inward, packing_only_shrinks }
import ./nudge { Nudge, nudge_keeps_winding }
import ./polygon { LoadMoment, Point, encloses, touches }

// A packed envelope never admits a point that its original rejects.
pub proof fn admitted_point_is_in_original(
  original: [Point],
  packed: Section,
  band: Band,
  moment: LoadMoment,
) {
  require is_inward(original, packed.vertices()), band.weight > 0, band.low <= moment <= band.high
  claim if band.is_within(packed) { encloses(original, band.weight, moment) }

  covered_point_is_in_original(original, packed.vertices(), band, moment)
}

proof fn covered_point_is_in_original(
  original: [Point],
  packed: [Point],
  band: Band,
  moment: LoadMoment,
) {
  require is_inward(original, packed), band.weight > 0, band.low <= moment <= band.high
  claim if band.is_covered_by(packed) { encloses(original, band.weight, moment) }

  if touches(original, original.size, band.weight, moment) { return }
  if Nudge.all.first_where(each => band.least_sum(packed, packed.size, each) > 0) is some(nudge) {
    least_is_least(band, packed, packed.size, moment, nudge)
    packing_only_shrinks(original, packed, band.weight, moment, nudge)
    nudge_keeps_winding(original, band.weight, moment, nudge)
  } else if packed.find_where(vertex => band.is_exactly(vertex)) is some(at) {
    prove moved_inward(original, packed, at)
  }
}
