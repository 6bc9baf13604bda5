// The program's main promises, proved from the parts.
import ./band { Band, least_is_least }
import ./faithful { is_faithful }
import ./image { Image, Section }
import ./inward { is_inward, moved_inward, packing_only_shrinks }
import ./load { Item }
import ./nudge { Nudge, nudge_keeps_winding }
import ./onboard { greatest_moment, least_moment }
import ./original as exact
import ./polygon { Balance, Point, denominator_is_ignored, encloses, touches }
import ./source { Aircraft }

// A load that the packed file accepts is accepted by its source too.
pub proof fn accepted_load_is_safe(aircraft: Aircraft, file: Image, envelope: Str, items: [Item]) {
  require is_faithful(aircraft, file)
  claim if onboard.check(file, envelope, items) returns packed
      and exact.check(aircraft, envelope, items) returns truth {
    truth.is_accepted or not packed.is_accepted
  }

  // The weight is the true one, and the true center of gravity is in the range that's reported.
  claim if onboard.check(file, envelope, items) returns packed
      and exact.check(aircraft, envelope, items) returns truth {
    packed.band.holds(truth.load.balance())
  }

  if onboard.weigh(file, items) returns band
      and exact.weigh(aircraft, items) returns (weight, moment) {
    prove every item in items {
      least_moment(file, item) <= exact.moment_of(aircraft, item) <= greatest_moment(file, item)
    } by {
      moment_is_bracketed(aircraft, file, item)
    }

    load = Balance { weight, numerator: moment, denominator: 1 }
    prove band.holds(load)
    if weight > 0
        and aircraft.envelopes.get(envelope) is some(limits)
        and file.find(:envelope, envelope) is some(section) {
      admitted_point_is_in_original(limits.vertices, section, band, load)
    }
  }
}

// Every index value is in the file, and within the tolerance that the file records.
pub proof fn index_value_is_within_tolerance(
  aircraft: Aircraft,
  file: Image,
  name: Str,
  position: Str,
) {
  require is_faithful(aircraft, file)
  claim if aircraft.tables.get(name) is some(table) and table.arms.get(position) is some(arm) {
    file.find(:table, name) is some(section)
      and section.find_arm(position) is some(packed)
      and arm - section.tolerance() <= packed <= arm + section.tolerance()
      and section.tolerance() <= table.tolerance
  }
}

proof fn moment_is_bracketed(aircraft: Aircraft, file: Image, item: Item) {
  require is_faithful(aircraft, file), exact.arm_at(aircraft, item.place) is not none
  claim least_moment(file, item) <= exact.moment_of(aircraft, item) <= greatest_moment(file, item)
}

// A packed envelope never admits a point that its original rejects.
pub proof fn admitted_point_is_in_original(
  original: [Point],
  packed: Section,
  band: Band,
  load: Balance,
) {
  require is_inward(original, packed.vertices()), band.weight > 0, band.holds(load)
  claim if band.is_within(packed) { encloses(original, load) }

  covered_point_is_in_original(original, packed.vertices(), band, load)
}

proof fn covered_point_is_in_original(
  original: [Point],
  packed: [Point],
  band: Band,
  load: Balance,
) {
  require is_inward(original, packed), band.weight > 0, band.holds(load)
  claim if band.is_covered_by(packed) { encloses(original, load) }

  if touches(original, original.size, load) { return }
  if Nudge.all.first_where(each => band.least_sum(packed, packed.size, each) > 0) is some(nudge) {
    least_is_least(band, packed, packed.size, load, nudge)
    packing_only_shrinks(original, packed, load, nudge)
    nudge_keeps_winding(original, load, nudge)
  } else if packed.find_where(vertex => band.is_exactly(vertex)) is some(at) {
    // The load is on a packed vertex, and each of those was checked against the original.
    prove moved_inward(original, packed, at)
    whole = Balance { weight: load.weight, numerator: packed[at].arm * load.weight, denominator: 1 }
    denominator_is_ignored(original, original.size, load, whole)
  }
}
