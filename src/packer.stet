// Writes the format that's described in image.stet.
import crc
import ./amount { Amount, max_amount, short }
import ./faithful { is_faithful }
import ./float16 { Rank, bits_of, round_down, round_up, value_of }
import ./image { Kind, max_file_size }
import ./inward { is_inward, moved_inward }
import ./outline { Outline }
import ./polygon { Point }
import ./rounding { Axis, Grid, GridPoint }
import ./tangles { untangle }
import ./source { Aircraft, Envelope, Table, Tank, Tolerance }

pub type Unpackable =
  | no_envelope
  | too_large
  | too_narrow(envelope: Text, vertex: Point?, has_origin: Bool)
  | out_of_tolerance(table: Text, position: Text, needed: Int)
  | level_out_of_tolerance(tank: Text, weight: Int, needed: Int)

Unpackable is Shown {
  fn text(self) -> Text {
    match self {
      :no_envelope => "the sources have no envelope"
      :too_large => "the packed file would be larger than {max_file_size} bytes"
      :too_narrow(name, vertex, has_origin) => {
        place = vertex.map(at => " near {short(at.weight)} kg, {short(at.arm)} mm") else ""
        advice = if has_origin { ": try leaving out its `origin`" } else { "" }
        "envelope {name} has detail{place} that's too fine to round inward in 16 bits{advice}"
      }
      :out_of_tolerance(name, position, needed) => "table {name} needs a tolerance of {short(needed)} mm for position {position}: raise it, or split the table"
      :level_out_of_tolerance(name, weight, needed) =>
        "tank {name} needs a tolerance of {short(needed)} mm for level {short(weight)}: raise it"
    }
  }
}

pub fn pack(aircraft: Aircraft) -> List<u8> fails Unpackable {
  claim if succeeds { is_faithful(aircraft, image.open(result)) }

  bytes = encode(aircraft)
  file = image.open(bytes) catch _ { panic("a file that was just packed can be opened") }
  if not is_faithful(aircraft, file) { panic("a file that was just packed agrees with its source") }
  bytes
}

fn encode(aircraft: Aircraft) -> List<u8> fails Unpackable {
  if aircraft.envelopes.is_empty() { fail :no_envelope }

  var bytes = copy image.magic.bytes
  bytes.put_le16(image.version)
  bytes.put_le16(0)  // The length is filled in below.
  put_count(edit bytes, aircraft.envelopes.size + aircraft.tables.size + aircraft.tanks.size)
  put_count(edit bytes, padded_size(aircraft.name))
  put_name(edit bytes, aircraft.name, padded_size(aircraft.name))
  for name, envelope in aircraft.envelopes { put_envelope(edit bytes, name, envelope) }
  for name, table in aircraft.tables { put_table(edit bytes, name, table) }
  for name, tank in aircraft.tanks { put_tank(edit bytes, name, tank) }

  length = u16.of(bytes.size + image.trailer_size) else fail :too_large
  bytes.store_le16(6, length)
  bytes.put_le32(crc.crc32(0, bytes))
  bytes
}

fn put_envelope(edit bytes: List<u8>, name: Str, envelope: Envelope) fails Unpackable {
  original = envelope.vertices
  grid = Grid.of(original, envelope.origin)
  put_section_header(edit bytes, :envelope, name, 4, original.size)
  put_floats(edit bytes, [grid.weights.origin, grid.arms.origin])

  for place in round_envelope(name, envelope, grid) {
    put_floats(edit bytes, [place.weight, place.arm])
  }
}

// A stated origin can make one axis's floats much coarser than the other's, which takes another way
// of rounding. That's only tried second, so that the files which are in use keep their bytes.
fn round_envelope(name: Str, envelope: Envelope, grid: Grid) -> List<GridPoint> fails Unpackable {
  outline = Outline(envelope.vertices)
  round_vertices(outline, grid, [grid.reach()]) catch first {
    if envelope.origin is none { fail :too_narrow(name, first.near, false) }
    round_vertices(outline, grid.by_gaps(), grid.growing_reaches()) catch second {
      fail :too_narrow(name, second.near, true)
    }
  }
}

type TooFine { near: Point? }

fn round_vertices(outline: Outline, grid: Grid, reaches: [Point]) -> List<GridPoint> fails TooFine {
  original = outline.vertices
  var separate = List<GridPoint>()
  for at, vertex in original {
    separate.push(grid.round_inward(outline, at) else fail TooFine { near: vertex })
  }

  if is_inward(original, separate.map(place => grid.point(place))) { return separate }

  joined = untangle(grid, outline, separate, reaches)
  packed = joined.map(place => grid.point(place))
  if is_inward(original, packed) { return joined }
  for at, vertex in original {
    if not moved_inward(original, packed, at) { fail TooFine { near: vertex } }
  }

  fail TooFine { near: none }
}

fn put_table(edit bytes: List<u8>, name: Str, table: Table) fails Unpackable {
  positions = table.arms.keys()
  position_size =
    positions.map(position => padded_size(position)).max() else panic("a table has a position")
  put_section_header(edit bytes, :table, name, position_size + 2, positions.size)

  rounded = round_arms(table.arms.map((_, arm) => Int(arm)), table.tolerance, table.origin)
  if rounded.miss is some(miss) {
    fail :out_of_tolerance(name, positions[miss.row], miss.needed)
  }

  put_floats(edit bytes, [rounded.origin, rounded.tolerance])
  for at, position in positions {
    put_name(edit bytes, position, position_size)
    put_floats(edit bytes, [rounded.arms[at]])
  }
}

fn put_tank(edit bytes: List<u8>, name: Str, tank: Tank) fails Unpackable {
  put_section_header(edit bytes, :tank, name, 8, tank.levels.size)

  rounded = round_arms(tank.levels.map(level => Int(level.arm)), tank.tolerance, tank.origin)
  if rounded.miss is some(miss) {
    fail :level_out_of_tolerance(name, tank.levels[miss.row].weight, miss.needed)
  }

  put_floats(edit bytes, [rounded.origin, rounded.tolerance])
  for at, level in tank.levels {
    bytes.extend(u64(level.weight).le_bytes()[..6])
    put_floats(edit bytes, [rounded.arms[at]])
  }
}

// The first of the arms that moved furthest, and the least tolerance that would allow that.
data Miss { row: Int, needed: Int }

// There's a miss only if the tolerance isn't met.
data RoundedArms { origin: Rank, tolerance: Rank, arms: List<Rank>, miss: Miss? }

fn round_arms(arms: [Int], tolerance: Tolerance, origin: Amount?) -> RoundedArms {
  axis = Axis.of(arms, origin)
  recorded = round_down(tolerance)
  ranks = arms.map(arm => closest_arm(axis, arm))

  var miss: Miss? = none, worst_error = value_of(recorded)
  for row, arm in arms {
    error = (axis.value(ranks[row]) - arm).abs()
    if error > worst_error {
      miss = Miss { row, needed: value_of(round_up(error)) }
      worst_error = error
    }
  }

  RoundedArms { origin: axis.origin, tolerance: recorded, arms: ranks, miss }
}

// An arm beyond `max_amount` couldn't be read again after unpacking, so it's never chosen.
fn closest_arm(axis: Axis, arm: Amount) -> Rank {
  [axis.round_down(arm), axis.round_up(arm)]
      .filter(rank => axis.value(rank).abs() <= max_amount)
      .min_by(rank => (axis.value(rank) - arm).abs())
    else panic("the float on the origin's side is in range")
}

fn put_section_header(edit bytes: List<u8>, kind: Kind, name: Str, row_size: Int, row_count: Int)
    fails Unpackable {
  // Stops before the work of rounding rows that have no room.
  if bytes.size + row_size * row_count > max_file_size { fail :too_large }

  bytes.put_le16(kind.code)
  for count in [padded_size(name), row_size, row_count] { put_count(edit bytes, count) }
  put_name(edit bytes, name, padded_size(name))
}

fn padded_size(name: Str) -> Int { name.size.round_up(2) }

fn put_count(edit bytes: List<u8>, count: Int) fails Unpackable {
  bytes.put_le16(u16.of(count) else fail :too_large)
}

fn put_name(edit bytes: List<u8>, name: Str, size: Int) {
  bytes.extend(name)
  bytes.grow_by(size - name.size, 0)
}

fn put_floats(edit bytes: List<u8>, ranks: [Rank]) {
  for rank in ranks { bytes.put_le16(bits_of(rank)) }
}
