// Writes the format that's described in image.stet, with the floats that rounding.stet chooses.
import crc
import ./faithful { is_faithful }
import ./float16 { Rank, bits_of }
import ./image { Kind, max_file_size }
import ./rounding
import ./source { Aircraft, Envelope, Table, Tank }
import ./unpackable { Unpackable }

pub fn pack(aircraft: Aircraft) -> List<u8> fails Unpackable {
  claim if succeeds { is_faithful(aircraft, image.open(result)) }

  bytes = encode(aircraft)
  file = image.open(bytes) catch _ { panic("a file that was just packed can be opened") }
  if not is_faithful(aircraft, file) { panic("a file that was just packed agrees with its source") }
  bytes
}

fn encode(aircraft: Aircraft) -> List<u8> fails Unpackable {
  if aircraft.envelopes.is_empty() { fail :no_envelope }

  var bytes = copy image.magic.bytes
  bytes.put_le16(image.version)
  bytes.put_le16(0)  // The length is filled in below.
  put_count(edit bytes, aircraft.envelopes.size + aircraft.tables.size + aircraft.tanks.size)
  put_count(edit bytes, padded_size(aircraft.name))
  put_name(edit bytes, aircraft.name, padded_size(aircraft.name))
  for name, envelope in aircraft.envelopes { put_envelope(edit bytes, name, envelope) }
  for name, table in aircraft.tables { put_table(edit bytes, name, table) }
  for name, tank in aircraft.tanks { put_tank(edit bytes, name, tank) }

  length = u16.of(bytes.size + image.trailer_size) else fail :too_large
  bytes.store_le16(6, length)
  bytes.put_le32(crc.crc32(0, bytes))
  bytes
}

fn put_envelope(edit bytes: List<u8>, name: Str, envelope: Envelope) fails Unpackable {
  put_section_header(edit bytes, :envelope, name, 4, envelope.vertices.size)

  rounded = rounding.round_envelope(name, envelope)
  put_floats(edit bytes, [rounded.origin.weight, rounded.origin.arm])
  for vertex in rounded.vertices { put_floats(edit bytes, [vertex.weight, vertex.arm]) }
}

fn put_table(edit bytes: List<u8>, name: Str, table: Table) fails Unpackable {
  positions = table.arms.keys()
  position_size =
    positions.map(position => padded_size(position)).max() else panic("a table has a position")
  put_section_header(edit bytes, :table, name, position_size + 2, positions.size)

  rounded = rounding.round_table(name, table)
  put_floats(edit bytes, [rounded.origin, rounded.tolerance])
  for at, position in positions {
    put_name(edit bytes, position, position_size)
    put_floats(edit bytes, [rounded.arms[at]])
  }
}

fn put_tank(edit bytes: List<u8>, name: Str, tank: Tank) fails Unpackable {
  put_section_header(edit bytes, :tank, name, 8, tank.levels.size)

  rounded = rounding.round_tank(name, tank)
  put_floats(edit bytes, [rounded.origin, rounded.tolerance])
  for at, level in tank.levels {
    bytes.extend(u64(level.weight).le_bytes()[..6])
    put_floats(edit bytes, [rounded.arms[at]])
  }
}

fn put_section_header(edit bytes: List<u8>, kind: Kind, name: Str, row_size: Int, row_count: Int)
    fails Unpackable {
  // Stops before the work of rounding rows that have no room.
  if bytes.size + row_size * row_count > max_file_size { fail :too_large }

  bytes.put_le16(kind.code)
  for count in [padded_size(name), row_size, row_count] { put_count(edit bytes, count) }
  put_name(edit bytes, name, padded_size(name))
}

fn padded_size(name: Str) -> Int { name.size.round_up(2) }

fn put_count(edit bytes: List<u8>, count: Int) fails Unpackable {
  bytes.put_le16(u16.of(count) else fail :too_large)
}

fn put_name(edit bytes: List<u8>, name: Str, size: Int) {
  bytes.extend(name)
  bytes.grow_by(size - name.size, 0)
}

fn put_floats(edit bytes: List<u8>, ranks: [Rank]) {
  for rank in ranks { bytes.put_le16(bits_of(rank)) }
}
