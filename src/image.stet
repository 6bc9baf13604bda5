// Reads a packed file in place, without the heap. The file is made of little-endian 16-bit words,
// and every size is in bytes. A name is ASCII, padded with zeros to an even size.
//
//   header    "PENV", version, the file's length, section count, name size, the aircraft's name
//   sections  kind, name size, row size, row count, name, two floats, rows
//   trailer   the CRC-32 of all that comes before it
//
//             kind   two floats                   a row
//   envelope  1      origin weight, origin arm    weight float, arm float
//   table     2      origin arm, tolerance        the position's name, arm float
//   tank      3      origin arm, tolerance        the level's weight, arm float
//
// A row's floats are offsets from the origin. float16.stet says what a float counts. A level's
// weight is a whole number of grams, in three words.
import crc
import ./amount { Coordinate, max_amount }
import ./float16
import ./lines { is_name }
import ./polygon { Point }

pub const magic = "PENV"
pub const version: u16 = 1
pub const max_file_size = 0xffff
pub const header_size = 12
pub const section_header_size = 8
pub const trailer_size = 4

pub table Damage | message: Str {
  not_packed     | "it isn't a packed envelope file"
  wrong_version  | "its version isn't 1"
  wrong_length   | "its length isn't the one that its header gives"
  wrong_counts   | "its counts don't agree with its length"
  bad_checksum   | "its checksum doesn't match"
  bad_contents   | "it holds a name or a float that isn't allowed"
}

pub table Kind | code: u16 {
  envelope     | 1
  table        | 2
  tank         | 3
}

// Values can be read only through an Image, and only `open` makes one.
pub type Image { pub readonly bytes: [u8] }
  claim is_framed(@bytes)

// Whether the length, version and count fields all agree with the bytes.
spec fn is_framed(bytes: [u8]) -> Bool {
  bytes.size >= 16
    and bytes[..4] == "PENV".bytes
    and bytes.load_le16(4) == 1
    and bytes.load_le16(6) == bytes.size
    and bytes.load_le16(10) % 2 == 0
    and 12 + bytes.load_le16(10) <= bytes.size - 4
    and holds_sections(bytes[12 + bytes.load_le16(10)..bytes.size - 4], bytes.load_le16(8))
}

spec fn holds_sections(bytes: [u8], count: Int) -> Bool {
  if count <= 0 { return bytes.size == 0 }
  if bytes.size < 8 { return false }
  kind = Int(bytes.load_le16(0))
  name_size = Int(bytes.load_le16(2))
  row_size = Int(bytes.load_le16(4))
  rows = Int(bytes.load_le16(6))
  size = 12 + name_size + row_size * rows
  is_envelope = kind == 1 and row_size == 4 and rows >= 3
  is_table = kind == 2 and row_size >= 4 and rows >= 1
  is_tank = kind == 3 and row_size == 8 and rows >= 1
  (is_envelope or is_table or is_tank)
    and name_size % 2 == 0
    and row_size % 2 == 0
    and size <= bytes.size
    and holds_sections(bytes[size..], count - 1)
}

pub fn open(bytes: [u8]) -> Image fails Damage {
  claim if not is_framed(bytes) { fails and Image.check_contents never called }
  claim if not is_framed(bytes) {
    float16.decode never called and float16.is_ordinary never called and is_name never called
  }

  claim if succeeds { result.bytes == bytes }
  claim never allocates
  claim never frees
  claim never panics
  claim terminates

  check_frame(bytes)
  image = Image { bytes }
  image.check_contents()
  image
}

// Looks at no name and no float.
fn check_frame(bytes: [u8]) fails Damage {
  claim succeeds == is_framed(bytes)

  if not bytes.starts_with(magic) { fail :not_packed }
  if bytes.size < header_size + trailer_size { fail :wrong_length }
  if bytes.load_le16(4) != version { fail :wrong_version }
  if bytes.load_le16(6) != bytes.size { fail :wrong_length }

  name_size = Int(bytes.load_le16(10))
  if name_size % 2 != 0 { fail :wrong_counts }
  var rest = bytes.slice(header_size + name_size, bytes.size - trailer_size) else fail :wrong_counts
  count = Int(bytes.load_le16(8))
  for done in 0..count {
    invariant is_framed(bytes) == holds_sections(rest, count - done)

    section = first_section(rest) else fail :wrong_counts
    rest = rest[section.size()..]
  }

  if not rest.is_empty() { fail :wrong_counts }
}

fn Image.check_contents(self) fails Damage {
  end = @bytes.size - trailer_size
  if crc.crc32(0, @bytes[..end]) != @bytes.load_le32(end) { fail :bad_checksum }
  if not is_name(@aircraft()) { fail :bad_contents }
  var rest = @body()
  while first_section(rest) is some(section) {
    if not section.has_valid_contents() { fail :bad_contents }
    rest = rest[section.size()..]
  }
}

pub fn Image.aircraft(self) -> [u8] { unpadded(@bytes[header_size..@body_start()]) }

fn Image.body_start(self) -> Int { header_size + Int(@bytes.load_le16(10)) }

fn Image.body(self) -> [u8] { @bytes[@body_start()..@bytes.size - trailer_size] }

pub fn Image.find(self, kind: Kind, name: [u8]) -> Section? {
  claim if result is some(section) { section.kind == kind and section.name() == name }

  var rest = @body()
  while first_section(rest) is some(section) {
    if section.kind == kind and section.name() == name { return section }
    rest = rest[section.size()..]
  }

  none
}

pub fn Image.sections(self) -> List<Section> {
  var sections = List<Section>(), rest = @body()
  while first_section(rest) is some(section) {
    sections.push(section)
    rest = rest[section.size()..]
  }

  sections
}

pub type Section {
  pub readonly kind: Kind,
  pub readonly row_count: Int,
  row_size: Int,
  padded_name: [u8],
  floats: [u8],
  rows: [u8],
}
  where 1 <= row_count <= 0xffff,
    4 <= row_size <= 0xffff,
    kind is not :tank or row_size == 8,
    floats.size == 4,
    rows.size == row_size * row_count

// Returns none unless `bytes` begins with a whole section.
fn first_section(bytes: [u8]) -> Section? {
  if bytes.size < section_header_size { return none }
  kind = try Kind.all.first_where(kind => kind.code == bytes.load_le16(0))
  name_size = Int(bytes.load_le16(2))
  row_size = Int(bytes.load_le16(4))
  row_count = Int(bytes.load_le16(6))
  has_possible_rows = match kind {
    :envelope => row_size == 4 and row_count >= 3
    :table => row_size >= 4 and row_size % 2 == 0 and row_count >= 1
    :tank => row_size == 8 and row_count >= 1
  }

  if not has_possible_rows or name_size % 2 != 0 { return none }
  name_end = section_header_size + name_size
  rows = try bytes.slice(name_end + 4, name_end + 4 + row_size * row_count)
  padded_name = bytes[section_header_size..name_end]
  Section { kind, row_count, row_size, padded_name, floats: bytes[name_end..name_end + 4], rows }
}

fn Section.size(self) -> Int { section_header_size + @padded_name.size + 4 + @rows.size }

fn Section.row(self, at: Int) -> [u8] {
  require 0 <= at < @row_count
  claim result.size == @row_size

  @rows[at * @row_size..(at + 1) * @row_size]
}

fn Section.has_valid_contents(self) -> Bool {
  if not is_name(@name()) or not are_ordinary(@floats) { return false }
  if @kind is :table | :tank and @tolerance() < 0 { return false }
  for at in 0..@row_count {
    is_valid = match @kind {
      :envelope => are_ordinary(@row(at))
      :table => is_name(@position(at)) and float16.is_ordinary(@row(at).load_le16(@row_size - 2))
      :tank => @has_valid_level(at)
    }

    if not is_valid { return false }
  }

  true
}

fn Section.has_valid_level(self, at: Int) -> Bool {
  require @kind is :tank, 0 <= at < @row_count

  below = if at == 0 { 0 } else { @level_weight(at - 1) }
  below < @level_weight(at) <= max_amount and float16.is_ordinary(@row(at).load_le16(6))
}

pub fn Section.name(self) -> [u8] { unpadded(@padded_name) }

// These three are for an envelope.
pub fn Section.origin(self) -> Point {
  Point { weight: float_at(@floats, 0), arm: float_at(@floats, 2) }
}

pub fn Section.vertex(self, at: Int) -> Point {
  require 0 <= at < @row_count

  row = @row(at)
  Point {
    weight: float_at(@floats, 0) + float_at(row, 0),
    arm: float_at(@floats, 2) + float_at(row, 2),
  }
}

pub fn Section.vertices(self) -> List<Point> {
  claim result.size == @row_count and every at in 0..@row_count { result[at] == @vertex(at) }

  List.filled_by(@row_count, at => @vertex(at))
}

// These three are for a table or a tank.
pub fn Section.origin_arm(self) -> Coordinate { float_at(@floats, 0) }

pub fn Section.tolerance(self) -> Coordinate { float_at(@floats, 2) }

pub fn Section.arm(self, at: Int) -> Coordinate {
  require 0 <= at < @row_count

  @origin_arm() + float_at(@row(at), @row_size - 2)
}

// These two are for a table.
pub fn Section.position(self, at: Int) -> [u8] {
  require 0 <= at < @row_count

  unpadded(@row(at)[..@row_size - 2])
}

pub fn Section.find_arm(self, position: [u8]) -> Coordinate? {
  claim (result is none) == every at in 0..@row_count { @position(at) != position }
  claim if result is some(arm) {
    any at in 0..@row_count { @position(at) == position and @arm(at) == arm }
  }

  for at in 0..@row_count {
    if @position(at) == position { return @arm(at) }
  }

  none
}

// The rest are for a tank.
pub fn Section.level_weight(self, at: Int) -> Size {
  require @kind is :tank, 0 <= at < @row_count

  row = @row(at)
  Int(row.load_le32(0)) + (Int(row.load_le16(4)) << 32)
}

pub fn Section.capacity(self) -> Size {
  require @kind is :tank

  @level_weight(@row_count - 1)
}

fn float_at(bytes: [u8], at: Int) -> Int {
  require 0 <= at <= bytes.size - 2

  float16.decode(bytes.load_le16(at))
}

fn are_ordinary(pair: [u8]) -> Bool {
  require pair.size >= 4

  float16.is_ordinary(pair.load_le16(0)) and float16.is_ordinary(pair.load_le16(2))
}

fn unpadded(name: [u8]) -> [u8] { name[..name.find_or_end(0)] }
