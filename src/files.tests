// Packed files for the tests of several modules.
import crc
import ./image { Kind, Section }
import ./packer
import ./polygon { Point }
import ./source { Aircraft, Envelope }

// Written out by hand from the format's description. The floats below 0x0800 equal their bits.
pub fn small_file() -> List<u8> {
  var bytes = List<u8>()
  add(edit bytes, "PENV", [1, 70, 2, 2])
  add(edit bytes, "X\0", [1, 2, 4, 3])
  add(edit bytes, "e\0", [5, 5, 0x8004, 0x8004, 0x8004, 4, 4, 0])
  add(edit bytes, "", [2, 2, 6, 2])
  add(edit bytes, "t\0", [6, 1])
  add(edit bytes, "1\0\0\0", [0x8002])
  add(edit bytes, "aft\0", [2])
  add(edit bytes, "", [0, 0])
  sealed(bytes)
}

fn add(edit bytes: List<u8>, name: Str, words: [u16]) {
  bytes.extend(name)
  for word in words { bytes.put_le16(word) }
}

// Puts the checksum right, so that it isn't what catches a change.
pub fn sealed(take bytes: List<u8>) -> List<u8> {
  end = bytes.size - 4
  bytes.store_le32(end, crc.crc32(0, bytes[..end]))
  bytes
}

pub fn small_file_with(at: Int, word: u16) -> List<u8> {
  var bytes = small_file()
  bytes.store_le16(at, word)
  sealed(bytes)
}

// What `small_file` is packed from.
pub const small_source = """
  aircraft X

  envelope e origin 0.005 0.005
    vertex 0.001 0.001
    vertex 0.001 0.009
    vertex 0.009 0.005

  table t tolerance 0.001 origin 0.006
    position 1 0.004
    position aft 0.008
  end

  """

// `small_file` with a tank that shares the table's name. Its rows are at bytes 80 and 88.
pub fn tank_file() -> List<u8> {
  var bytes = small_file()
  bytes.truncate(66)
  bytes.store_le16(6, 100)
  bytes.store_le16(8, 3)
  add(edit bytes, "", [3, 2, 8, 2])
  add(edit bytes, "t\0", [5, 1])
  add(edit bytes, "", [4, 0, 0, 0x8002])
  add(edit bytes, "", [0xe7ff, 0x4876, 0x17, 2])
  add(edit bytes, "", [0, 0])
  sealed(bytes)
}

pub fn tank_file_with(at: Int, word: u16) -> List<u8> {
  var bytes = tank_file()
  bytes.store_le16(at, word)
  sealed(bytes)
}

// What `tank_file` is packed from.
pub const tank_source: Text = small_source.replace(
  "end\n",
  """

    tank t tolerance 0.001 origin 0.005
      level 0.004 0.003
      level 99999999.999 0.007
    end

    """,
)

pub fn section_in(bytes: [u8], kind: Kind, name: Str) -> Section {
  image.open(bytes).find(kind, name) else panic("the file has no {kind.name} {name}")
}

// A file whose only envelope is named e.
pub fn packed_polygon(vertices: [Point]) -> List<u8> {
  envelope = Envelope(vertices, none)
  packer.pack(Aircraft { name: "X", envelopes: Map.of_pairs([("e", envelope)]), tables: Map() })
}
