import ./amount { Amount, short }
import ./files {
  section_in, small_file, small_file_with, small_source, tank_file, tank_file_with, tank_source,
}
import ./source

const triangle = "aircraft X\nenvelope e\nvertex 1 1\nvertex 1 9\nvertex 9 5\n"

fn packed(text: Str) -> List<u8> { pack(source.parse("{text}\nend")) }

test "the bytes are those that were worked out by hand" {
  expect pack(source.parse(small_source)) == small_file()
  expect pack(source.parse(tank_source)) == tank_file()
}

test "a file that strays from its source isn't faithful" {
  aircraft = source.parse(small_source)

  // These move a vertex out, move an arm by 2, loosen the tolerance, and rename each thing.
  for (at, word) in [(36, 5), (64, 4), (52, 2), (22, 0x66), (48, 0x75), (54, 0x32)] {
    bytes = small_file_with(at, u16(word))
    expect not is_faithful(aircraft, image.open(bytes))
  }
}

test "nor is one that's within the source's tolerance, but not within the one that it records" {
  bytes = small_file_with(52, 0)
  expect is_faithful(source.parse(small_source), image.open(bytes))
  expect not is_faithful(
    source.parse(small_source.replace("aft 0.008", "aft 0.007")),
    image.open(bytes),
  )
}

test "nor is one whose tank strays" {
  aircraft = source.parse(tank_source)

  // These move a level by a gram each way, move an arm by 2, loosen the tolerance, and rename it.
  for (at, word) in [(80, 5), (88, 0xe7fe), (86, 0), (94, 4), (78, 2), (74, 0x75)] {
    bytes = tank_file_with(at, u16(word))
    expect not is_faithful(aircraft, image.open(bytes))
  }
}

test "weights far beyond 65,504 are packed" {
  bytes = packed(
    "aircraft A380\nenvelope e\nvertex 270000 36000\nvertex 270000 38000\nvertex 575000 37500"
  )
  top = section_in(bytes, :envelope, "e").vertex(2)
  expect 574_500_000 <= top.weight <= 575_000_000
}

test "an envelope packs even if a step in one of its limits is smaller than a float" {
  for corners in [
    // The maximum weight steps down by 5 kg.
    "32860 18417,32860 19530,72340 19530,72340 19077,72335 19077,68221 18417",
    // The forward limit steps by 1 mm, one way and then the other.
    "233000 33567,233000 36250,358000 36250,358000 34561,352300 33755,352300 33756",
    "175000 33733,175000 35814,479000 35814,479000 33641,247400 33406,247400 33405",
  ] {
    expect packed("aircraft X\nenvelope e\nvertex {corners.replace(",", "\nvertex ")}").size == 56
  }
}

test "the vertices of a barb share a point if there's one close to both, and not otherwise" {
  barbed = "aircraft X\nenvelope e\nvertex 74590 19309\nvertex 74690 19309\nvertex 74700 19310"
    + "\nvertex 74690 18496\nvertex 31490 18605"
  bytes = packed(barbed)
  envelope = section_in(bytes, :envelope, "e")
  expect envelope.vertex(1) == envelope.vertex(2)
  expect packed(barbed.replace("19310", "19320")) fails :too_fine("e", _, false)
}

test "every arm is within the recorded tolerance" (
  first: Amount,
  others: List<Amount>,
  origin: Amount?,
) {
  arms = others + [first]

  // This is the gap between the largest floats in use, so any arms can meet it.
  var text = "{triangle}table t tolerance 134217.728"
  if origin is some(given) { text.add(" origin {short(given)}") }
  for at, arm in arms { text.add("\nposition {at} {short(arm)}") }

  bytes = packed(text)
  table = section_in(bytes, :table, "t")
  expect table.tolerance() == 134_217_728
  for at, arm in arms { expect (table.arm(at) - arm).abs() <= table.tolerance() }
}

test "a tolerance of zero is met by arms that are floats" {
  bytes = packed("{triangle}table t tolerance 0 origin 0\nposition a -2.048")
  table = section_in(bytes, :table, "t")
  expect table.tolerance() == 0 and table.find_arm("a") == -2048
}

test "a tolerance that can't be met is refused, with the least that can" {
  rows = "origin 0\nposition near 1\nposition far 20000"
  expect packed("{triangle}table t tolerance 4.863 {rows}") fails :out_of_tolerance(
    "t",
    "far",
    4864,
  )
  expect packed("{triangle}table t tolerance 4.864 {rows}").size == 70
}

test "so is a tank's" {
  rows = "origin 0\nlevel 1 1\nlevel 2.5 20000"
  expect packed("{triangle}tank t tolerance 4.863 {rows}") fails :level_out_of_tolerance(
    "t",
    2500,
    4864,
  )
  expect packed("{triangle}tank t tolerance 4.864 {rows}").size == 74
}

test "an arm at the end of the range is refused if only a float beyond the end is close enough" {
  expect packed(
    "{triangle}table t tolerance 100000 origin 43855642.624\nposition a -99991486.465"
  ) fails :out_of_tolerance("t", "a", 100_007_936)
}

test "what can't be packed safely is refused" {
  expect packed("aircraft X") fails :no_envelope
  expect packed(
    "aircraft X\nenvelope e origin 0 0\nvertex 50000 9\nvertex 50001 9\nvertex 50001 8"
  ) fails :too_fine("e", some(_), true)
}

test "the largest file is 65,534 bytes" {
  expect packed(triangle.replace("X", "X".repeat(65_492))).size == 65_534
  for size in [65_493, 70_000] {
    expect packed(triangle.replace("X", "X".repeat(size))) fails :too_large
  }
}

// Each has a tip that's far thinner than the arms' floats, and so few vertices that any of its
// edges could be taken for part of the tangle there.
test "a tangle at a tip is mended without joining the other corners" {
  (origin, corners) = each(
    (
      "0 0",
      "195186 36065,197184 36084,232053 36308,312605 36130,274118 35746,189160 36027,190866 36035,192361 36048,193983 36060",
    ),
    (
      "333902.89 0",
      "222056.814 18684.294,222056.814 18876.164,253922.216 18810.201,333902.89 18639.783,331017.148 18639.43,327170.881 18643.575,323713.963 18648.194,320527.303 18648.413,317775.227 18647.923",
    ),
  )

  aircraft = source.parse(
    "aircraft X\nenvelope e origin {origin}\nvertex {corners.replace(",", "\nvertex ")}\nend"
  )
  bytes = pack(aircraft)
  envelope = section_in(bytes, :envelope, "e")
  for at, vertex in aircraft.envelopes["e"].vertices {
    expect (envelope.vertex(at).arm - vertex.arm).abs() < 50_000
  }
}
