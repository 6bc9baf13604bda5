import ./amount { Amount, Weight }
import ./files { small_file, small_file_with, small_source, tank_file, tank_source }
import ./shapes { Cell, grown_polygon }

fn unpacked(bytes: [u8]) -> Text { unpack(image.open(bytes)) }

fn expect_round_trip(bytes: [u8]) { expect packer.pack(source.parse(unpacked(bytes))) == bytes }

test "the files that were written by hand" {
  expect unpacked(small_file()) == small_source and unpacked(tank_file()) == tank_source
}

fn scaled_envelope(cells: [(Cell, Cell)], weight_scale: Int, arm_scale: Int) -> Text {
  var text = "envelope e"
  for cell in grown_polygon(cells) {
    text.add("\nvertex {short(cell.weight * weight_scale)} {short((cell.arm - 3) * arm_scale)}")
  }

  text
}

// Only an envelope that's under a kilogram high or a millimeter wide may be short of floats.
type Scale = Int where 100 <= it <= 11_111_111_111
type TinyScale = Int where 1 <= it < 100

test "whatever pack writes can be unpacked and packed again" (
  cells: List<(Cell, Cell)>,
  weight_scale: Scale,
  arm_scale: Scale,
  arms: List<Amount>,
) {
  var text = "aircraft X\ntable t tolerance 134999.999\nposition last 0.001"
  for at, arm in arms { text.add("\nposition {at} {short(arm)}") }
  text.add("\n{scaled_envelope(cells, weight_scale, arm_scale)}\nend")
  expect_round_trip(packer.pack(source.parse(text)))
}

test "so can any tank" (levels: List<(Weight, Amount)>, last_arm: Amount, origin: Amount?) {
  var text = "aircraft X\n{scaled_envelope([], 1, 1)}\ntank t tolerance 134999.999"
  if origin is some(given) { text.add(" origin {short(given)}") }
  for weight, arm in Map.of_pairs((levels + [(1, last_arm)]).sorted()) {
    if weight > 0 { text.add("\nlevel {short(weight)} {short(arm)}") }
  }

  expect_round_trip(packer.pack(source.parse("{text}\nend")))
}

test "so can a tiny envelope, unless it's refused" (
  cells: List<(Cell, Cell)>,
  tiny: TinyScale,
  other_tiny: TinyScale,
  large: Scale,
) {
  for (weight_scale, arm_scale) in [(Int(tiny), Int(large)), (large, tiny), (tiny, other_tiny)] {
    aircraft = source.parse("aircraft X\n{scaled_envelope(cells, weight_scale, arm_scale)}\nend")
    expect_round_trip(packer.pack(aircraft) catch :too_fine(_, _, _) { continue })
  }
}

test "an envelope that's a few grams high may have no whole gram for a corner to move to" {
  aircraft = source.parse("aircraft X\n{scaled_envelope([(3, 8), (6, 6)], 1, 8185)}\nend")
  expect packer.pack(aircraft) fails :too_fine("e", none, false)
}

// From this origin the floats are 16 apart, so some of these pack, with vertices that merge or line
// up, and the rest are refused.
test "so can a polygon that's only a few floats across" (cells: List<(Cell, Cell)>) {
  for scale in 1..=40 {
    var text = "aircraft X\nenvelope e origin 0 0"
    for cell in grown_polygon(cells) {
      text.add("\nvertex {short(20_000 + cell.weight * scale)} {short(20_000 + cell.arm * scale)}")
    }

    bytes = packer.pack(source.parse("{text}\nend")) catch :too_fine(_, _, _) {
      expect scale % 16 != 0  // Every vertex would be on a float.
      continue
    }

    expect_round_trip(bytes)
  }
}

test "so can any triangle that packs, from any origin" (
  corners: [(Weight, Amount); 3],
  origin: (Amount, Amount),
) {
  var text = "aircraft X\nenvelope e origin {short(origin.0)} {short(origin.1)}"
  for (weight, arm) in corners { text.add("\nvertex {short(weight)} {short(arm)}") }
  aircraft = source.parse("{text}\nend") catch _ { return }
  expect_round_trip(packer.pack(aircraft) catch :too_fine(_, _, _) { return })
}

test "so can the ends of the range" {
  expect_round_trip(packer.pack(source.parse("""
    aircraft X
    envelope e origin -100000000 100000000
    vertex 0.001 -100000000
    vertex 0.001 100000000
    vertex 100000000 100000000
    vertex 100000000 -100000000
    table t tolerance 100000000 origin -100000000
    position a -100000000
    position b 100000000
    end
    """)))
}

test "a file that pack couldn't have written is refused" {
  // These turn the triangle inside out, put a vertex below zero weight, and hide a byte in padding.
  for (at, word) in [(36, 0x8004), (28, 0x8009), (56, 0x4100)] {
    expect unpacked(small_file_with(at, u16(word))) fails NotRepackable {}
  }
}
