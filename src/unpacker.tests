import ./amount { Amount, Weight }
import ./files { small_file, small_file_with, small_source }
import ./shapes { Cell, grown_polygon }

fn unpacked(bytes: [u8]) -> Text { unpack(image.open(bytes)) }

fn expect_round_trip(bytes: [u8]) { expect packer.pack(source.parse(unpacked(bytes))) == bytes }

test "the file that was written by hand" { expect unpacked(small_file()) == small_source }

type Scale = Int where 1 <= it <= 11_111_111_111

test "whatever pack writes can be unpacked and packed again" (
  cells: List<(Cell, Cell)>,
  weight_scale: Scale,
  arm_scale: Scale,
  arms: List<Amount>,
) {
  var text = "aircraft X\ntable t tolerance 134999.999\nposition last 0.001"
  for at, arm in arms { text.add("\nposition {at} {short(arm)}") }
  text.add("\nenvelope e")
  for cell in grown_polygon(cells) {
    text.add("\nvertex {short(cell.weight * weight_scale)} {short((cell.arm - 3) * arm_scale)}")
  }

  aircraft = source.parse(text)
  bytes = packer.pack(aircraft) catch :too_narrow(_, _) {
    // Only an envelope that's under a kilogram high or a millimeter wide may be short of floats.
    expect min(weight_scale, arm_scale) < 100
    return
  }

  expect_round_trip(bytes)
}

test "so can any triangle that packs, from any origin" (
  corners: [(Weight, Amount); 3],
  origin: (Amount, Amount),
) {
  var text = "aircraft X\nenvelope e origin {short(origin.0)} {short(origin.1)}"
  for (weight, arm) in corners { text.add("\nvertex {short(weight)} {short(arm)}") }
  aircraft = source.parse(text) catch _ { return }
  expect_round_trip(packer.pack(aircraft) catch :too_narrow(_, _) { return })
}

test "so can the ends of the range" {
  expect_round_trip(packer.pack(source.parse("""
    aircraft X
    envelope e origin -100000000 100000000
    vertex 0.001 -100000000
    vertex 0.001 100000000
    vertex 100000000 100000000
    vertex 100000000 -100000000
    table t tolerance 100000000 origin -100000000
    position a -100000000
    position b 100000000
    """)))
}

test "a file that pack couldn't have written is refused" {
  // These turn the triangle inside out, put a vertex below zero weight, and hide a byte in padding.
  for (at, word) in [(36, 0x8004), (28, 0x8009), (56, 0x4100)] {
    expect unpacked(small_file_with(at, u16(word))) fails NotRepackable {}
  }
}
