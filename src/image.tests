import ./files { section_in, small_file, small_file_with, tank_file, tank_file_with }
import ./shapes { points }

test "a file that was written by hand" {
  bytes = small_file()
  image = open(bytes)
  expect image.aircraft() == "X".bytes and image.sections().size == 2

  envelope = section_in(bytes, :envelope, "e")
  expect envelope.vertices() == points([(1, 1), (1, 9), (9, 5)])

  table = section_in(bytes, :table, "t")
  expect table.tolerance() == 1 and table.find_arm("1") == 4 and table.find_arm("aft") == 8
  expect table.find_arm("af") is none and table.find_arm("") is none
  expect image.find(:table, "e") is none and image.find(:envelope, "ee") is none
}

test "a name is found only as it's spelled" {
  bytes = small_file_with(22, 0x3265)  // The envelope is named e2.
  image = open(bytes)
  expect image.find(:envelope, "e2") is not none
  for name in ["", "e", "E2", "e2\0"] { expect image.find(:envelope, name) is none }

  table = section_in(bytes, :table, "t")
  for name in ["AFT", "aft\0", "12"] { expect table.find_arm(name) is none }
}

test "a file that's cut short or added to is refused" {
  bytes = small_file()
  for size in 0..4 { expect open(bytes[..size]) fails :not_packed }
  for size in 4..bytes.size { expect open(bytes[..size]) fails :wrong_length }
  expect open(bytes + [0, 0]) fails :wrong_length
}

test "any other version, length or count is refused, even with a good checksum" {
  bytes = small_file()
  for word in List.filled_by(300, n => u16(n)) + [0x7fff, 0x8000, 0xffff] {
    if word != 1 { expect open(small_file_with(4, word)) fails :wrong_version }
    if word != 70 { expect open(small_file_with(6, word)) fails :wrong_length }
    for at in [8, 10, 16, 18, 20, 42, 44, 46] {
      if word != bytes.load_le16(at) { expect open(small_file_with(at, word)) fails :wrong_counts }
    }
  }
}

test "any flipped bit is refused" {
  for bit in 0..70 * 8 {
    var bytes = small_file()
    bytes[bit / 8] ^= u8(1) << (bit % 8)
    expect open(bytes) fails _
  }
}

test "infinities, NaNs, -0, negative tolerances and unprintable names are refused" {
  for at in [24, 26, 28, 38, 50, 52, 58, 64] {
    for bits in [u16(0x7c00), 0xfc00, 0x7e00, 0x8000] {
      expect open(small_file_with(at, bits)) fails :bad_contents
    }
  }

  expect open(small_file_with(52, 0x8001)) fails :bad_contents
  for at in [12, 22, 48, 54] {
    for byte in [u16(0), 0x1b, ' ', '#', 0x7f, 0x80] {
      expect open(small_file_with(at, byte)) fails :bad_contents
    }
  }
}

test "a tank that was written by hand" {
  bytes = tank_file()
  tank = section_in(bytes, :tank, "t")
  expect tank.row_count == 2 and tank.tolerance() == 1
  expect tank.level_weight(0) == 4 and tank.arm(0) == 3
  expect tank.level_weight(1) == max_amount - 1 and tank.arm(1) == 7
  expect open(bytes).find(:table, "t")?.find_arm("aft") == 8
}

test "a tank's counts have to agree too" {
  for word in List.filled_by(300, n => u16(n)) + [0x7fff, 0x8000, 0xffff] {
    for at in [8, 68, 70, 72] {
      if word != tank_file().load_le16(at) {
        expect open(tank_file_with(at, word)) fails :wrong_counts
      }
    }
  }
}

test "a tank is refused unless its floats are ordinary, and its weights rise within the range" {
  for at in [76, 78, 86, 94] {
    for bits in [u16(0x7c00), 0xfc00, 0x7e00, 0x8000] {
      expect open(tank_file_with(at, bits)) fails :bad_contents
    }
  }

  expect open(tank_file_with(78, 0x8001)) fails :bad_contents
  expect open(tank_file_with(80, 0)) fails :bad_contents
  _ = open(tank_file_with(88, 0xe800))
  expect open(tank_file_with(88, 0xe801)) fails :bad_contents

  var repeated = tank_file()
  for at in 80..86 { repeated[at] = repeated[at + 8] }
  expect open(files.sealed(repeated)) fails :bad_contents
}
