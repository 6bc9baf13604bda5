test "every bit pattern means what IEEE 754 says" {
  for pattern in 0..=0xffff {
    bits = u16(pattern)
    float = F64(F16.from_bits(bits).to_f32())
    expect is_ordinary(bits) == (float.abs() <= 65_504.0 and bits != 0x8000)
    if is_ordinary(bits) { expect F64(decode(bits)) == float * unit }
  }
}

test "each float in range rounds to itself, and its neighbors round the chosen way" {
  for rank in -max_rank..max_rank {
    (low, high) = (value_of(rank), value_of(rank + 1))
    expect low < high
    if low < -2 * max_amount or high > 2 * max_amount { continue }

    expect round_down(low) == rank and round_up(low) == rank and nearest(low) == rank
    expect round_down(high - 1) == rank and round_up(low + 1) == rank + 1
  }
}

test "rounding gives the closest float on its side" (offset: Offset) {
  (down, up) = (round_down(offset), round_up(offset))
  expect value_of(down) <= offset < value_of(down + 1)
  expect value_of(up - 1) < offset <= value_of(up)
  expect value_of(round_toward_zero(offset)).abs() <= offset.abs()
  expect (value_of(nearest(offset)) - offset).abs()
    == min(offset - value_of(down), value_of(up) - offset)
}
