import ./amount { Amount, max_amount, short }
import ./files { section_in }
import ./packer
import ./source

fn packed_tank(rest: Str) -> List<u8> {
  triangle = "envelope e\nvertex 1 1\nvertex 1 9\nvertex 9 5"
  packer.pack(source.parse("aircraft X\n{triangle}\ntank t tolerance {rest}\nend"))
}

fn band_of(tank: Section, held: Weight) -> Band? { Ramp.of_tank(tank, held)?.at(held) }

fn around(weight: Weight, moment: i128, tolerance: Int) -> Band {
  Band {
    weight,
    low: (moment - weight * tolerance) * parts,
    high: (moment + weight * tolerance) * parts,
  }
}

test "the moment runs straight between levels, with a tolerance on just the fuel that's there" {
  bytes = packed_tank("0.002\nlevel 0.004 0.1\nlevel 0.008 0.06\nlevel 0.012 -0.02")
  tank = section_in(bytes, :tank, "t")
  for held, moment in [0, 100, 200, 300, 400, 420, 440, 460, 480, 300, 120, -60, -240] {
    expect band_of(tank, held) == around(held, moment, 2)
  }

  expect band_of(tank, 13) is none and band_of(tank, max_amount) is none
}

test "a tank can sit on a moment that has no weight" {
  bytes = packed_tank("0\nlevel 0.004 0.1")
  ramp = Ramp.of_tank(section_in(bytes, :tank, "t"), 4) else panic("the tank holds it")
  rest = Band { weight: 0, low: -max_couple, high: max_couple }
  raised = ramp.above(rest, 4, 0) else panic("it's light")
  expect raised.at(0) == rest
  expect raised.at(1)
    == Band { weight: 1, low: 100 * parts - max_couple, high: 100 * parts + max_couple }
}

test "rounding never narrows the range, and widens it by at most a gram-micrometer" (
  weights: [Weight; 3],
  arms: (Amount, Amount),
) {
  [light, held, heavy] = weights.sorted() else panic("there are three")
  if light == 0 or light == heavy { return }
  bytes = packed_tank(
    "134217.728\nlevel {short(light)} {short(arms.0)}\nlevel {short(heavy)} {short(arms.1)}"
  )
  tank = section_in(bytes, :tank, "t")
  (lower, upper) = (i128(light) * tank.arm(0), i128(heavy) * tank.arm(1))
  expect band_of(tank, light) == around(light, lower, tank.tolerance())
  expect band_of(tank, heavy) == around(heavy, upper, tank.tolerance())

  // The exact moment is between these two, in parts.
  run = heavy - light
  scaled = lower * (heavy - held) + upper * (held - light)
  least = scaled.mul_div(parts, run, :floor) else panic("it fits")
  greatest = scaled.mul_div(parts, run, :ceiling) else panic("it fits")

  band = band_of(tank, held) else panic("the tank holds it")
  slack = i128(held) * tank.tolerance() * parts
  expect greatest - parts <= band.low + slack <= least
  expect greatest <= band.high - slack <= least + parts
}
