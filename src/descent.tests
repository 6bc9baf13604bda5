import random
import ./files { packed_polygon, sealed, section_in }
import ./packer
import ./shapes { Cell, grown_polygon }
import ./source

// The slow model, which tries every gram.
fn first_rejected_gram(ramp: Ramp, envelope: Section) -> Weight? {
  for weight in reverse ramp.bottom..ramp.top.weight + 1 {
    if not ramp.at(weight).is_within(envelope) { return weight }
  }

  none
}

// Starts from every weight, so that there are leaps on both sides of each rejection.
fn expect_same_as_model(edit rng: random.Rng, envelope: Section, scale: Int) {
  (lower, upper) = (1 + rng.below(scale), 2 + scale + rng.below(8 * scale))
  (arm, other_arm, tolerance) = (rng.below(10 * scale), rng.below(10 * scale), rng.below(2))
  tank = packer.pack(source.parse("""
    aircraft X
    envelope e
    vertex 1 1
    vertex 1 9
    vertex 9 5
    tank e tolerance {tolerance}e-3 origin 0
    level {lower}e-3 {arm}e-3
    level {upper}e-3 {if rng.below(2) == 0 { arm } else { other_arm }}e-3
    end
    """))

  stretch = Ramp.of_tank(section_in(tank, :tank, "e"), upper) else panic("the tank holds it")
  weight = rng.below(2) * rng.below(2 * scale)
  couple = rng.below(2) * (rng.below(20 * scale * scale) - 10 * scale * scale)
  moment = (i128(weight) * rng.below(10 * scale) + couple) * parts
  for held in stretch.bottom..=upper {
    ramp =
      stretch.above(Band { weight, low: moment, high: moment }, held, 0) else panic("it's light")
    expect first_rejected(ramp, envelope) == first_rejected_gram(ramp, envelope)
  }
}

type Scale = Int where 1 <= it <= 8

// On so small a grid, the band often runs along an edge, or through a vertex.
test "leaping finds the gram that trying each one does" (
  cells: List<(Cell, Cell)>,
  scale: Scale,
  seed: u32,
) {
  var rng = random.new(seed)
  bytes = packed_polygon(grown_polygon(cells)
    .map(cell => Point { weight: cell.weight * scale, arm: cell.arm * scale }))
  for _ in 0..20 {
    expect_same_as_model(edit rng, section_in(bytes, :envelope, "e"), scale)
  }
}

test "so it does in a forged envelope, which crosses itself" (scale: Scale, seed: u32) {
  var rng = random.new(seed)

  // The origin and the twelve vertices are at bytes 24 to 76. Small floats equal their bits.
  var bytes = packed_polygon(List.filled_by(12, at => Point { weight: 1 + at, arm: at * at }))
  for at in 24..76 by 2 {
    bytes.store_le16(at, if at < 28 { 0 } else { u16(scale * rng.below(10)) })
  }

  forged = sealed(bytes)
  for _ in 0..20 {
    expect_same_as_model(edit rng, section_in(forged, :envelope, "e"), scale)
  }
}
