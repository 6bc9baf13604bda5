// Ordinary envelopes, from an origin whose arm is so far away that its floats are 16 mm apart.
import crc
import random
import ./files { section_in }
import ./image
import ./packer
import ./polygon { Point }
import ./source { Aircraft, Envelope }
import ./unpacker

// A limit of a few straight sides, from the lightest weight to the heaviest. Each has some vertices
// along it, which are 20 to 600 kg apart, and off its line by up to 1 mm for every 200 kg of that.
fn random_limit(edit rng: random.Rng, start: Point, end: Point, bulge: Int) -> List<Point> {
  middle = Point {
    weight: 45_000_000 + rng.below(10_000_000),
    arm: (start.arm + end.arm) / 2 + bulge,
  }

  var limit: List<Point> = [start]
  for (from, to) in [(start, middle), (middle, end)] {
    step = 20_000 + rng.below(580_000)
    var weight = from.weight + step + rng.below(to.weight - from.weight)
    for _ in 0..rng.below(12) {
      if weight > to.weight - step { break }
      arm = from.arm + (to.arm - from.arm) * (weight - from.weight) / (to.weight - from.weight)
      limit.push(Point { weight, arm: arm + rng.below(step / 100) - step / 200 })
      weight += step
    }

    limit.push(to)
  }

  limit
}

// If it's pointed, its limits meet at the heaviest weight.
fn random_aircraft(edit rng: random.Rng, is_pointed: Bool) -> Aircraft {
  (lightest, heaviest) = (30_000_000 + rng.below(9_000_000), 60_000_000 + rng.below(20_000_000))
  top = Point { weight: heaviest, arm: 18_700_000 + rng.below(300_000) }
  aft = random_limit(
    edit rng,
    Point { weight: lightest, arm: 19_100_000 + rng.below(400_000) },
    top,
    rng.below(200_000),
  )
  forward = random_limit(
    edit rng,
    Point { weight: lightest, arm: 18_100_000 + rng.below(200_000) },
    Point { weight: heaviest, arm: top.arm - if is_pointed { 0 } else { 300_000 } },
    -rng.below(200_000),
  )

  weight = [0, lightest, (lightest + heaviest) / 2, heaviest][rng.below(4)]
  envelope = Envelope(aft + forward.reversed(), Point { weight, arm: 0 })
  Aircraft { name: "X", envelopes: Map.of_pairs([("e", envelope)]) }
}

test "an ordinary envelope packs from a far origin, and keeps it" (seed: u32, is_pointed: Bool) {
  var rng = random.new(seed)
  for _ in 0..5 {
    aircraft = random_aircraft(edit rng, is_pointed)
    bytes = packer.pack(aircraft)
    (envelope, packed) = (aircraft.envelopes["e"], section_in(bytes, :envelope, "e"))
    stated = envelope.origin else panic("it's stated")
    expect packed.origin().arm == 0
    expect 0 <= stated.weight - packed.origin().weight <= stated.weight / 1024

    // No vertex moves by more than three of the arms' floats.
    for at, vertex in envelope.vertices {
      expect (packed.vertex(at).arm - vertex.arm).abs() <= 49_152
    }

    expect packer.pack(source.parse(unpacker.unpack(image.open(bytes)))) == bytes
  }
}

// Files that are in use have these bytes. Six of the envelopes were once refused, and are left out.
test "those that have always packed keep their bytes" {
  var rng = random.new(1), checksum = u32(0)
  for at in 0..100 {
    aircraft = random_aircraft(edit rng, at % 2 == 0)
    if at is 17 | 30 | 59 | 66 | 74 | 99 { continue }
    bytes = packer.pack(aircraft)
    checksum = crc.crc32(checksum, bytes[..bytes.size - 4])
  }

  expect checksum == 1_777_941_665
}
