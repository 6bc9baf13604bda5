// Envelopes with edges that are shorter than the gap between two floats.
import random
import ./files { packed_polygon, section_in }
import ./image
import ./packer
import ./polygon { Point }
import ./source
import ./unpacker

// An airliner's envelope, at any multiple of 45 degrees, with tiny edges in the middle of one side.
// No edge there heads more than 57 degrees off that side, so there's no spike, slit or neck.
fn envelope_with_steps(edit rng: random.Rng) -> List<Point> {
  step_size = 1 + rng.below(24)
  steps = List.filled_by(1 + rng.below(12), _ => 1 + rng.below(step_size))
  var along = 0, aside = 0, path: List<(Int, Int)> = [(0, 0)]
  for length in [20_000 + rng.below(5000)] + steps + [20_000 + rng.below(5000)] {
    slope = if rng.below(2) == 0 { rng.below(25) - 12 } else { 8 * rng.below(3) - 8 }
    along += 8 * length
    aside += slope * length
    path.push((along, aside))
  }

  far_side = max(aside, 0) + 400_000
  path.append([(along, far_side), (0, far_side)])
  for _ in 0..rng.below(4) { path = path.map(((x, y)) => (-y, x)) }
  if rng.below(2) == 0 { path = path.map(((x, y)) => (x - y, x + y)) }

  (weight, arm) = (100_000_000 + rng.below(1_000_000), 18_000_000 + rng.below(100_000))
  start = rng.below(path.size)
  (path[start..] + path[..start]).map(((x, y)) => Point {
    weight: weight + 50 * y,
    arm: arm + 2 * x,
  })
}

fn extent(values: [Int]) -> Int {
  (values.max() else panic("there are values")) - (values.min() else panic("there are values"))
}

test "small steps never stop an envelope from packing, or move a vertex far" (seed: u32) {
  var rng = random.new(seed)
  for _ in 0..10 {
    vertices = envelope_with_steps(edit rng)
    bytes = packed_polygon(vertices)
    envelope = section_in(bytes, :envelope, "e")

    // The floats are up to 1/2,000 of the envelope apart.
    height = extent(vertices.map(vertex => vertex.weight))
    width = extent(vertices.map(vertex => vertex.arm))
    for at, vertex in vertices {
      expect (envelope.vertex(at).weight - vertex.weight).abs() <= height / 400
      expect (envelope.vertex(at).arm - vertex.arm).abs() <= width / 400
    }

    expect packer.pack(source.parse(unpacker.unpack(image.open(bytes)))) == bytes
  }
}
