// Finds the vertices that moved far in packing. That's safe, but it rejects loads that were good.
import ./amount { fixed, signed }
import ./image { Image }
import ./polygon { Point }
import ./source { Aircraft }

// One line for each such vertex, in the order of `compare`'s rows. `file` was packed from
// `aircraft`.
pub fn far_moves(aircraft: Aircraft, file: Image) -> List<Text> {
  var lines = List<Text>()
  for name, envelope in aircraft.envelopes {
    section = file.find(:envelope, name) else panic("every envelope was packed")
    packed = section.vertices()
    for at in far_vertices(envelope.vertices, packed) {
      lines.push(warning(name, envelope.vertices[at], packed[at]))
    }
  }

  lines
}

// A shift is far if 100 of them would be more than the gap between any two vertices.
spec fn moved_far(original: [Point], from: Point, to: Point) -> Bool {
  (up, across) = ((to.weight - from.weight).abs(), (to.arm - from.arm).abs())
  in_weight = original.all(a => original.all(b => 100 * up > a.weight - b.weight))
  in_arm = original.all(a => original.all(b => 100 * across > a.arm - b.arm))
  in_weight or in_arm
}

fn far_vertices(original: [Point], packed: [Point]) -> List<Int> {
  require not original.is_empty(), packed.size == original.size
  claim every at in 0..original.size {
    result.has(at) == moved_far(original, original[at], packed[at])
  }

  height = span(original.map(vertex => vertex.weight))
  width = span(original.map(vertex => vertex.arm))
  var far = List<Int>()
  for at, from in original {
    to = packed[at]
    if is_far(to.weight - from.weight, height) or is_far(to.arm - from.arm, width) { far.push(at) }
  }

  far
}

fn is_far(shift: Int, whole: Int) -> Bool { 100 * shift.abs() > whole }

fn span(values: [Int]) -> Int {
  (values.max() else panic("there are values")) - (values.min() else panic("there are values"))
}

fn warning(envelope: Str, from: Point, to: Point) -> Text {
  place = "{fixed(from.weight)} kg, {fixed(from.arm)} mm"
  shifts = "{signed(to.weight - from.weight)} kg and {signed(to.arm - from.arm)} mm"
  "warning: envelope {envelope}: the vertex at {place} moved far, by {shifts}"
}
