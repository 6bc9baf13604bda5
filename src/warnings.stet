// Finds what's allowed, but may not be what was meant: a vertex that moved far in packing, which
// rejects loads that were good, and an unload of what was never loaded, which may be mistyped.
import ./amount { fixed, signed }
import ./image { Image }
import ./load { Item }
import ./netting { running_weights }
import ./places { weight_at }
import ./plan { Plan }
import ./polygon { Point }
import ./source { Aircraft }

// One line for each such vertex, in the order of `compare`'s rows. `file` was packed from
// `aircraft`.
pub fn far_moves(aircraft: Aircraft, file: Image) -> List<Text> {
  var lines = List<Text>()
  for name, envelope in aircraft.envelopes {
    section = file.find(:envelope, name) else panic("every envelope was packed")
    packed = section.vertices()
    for at in far_vertices(envelope.vertices, packed) {
      lines.push(warning(name, envelope.vertices[at], packed[at]))
    }
  }

  lines
}

// A shift is far if 100 of them would be more than the gap between any two vertices.
spec fn moved_far(original: [Point], from: Point, to: Point) -> Bool {
  (up, across) = ((to.weight - from.weight).abs(), (to.arm - from.arm).abs())
  in_weight = original.all(a => original.all(b => 100 * up > a.weight - b.weight))
  in_arm = original.all(a => original.all(b => 100 * across > a.arm - b.arm))
  in_weight or in_arm
}

fn far_vertices(original: [Point], packed: [Point]) -> List<Int> {
  require not original.is_empty(), packed.size == original.size
  claim every at in 0..original.size {
    result.has(at) == moved_far(original, original[at], packed[at])
  }

  height = span(original.map(vertex => vertex.weight))
  width = span(original.map(vertex => vertex.arm))
  var far = List<Int>()
  for at, from in original {
    to = packed[at]
    if is_far(to.weight - from.weight, height) or is_far(to.arm - from.arm, width) { far.push(at) }
  }

  far
}

fn is_far(shift: Int, whole: Int) -> Bool { 100 * shift.abs() > whole }

fn span(values: [Int]) -> Int {
  (values.max() else panic("there are values")) - (values.min() else panic("there are values"))
}

fn warning(envelope: Str, from: Point, to: Point) -> Text {
  place = "{fixed(from.weight)} kg, {fixed(from.arm)} mm"
  shifts = "{signed(to.weight - from.weight)} kg and {signed(to.arm - from.arm)} mm"
  "warning: envelope {envelope}: the vertex at {place} moved far, by {shifts}"
}

// One line for each unload that leaves its position short, in the plan's order.
pub fn short_unloads(planned: Plan) -> List<Text> {
  shortfalls(planned.items()).map(found => {
    entry = planned.entries[found.at]
    :position(table, name) = entry.item.place else panic("only a position is short")
    excess = "{fixed(found.weight)} kg more has left {table} {name} than was loaded there"
    "warning: line {entry.line}: {excess}"
  })
}

// An item's index, and all that its position is short by after it.
data Shortfall { at: Size, weight: i128 }

spec fn leaves_short(items: [Item], at: Int) -> Bool {
  items.get(at) is some(item)
    and item.weight < 0
    and item.place is :position(_, _)
    and weight_at(items[..at + 1], item.place) < 0
}

fn shortfalls(items: [Item]) -> List<Shortfall> {
  claim result.map(found => Int(found.at))
    == range_list(0, items.size).filter(at => leaves_short(items, at))
  claim every found in result {
    found.at < items.size
      and found.weight == -weight_at(items[..found.at + 1], items[found.at].place)
  }

  weights = running_weights(items)
  var found = List<Shortfall>()
  for at, item in items {
    if item.weight < 0 and item.place is :position(_, _) and weights[at] < 0 {
      found.push(Shortfall { at, weight: -weights[at] })
    }
  }

  found
}
