// Why sources can't be packed, and what `pack` says of it.
import ./amount { short }
import ./image { max_file_size }
import ./polygon { Point }

pub type Unpackable =
  | no_envelope
  | too_large
  | too_fine(envelope: Text, vertex: Point?, has_origin: Bool)
  | out_of_tolerance(table: Text, position: Text, needed: Int)
  | level_out_of_tolerance(tank: Text, weight: Int, needed: Int)

Unpackable is Shown {
  fn text(self) -> Text {
    match self {
      :no_envelope => "the sources have no envelope"
      :too_large => "the packed file would be larger than {max_file_size} bytes"
      :too_fine(name, vertex, has_origin) => {
        place = vertex.map(at => " near {short(at.weight)} kg, {short(at.arm)} mm") else ""
        advice = if has_origin { ": try leaving out its `origin`" } else { "" }
        "envelope {name} has detail{place} that's too fine to round inward in 16 bits{advice}"
      }
      :out_of_tolerance(name, position, needed) => "table {name} needs a tolerance of {short(needed)} mm for position {position}: raise it, or split the table"
      :level_out_of_tolerance(name, weight, needed) =>
        "tank {name} needs a tolerance of {short(needed)} mm for level {short(weight)}: raise it"
    }
  }
}
