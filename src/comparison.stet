// Sets a packed file beside its source.
import unicode
import ./amount { fixed, short, signed }
import ./faithful { is_faithful, keeps_envelope, keeps_table }
import ./image { Image, Kind, Section }
import ./report { Report }
import ./source { Aircraft, Envelope, Table }

// The two don't have the same names and counts, so they can't be lined up.
pub data Mismatch { part: Text }

pub fn compare(aircraft: Aircraft, file: Image) -> Report fails Mismatch {
  claim if succeeds { result.is_good == is_faithful(aircraft, file) }

  if file.aircraft() != aircraft.name.bytes { fail Mismatch { part: "the aircraft's name" } }
  var parts = List<Text>()
  for name, envelope in aircraft.envelopes {
    section = counterpart(file, :envelope, name, envelope.vertices.size)
    parts.push(compare_envelope(name, envelope, section))
  }

  for name, table in aircraft.tables {
    parts.push(compare_table(name, table, counterpart(file, :table, name, table.arms.size)))
  }

  if file.sections().size != parts.size {
    fail Mismatch { part: "the number of envelopes and tables" }
  }

  Report { text: parts.join("\n"), is_good: is_faithful(aircraft, file) }
}

fn counterpart(file: Image, kind: Kind, name: Str, row_count: Int) -> Section fails Mismatch {
  if file.find(kind, name) is some(section) and section.row_count == row_count { return section }
  fail Mismatch { part: "{kind.name} {name}" }
}

fn compare_envelope(name: Str, envelope: Envelope, section: Section) -> Text {
  var rows: List<List<Text>> = [
    ["original kg", "packed kg", "shift kg", "original mm", "packed mm", "shift mm"],
  ]
  for at, original in envelope.vertices {
    packed = section.vertex(at)
    rows.push(side_by_side(original.weight, packed.weight) + side_by_side(original.arm, packed.arm))
  }

  finding = if keeps_envelope(envelope, section) {
    "inside the original"
  } else {
    "NOT an inward rounding of the original"
  }

  "envelope {name}: {finding}\n{unicode.format_table(rows, List.filled(6, unicode.Align.right))}"
}

fn compare_table(name: Str, table: Table, section: Section) -> Text fails Mismatch {
  var rows: List<List<Text>> = [["position", "original mm", "packed mm", "shift mm"]]
  for position, original in table.arms {
    packed = section.find_arm(position) else fail Mismatch { part: "table {name}" }
    rows.push([position] + side_by_side(original, packed))
  }

  tolerances = "the recorded tolerance of {short(section.tolerance())} mm"
  finding = if keeps_table(table, section) {
    "within {tolerances}"
  } else if section.tolerance() > table.tolerance {
    "{tolerances} is NOT within the source's {short(table.tolerance)} mm"
  } else {
    "NOT within {tolerances}"
  }

  "table {name}: {finding}\n{unicode.format_table(rows, [:left, :right, :right, :right])}"
}

fn side_by_side(original: Int, packed: Int) -> List<Text> {
  [fixed(original), fixed(packed), signed(packed - original)]
}
