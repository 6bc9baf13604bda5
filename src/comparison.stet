// Sets a packed file beside its source.
import unicode
import ./amount { fixed, short, signed }
import ./faithful { has_same_weights, is_faithful, keeps_envelope, keeps_table, keeps_tank }
import ./image { Image, Kind, Section }
import ./report { Report }
import ./source { Aircraft, Envelope, Table, Tank }

// The two don't have the same names, counts and levels' weights, so they can't be lined up.
pub data Mismatch { part: Text }

pub fn compare(aircraft: Aircraft, file: Image) -> Report fails Mismatch {
  claim if succeeds { result.is_good == is_faithful(aircraft, file) }

  if file.aircraft() != aircraft.name.bytes { fail Mismatch { part: "the aircraft's name" } }
  var parts = List<Text>()
  for name, envelope in aircraft.envelopes {
    section = counterpart(file, :envelope, name, envelope.vertices.size)
    parts.push(compare_envelope(name, envelope, section))
  }

  for name, table in aircraft.tables {
    parts.push(compare_table(name, table, counterpart(file, :table, name, table.arms.size)))
  }

  for name, tank in aircraft.tanks {
    parts.push(compare_tank(name, tank, counterpart(file, :tank, name, tank.levels.size)))
  }

  sections = file.sections()
  if sections.count(section => section.kind is :tank) != aircraft.tanks.size {
    fail Mismatch { part: "the number of tanks" }
  }

  if sections.size != parts.size { fail Mismatch { part: "the number of envelopes and tables" } }

  Report { text: parts.join("\n"), is_good: is_faithful(aircraft, file) }
}

fn counterpart(file: Image, kind: Kind, name: Str, row_count: Int) -> Section fails Mismatch {
  if file.find(kind, name) is some(section) and section.row_count == row_count { return section }
  fail Mismatch { part: "{kind.name} {name}" }
}

fn compare_envelope(name: Str, envelope: Envelope, section: Section) -> Text {
  var rows: List<List<Text>> = [
    ["original kg", "packed kg", "shift kg", "original mm", "packed mm", "shift mm"],
  ]
  for at, original in envelope.vertices {
    packed = section.vertex(at)
    rows.push(side_by_side(original.weight, packed.weight) + side_by_side(original.arm, packed.arm))
  }

  finding = if keeps_envelope(envelope, section) {
    "inside the original"
  } else {
    "NOT an inward rounding of the original"
  }

  "envelope {name}: {finding}\n{unicode.format_table(rows, List.filled(6, unicode.Align.right))}"
}

fn compare_table(name: Str, table: Table, section: Section) -> Text fails Mismatch {
  var rows: List<List<Text>> = [["position", "original mm", "packed mm", "shift mm"]]
  for position, original in table.arms {
    packed = section.find_arm(position) else fail Mismatch { part: "table {name}" }
    rows.push([position] + side_by_side(original, packed))
  }

  finding = tolerance_finding(keeps_table(table, section), table.tolerance, section)
  "table {name}: {finding}\n{unicode.format_table(rows, [:left, :right, :right, :right])}"
}

fn compare_tank(name: Str, tank: Tank, section: Section) -> Text fails Mismatch {
  if not has_same_weights(tank, section) { fail Mismatch { part: "tank {name}" } }
  var rows: List<List<Text>> = [["level kg", "original mm", "packed mm", "shift mm"]]
  for at, level in tank.levels {
    rows.push([fixed(level.weight)] + side_by_side(level.arm, section.arm(at)))
  }

  finding = tolerance_finding(keeps_tank(tank, section), tank.tolerance, section)
  "tank {name}: {finding}\n{unicode.format_table(rows, List.filled(4, unicode.Align.right))}"
}

fn tolerance_finding(is_kept: Bool, source_tolerance: Int, section: Section) -> Text {
  recorded = "the recorded tolerance of {short(section.tolerance())} mm"
  if is_kept {
    "within {recorded}"
  } else if section.tolerance() > source_tolerance {
    "{recorded} is NOT within the source's {short(source_tolerance)} mm"
  } else {
    "NOT within {recorded}"
  }
}

fn side_by_side(original: Int, packed: Int) -> List<Text> {
  [fixed(original), fixed(packed), signed(packed - original)]
}
