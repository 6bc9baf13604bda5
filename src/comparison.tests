import ./files { small_file, small_source, tank_file, tank_source }
import ./source

fn compared(text: Str) -> Report {
  bytes = small_file()
  compare(source.parse(text), image.open(bytes))
}

test "every vertex and position is shown with its shift" {
  text = small_source.replace("0.009 0.005", "2 0.005").replace("aft 0.008", "aft 0.007")
  expect compared(text.replace("0.001 0.001", "0.001 -1")) == Report {
    is_good: true,
    text: """
      envelope e: inside the original
      original kg  packed kg  shift kg  original mm  packed mm  shift mm
            0.001      0.001     0.000       -1.000      0.001    +1.001
            0.001      0.001     0.000        0.009      0.009     0.000
            2.000      0.009    -1.991        0.005      0.005     0.000

      table t: within the recorded tolerance of 0.001 mm
      position  original mm  packed mm  shift mm
      1               0.004      0.004     0.000
      aft             0.007      0.008    +0.001

      """,
  }
}

test "a source that's been tightened since it was packed is noticed" {
  for (before, after, finding) in [
    ("0.009 0.005", "0.008 0.005", "envelope e: NOT an inward rounding"),
    ("aft 0.008", "aft 0.01", "table t: NOT within"),
    ("tolerance 0.001", "tolerance 0", "is NOT within the source's 0 mm"),
  ] {
    findings = compared(small_source.replace(before, after))
    expect not findings.is_good and findings.text.contains(finding)
  }
}

test "a source with other names or counts can't be compared" {
  for text in [
    small_source.replace("aircraft X", "aircraft Y"),
    small_source.replace("envelope e", "envelope f"),
    small_source.replace("position aft", "position fwd"),
    small_source.replace("position aft", "# position aft"),
    small_source.replace("\n\ntable", "\nvertex 0.005 0.001\ntable"),
    "{small_source.cut_text("table").0}end",
  ] {
    expect compared(text) fails Mismatch { .. }
  }
}

fn compared_with_tank(before: Str, after: Str) -> Report {
  bytes = tank_file()
  compare(source.parse(tank_source.replace(before, after)), image.open(bytes))
}

test "a tank is shown after the tables, with each level's shift" {
  findings = compared_with_tank("0.004 0.003", "0.004 0.004")
  expect findings.is_good and findings.text.ends_with("""
    aft             0.008      0.008     0.000

    tank t: within the recorded tolerance of 0.001 mm
        level kg  original mm  packed mm  shift mm
           0.004        0.004      0.003    -0.001
    99999999.999        0.007      0.007     0.000

    """)
}

test "a tank that's changed since it was packed is noticed" {
  for (before, after, finding) in [
    ("0.004 0.003", "0.004 0.005", "tank t: NOT within"),
    (".999 0.007", ".999 0.005", "tank t: NOT within"),
    ("tank t tolerance 0.001", "tank t tolerance 0", "is NOT within the source's 0 mm"),
  ] {
    findings = compared_with_tank(before, after)
    expect not findings.is_good and findings.text.contains(finding)
  }
}

test "a source with other tanks or levels can't be compared" {
  for (before, after, part) in [
    ("level 0.004", "level 0.005", "tank t"),
    ("99999999.999", "100000000", "tank t"),
    ("level 0.004", "# level 0.004", "tank t"),
    ("tank t", "tank u", "tank u"),
    (tank_source, small_source, "the number of tanks"),
  ] {
    found = compared_with_tank(before, after).text catch Mismatch(mismatch) { mismatch.part }
    expect found == part
  }

  expect compared(tank_source) fails Mismatch { part: "tank t" }
}
