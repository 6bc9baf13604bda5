// The tables that the commands print.
import unicode
import ./amount { fixed }
import ./image { Image }
import ./onboard
import ./plan { Plan }

pub data Report { text: Text, is_good: Bool }

pub fn check(file: Image, planned: Plan) -> Report {
  var rows: List<List<Text>> = [["envelope", "weight kg", "CG mm from", "to", "packed"]]
  var is_good = true
  for stage in planned.stages {
    verdict = onboard.check(file, stage.envelope, planned.items_at(stage)) catch reason {
      fail planned.explain(stage, reason)
    }

    // The band's ends are rounded outward.
    band = verdict.band
    low = Int(band.low.floor_div(band.weight))
    high = -Int((-band.high).floor_div(band.weight))
    rows.push([
      stage.envelope,
      fixed(band.weight),
      fixed(low),
      fixed(high),
      word_for(verdict.is_accepted),
    ])
    if not verdict.is_accepted { is_good = false }
  }

  Report { text: unicode.format_table(rows, [:left, :right, :right, :right]), is_good }
}

fn word_for(is_accepted: Bool) -> Text {
  if is_accepted { "accepted" } else { "REJECTED" }
}
