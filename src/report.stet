// The table of verdicts for a plan.
import unicode
import ./amount { fixed }
import ./image { Image }
import ./onboard
import ./original
import ./plan { Plan }
import ./source { Aircraft }

pub data Report { text: Text, is_good: Bool }

// The original's verdicts are only shown. Whether the plan is good depends on the packed file.
pub fn check(file: Image, planned: Plan, aircraft: read Aircraft?) -> Report {
  claim if succeeds and result.is_good {
    every stage in planned.stages {
      onboard.check(file, stage.envelope, planned.items_at(stage)).is_accepted
    }
  }

  var rows: List<List<Text>> = [["envelope", "weight kg", "CG mm from", "to", "packed"]]
  if aircraft is not none { rows[0].append(["original CG mm", "original"]) }

  var is_good = true
  for stage in planned.stages {
    verdict = onboard.check(file, stage.envelope, planned.items_at(stage)) catch reason {
      fail planned.explain(stage, reason)
    }

    // The band's ends are rounded outward.
    band = verdict.band
    low = Int(band.low.floor_div(band.weight))
    high = -Int((-band.high).floor_div(band.weight))
    rows.push([
      stage.envelope,
      fixed(band.weight),
      fixed(low),
      fixed(high),
      word_for(verdict.is_accepted),
    ])
    if not verdict.is_accepted { is_good = false }

    if aircraft is some(exact) {
      truth = original.check(exact, stage.envelope, planned.items_at(stage)) catch reason {
        fail planned.explain(stage, reason)
      }

      arm = truth.moment.div_round(truth.weight, :half_even) else panic("a checked load has weight")
      rows[rows.size - 1].append([fixed(Int(arm)), word_for(truth.is_accepted)])
    }
  }

  Report {
    text: unicode.format_table(rows, [:left, :right, :right, :right, :left, :right]),
    is_good,
  }
}

fn word_for(is_accepted: Bool) -> Text {
  if is_accepted { "accepted" } else { "REJECTED" }
}
