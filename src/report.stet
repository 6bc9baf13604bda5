// The table of verdicts for a plan.
import unicode
import ./amount { fixed }
import ./band { Band, parts }
import ./fueling { Tanks }
import ./image { Image }
import ./load { Item }
import ./onboard
import ./original
import ./plan { Plan }
import ./source { Aircraft }

pub data Report { text: Text, is_good: Bool }

// The original's verdicts are only shown. Whether the plan is good depends on the packed file.
pub fn check(file: Image, planned: Plan, aircraft: read Aircraft?) -> Report {
  claim if succeeds {
    result.is_good == every at, stage in planned.stages {
      onboard.check(
        file,
        stage.envelope,
        planned.items_at(stage),
        fueling.follow(file, planned)[at].fuel,
      ).is_accepted
    }
  }

  var rows: List<List<Text>> = [["envelope", "weight kg", "CG mm from", "to", "packed"]]
  if aircraft is not none { rows[0].append(["original CG mm", "original"]) }

  tanks = fueling.follow(file, planned)
  var is_good = true
  for at, stage in planned.stages {
    verdicts = judge(
      file,
      aircraft,
      stage.envelope,
      planned.items_at(stage),
      tanks[at],
    ) catch reason {
      fail planned.explain(stage, reason)
    }

    rows.push([Text(stage.envelope)] + verdicts.cells())
    if not verdicts.packed.is_accepted { is_good = false }
  }

  Report {
    text: unicode.format_table(rows, [:left, :right, :right, :right, :left, :right]),
    is_good,
  }
}

data Verdicts { packed: onboard.Verdict, exact: original.Verdict? }

// Both verdicts are on the same items and fuel.
fn judge(
  file: Image,
  aircraft: read Aircraft?,
  envelope: Str,
  items: [Item],
  tanks: Tanks,
) -> Verdicts {
  Verdicts {
    packed: onboard.check(file, envelope, items, tanks.fuel),
    exact: if aircraft is some(given) {
      original.check(given, envelope, items, tanks.fuel)
    } else {
      none
    },
  }
}

fn Verdicts.cells(self) -> List<Text> {
  (forward, aft) = arm_range(@packed.band)
  var cells: List<Text> = [
    fixed(@packed.band.weight),
    fixed(forward),
    fixed(aft),
    word_for(@packed.is_accepted),
  ]
  if @exact is some(truth) {
    cells.append([fixed(truth.load.arm()), word_for(truth.is_accepted)])
  }

  cells
}

// The narrowest range of whole micrometers that holds every center of gravity in the band.
fn arm_range(band: Band) -> (Int, Int) {
  require band.weight > 0
  claim result.0 * band.weight * parts <= band.low < (result.0 + 1) * band.weight * parts
  claim (result.1 - 1) * band.weight * parts < band.high <= result.1 * band.weight * parts

  per_arm = i128(band.weight) * parts
  (Int(band.low.floor_div(per_arm)), -Int((-band.high).floor_div(per_arm)))
}

fn word_for(is_accepted: Bool) -> Text {
  if is_accepted { "accepted" } else { "REJECTED" }
}
