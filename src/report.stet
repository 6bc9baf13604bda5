// The table of verdicts for a plan.
import unicode
import ./amount { fixed }
import ./band { Band, parts }
import ./fueling { Tanks }
import ./image { Image }
import ./load { Item }
import ./netting { netted }
import ./onboard { Excess }
import ./original
import ./plan { Plan, Stage }
import ./source { Aircraft }

pub data Report { text: Text, is_good: Bool }

// The original's verdicts are only shown. Whether the plan is good depends on the packed file.
pub fn check(file: Image, planned: Plan, aircraft: read Aircraft?) -> Report {
  claim if succeeds {
    result.is_good == every at, stage in planned.stages {
      packed_verdict(file, planned, stage, fueling.follow(file, planned)[at]).is_accepted
    }
  }

  var rows: List<List<Text>> = [["envelope", "weight kg", "CG mm from", "to", "packed"]]
  if aircraft is not none { rows[0].append(["original CG mm", "original"]) }

  tanks = fueling.follow(file, planned)
  var is_good = true
  for at, stage in planned.stages {
    verdicts = judge(file, aircraft, planned, stage, tanks[at]) catch reason {
      fail planned.explain(stage, reason)
    }

    label = if stage.burn is none { Text(stage.envelope) } else { "{stage.envelope} (burn)" }
    rows.push([label] + verdicts.cells())
    if not verdicts.packed.is_accepted { is_good = false }
  }

  Report {
    text: unicode.format_table(rows, [:left, :right, :right, :right, :left, :right]),
    is_good,
  }
}

data Verdicts { packed: onboard.Verdict, exact: original.Verdict? }

// Both verdicts are on the same items and fuel. The original has no tolerance, so it takes the
// items as the plan lists them.
fn judge(
  file: Image,
  aircraft: read Aircraft?,
  planned: Plan,
  stage: Stage,
  tanks: Tanks,
) -> Verdicts {
  packed = packed_verdict(file, planned, stage, tanks)
  given = aircraft else return Verdicts { packed, exact: none }
  Verdicts { packed, exact: exact_verdict(given, planned, stage, tanks, packed.band.weight) }
}

fn packed_verdict(file: Image, planned: Plan, stage: Stage, tanks: Tanks) -> onboard.Verdict {
  listed = planned.items_at(stage)
  items: [Item] = if stage.has_unloaded { netted(listed) } else { listed }
  burn = tanks.burn else return onboard.check(file, stage.envelope, items, tanks.fuel)
  onboard.check_burn(file, stage.envelope, items, tanks.fuel, burn)
}

// For a burn, the load is the one at the row's weight, but the verdict is on all of the burn.
fn exact_verdict(
  aircraft: Aircraft,
  planned: Plan,
  stage: Stage,
  tanks: Tanks,
  row_weight: Int,
) -> original.Verdict {
  items = planned.items_at(stage)
  burn = tanks.burn else return original.check(aircraft, stage.envelope, items, tanks.fuel)
  held = row_weight - items.sum(item => item.weight) - tanks.fuel.sum(other => Int(other.weight))
  original.Verdict {
    load: original.check(aircraft, stage.envelope, items, tanks.fuel + [burn.at(held)]).load,
    is_accepted: original.accepts_burn(aircraft, stage.envelope, items, tanks.fuel, burn),
  }
}

fn Verdicts.cells(self) -> List<Text> {
  (forward, aft) = arm_range(@packed.band, @packed.excess)
  var cells: List<Text> = [
    fixed(@packed.band.weight),
    fixed(forward),
    fixed(aft),
    word_for(@packed.is_accepted),
  ]
  if @exact is some(truth) {
    cells.append([fixed(truth.load.arm()), word_for(truth.is_accepted)])
  }

  cells
}

// The narrowest range of whole micrometers that holds every center of gravity in the band, once
// the excess is added to it.
fn arm_range(band: Band, excess: Excess) -> (i128, i128) {
  require band.weight > 0
  claim result.0 * band.weight * parts
    <= band.low + excess.low * parts
    < (result.0 + 1) * band.weight * parts
  claim (result.1 - 1) * band.weight * parts
    < band.high + excess.high * parts
    <= result.1 * band.weight * parts

  low = excess.low + band.low.floor_div(parts)
  high = excess.high - (-band.high).floor_div(parts)
  (low.floor_div(band.weight), -(-high).floor_div(band.weight))
}

fn word_for(is_accepted: Bool) -> Text {
  if is_accepted { "accepted" } else { "REJECTED" }
}
