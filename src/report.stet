// The table of verdicts for a plan.
import unicode
import ./amount { fixed }
import ./band { Band, parts }
import ./fueling { Tanks }
import ./image { Image }
import ./netting { Ledger, are_net_totals }
import ./onboard
import ./original
import ./plan { Plan, Stage }
import ./source { Aircraft }
import ./weighing { Totals }

pub data Report { text: Text, is_good: Bool }

// The original's verdicts are only shown. Whether the plan is good depends on the packed file.
pub fn check(file: Image, planned: Plan, aircraft: read Aircraft?) -> Report {
  claim if succeeds {
    result.is_good == every at, stage in planned.stages {
      packed_verdict(
        Ledger(file, planned.items),
        stage,
        fueling.follow(file, planned)[at],
      ).is_accepted
    }
  }

  var rows: List<List<Text>> = [["envelope", "weight kg", "CG mm from", "to", "packed"]]
  if aircraft is not none { rows[0].append(["original CG mm", "original"]) }

  tanks = fueling.follow(file, planned)
  ledger = Ledger(file, planned.items)
  exact_ledger = aircraft.map(given => original.Ledger(given, planned.items))
  var is_good = true
  for at, stage in planned.stages {
    // Both verdicts are on the same items and fuel.
    verdicts = {
      packed = packed_verdict(ledger, stage, tanks[at])
      exact = exact_ledger.map(given => exact_verdict(given, stage, tanks[at], packed.band.weight))
      Verdicts { packed, exact }
    } catch reason {
      fail planned.explain(stage, reason)
    }

    label = if stage.burn is none { Text(stage.envelope) } else { "{stage.envelope} (burn)" }
    rows.push([label] + verdicts.cells())
    if not verdicts.packed.is_accepted { is_good = false }
  }

  Report {
    text: unicode.format_table(rows, [:left, :right, :right, :right, :left, :right]),
    is_good,
  }
}

data Verdicts { packed: onboard.Verdict, exact: original.Verdict? }

fn packed_verdict(ledger: Ledger, stage: Stage, tanks: Tanks) -> onboard.Verdict {
  envelope = onboard.find_envelope(ledger.file, stage.envelope)
  totals = ledger.totals(stage.item_count)
  prove are_net_totals(ledger.file, totals, ledger.items[..stage.item_count])
  burn = tanks.burn else return onboard.judge(ledger.file, envelope, totals, tanks.fuel)
  onboard.judge_burn(ledger.file, envelope, totals, tanks.fuel, burn)
}

// For a burn, the load is the one at the row's weight, but the verdict is on all of the burn.
fn exact_verdict(
  ledger: original.Ledger,
  stage: Stage,
  tanks: Tanks,
  row_weight: Int,
) -> original.Verdict {
  (aircraft, totals) = (ledger.aircraft, ledger.totals(stage.item_count))
  burn = tanks.burn else return original.check(aircraft, stage.envelope, totals, tanks.fuel)
  held = row_weight - Int(totals.weight) - tanks.fuel.sum(other => Int(other.weight))
  original.Verdict {
    load: original.check(aircraft, stage.envelope, totals, tanks.fuel + [burn.at(held)]).load,
    is_accepted: original.accepts_burn(aircraft, stage.envelope, totals, tanks.fuel, burn),
  }
}

fn Verdicts.cells(self) -> List<Text> {
  (forward, aft) = arm_range(@packed.band, @packed.excess)
  var cells: List<Text> = [
    fixed(@packed.band.weight),
    fixed(forward),
    fixed(aft),
    word_for(@packed.is_accepted),
  ]
  if @exact is some(truth) {
    cells.append([fixed(truth.load.arm()), word_for(truth.is_accepted)])
  }

  cells
}

// The narrowest range of whole micrometers that holds every center of gravity in the band, once
// the excess is added to it.
fn arm_range(band: Band, excess: Totals) -> (i128, i128) {
  require band.weight > 0
  claim result.0 * band.weight * parts
    <= band.low + excess.low * parts
    < (result.0 + 1) * band.weight * parts
  claim (result.1 - 1) * band.weight * parts
    < band.high + excess.high * parts
    <= result.1 * band.weight * parts

  low = excess.low + band.low.floor_div(parts)
  high = excess.high - (-band.high).floor_div(parts)
  (low.floor_div(band.weight), -(-high).floor_div(band.weight))
}

fn word_for(is_accepted: Bool) -> Text {
  if is_accepted { "accepted" } else { "REJECTED" }
}
