// The table of verdicts for a plan.
import unicode
import ./amount { fixed }
import ./fueling { FueledStage }
import ./image { Image }
import ./netting { are_net_totals }
import ./onboard
import ./original
import ./plan { Plan, Stage }
import ./source { Aircraft }

pub data Report { text: Text, is_good: Bool }

// The original's verdicts are only shown. Whether the plan is good depends on the packed file.
pub fn check(file: Image, planned: Plan, aircraft: read Aircraft?) -> Report {
  claim if succeeds {
    result.is_good == every fueled in fueling.follow(file, planned) {
      packed_verdict(netting.Ledger(file, planned.items()), fueled).is_accepted
    }
  }

  var rows: List<List<Text>> = [["envelope", "weight kg", "CG mm from", "to", "packed"]]
  if aircraft is not none { rows[0].append(["original CG mm", "original"]) }

  items = planned.items()
  packed_ledger = netting.Ledger(file, items)
  original_ledger = aircraft.map(given => original.Ledger(given, items))
  var is_good = true
  for fueled in fueling.follow(file, planned) {
    row = {
      packed = packed_verdict(packed_ledger, fueled)
      truth = original_ledger.map(ledger => original_verdict(ledger, fueled, packed.band.weight))
      Row { stage: fueled.stage, packed, truth }
    } catch reason {
      fail planned.explain(fueled.stage, reason)
    }

    rows.push(row.cells())
    if not row.packed.is_accepted { is_good = false }
  }

  Report {
    text: unicode.format_table(rows, [:left, :right, :right, :right, :left, :right]),
    is_good,
  }
}

fn packed_verdict(ledger: netting.Ledger, fueled: FueledStage) -> onboard.Verdict {
  // The totals are the ones that safety.stet's promises need.
  claim before onboard.judge(file, _, judged, _) {
    are_net_totals(file, judged, ledger.items[..fueled.stage.item_count])
  }

  claim before onboard.judge_burn(file, _, judged, _, _) {
    are_net_totals(file, judged, ledger.items[..fueled.stage.item_count])
  }

  envelope = onboard.find_envelope(ledger.file, fueled.stage.envelope)
  totals = ledger.totals(fueled.stage.item_count)
  burn = fueled.burn else return onboard.judge(ledger.file, envelope, totals, fueled.fuel)
  onboard.judge_burn(ledger.file, envelope, totals, fueled.fuel, burn)
}

// For a burn, the load is the one at the row's weight, but the verdict is on all of the burn.
fn original_verdict(
  ledger: original.Ledger,
  fueled: FueledStage,
  row_weight: Int,
) -> original.Verdict {
  claim before original.check(given, _, judged, _) {
    judged.are_of(given, ledger.items[..fueled.stage.item_count])
  }

  claim before original.accepts_burn(given, _, judged, _, _) {
    judged.are_of(given, ledger.items[..fueled.stage.item_count])
  }

  (aircraft, envelope) = (ledger.aircraft, fueled.stage.envelope)
  totals = ledger.totals(fueled.stage.item_count)
  burn = fueled.burn else return original.check(aircraft, envelope, totals, fueled.fuel)
  held = row_weight - Int(totals.weight) - fueled.fuel.sum(other => Int(other.weight))
  original.Verdict {
    load: original.check(aircraft, envelope, totals, fueled.fuel + [burn.at(held)]).load,
    is_accepted: original.accepts_burn(aircraft, envelope, totals, fueled.fuel, burn),
  }
}

data Row { stage: read Stage, packed: onboard.Verdict, truth: original.Verdict? }

fn Row.cells(self) -> List<Text> {
  (forward, aft) = @packed.arm_range()
  var cells: List<Text> = [
    if @stage.burn is none { Text(@stage.envelope) } else { "{@stage.envelope} (burn)" },
    fixed(@packed.band.weight),
    fixed(forward),
    fixed(aft),
    word_for(@packed.is_accepted),
  ]
  if @truth is some(truth) {
    cells.append([fixed(truth.load.arm()), word_for(truth.is_accepted)])
  }

  cells
}

fn word_for(is_accepted: Bool) -> Text {
  if is_accepted { "accepted" } else { "REJECTED" }
}
