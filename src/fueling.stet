// Follows what each tank holds through a plan.
import ./amount { Weight, short }
import ./image { Image, Section }
import ./lines { Mistake }
import ./load { Burn, Fuel }
import ./plan { Plan, Stage, Transfer }

// A stage, and what's in the tanks by then. For a burn, `fuel` is what's in the other tanks.
pub data FueledStage { stage: read Stage, fuel: List<Fuel>, burn: Burn? }

pub fn follow(file: Image, planned: Plan) -> List<FueledStage> fails Mistake {
  claim if succeeds {
    result.size == planned.stages.size
      and every at, stage in planned.stages { result[at].stage == stage }
  }

  // A tank that isn't in `held` is empty.
  var stages = List<FueledStage>(), held = Map<Str, Weight>(), fill_count = 0
  for stage in planned.stages {
    for added in planned.fills[fill_count..stage.fill_count] {
      held[added.tank] = filled(file, held.get(added.tank) else 0, added)
    }

    fill_count = stage.fill_count
    var burn: Burn? = none
    if stage.burn is some(burned) {
      start = held.get(burned.tank) else 0
      end = drained(file, start, burned)
      held[burned.tank] = end
      burn = Burn { tank: burned.tank, start, end }
    }

    fuel = held.map((tank, weight) => Fuel { tank, weight })
    stages.push(FueledStage { stage, fuel: fuel.filter(other => other.tank != burn?.tank), burn })
  }

  stages
}

fn filled(file: Image, held: Weight, added: Transfer) -> Weight fails Mistake {
  room = find_tank(file, added).capacity() - held
  if added.weight > room {
    fail added.mistake("tank {added.tank} has room for only {short(room)} kg")
  }

  held + added.weight
}

fn drained(file: Image, held: Weight, burned: Transfer) -> Weight fails Mistake {
  _ = find_tank(file, burned)
  if burned.weight > held {
    fail burned.mistake("tank {burned.tank} holds only {short(held)} kg")
  }

  held - burned.weight
}

fn find_tank(file: Image, transfer: Transfer) -> Section fails Mistake {
  file.find(:tank, transfer.tank) else fail transfer.mistake("there's no such tank")
}
