// Follows what each tank holds through a plan.
import ./amount { short }
import ./image { Image, Section }
import ./lines { Mistake }
import ./load { Fuel }
import ./plan { Plan, Transfer }

// What's in the tanks at one stage.
pub data Tanks { fuel: List<Fuel> }

// Returns the tanks at each of the plan's stages.
pub fn follow(file: Image, planned: Plan) -> List<Tanks> fails Mistake {
  claim if succeeds { result.size == planned.stages.size }

  var stages = List<Tanks>(), fuel = List<Fuel>(), filled = 0
  for stage in planned.stages {
    for added in planned.fills[filled..stage.fill_count] { fill(file, edit fuel, added) }
    filled = stage.fill_count
    stages.push(Tanks { fuel })
  }

  stages
}

fn fill(file: Image, edit fuel: List<Fuel>, added: Transfer) fails Mistake {
  from added

  capacity = find_tank(file, added).capacity()
  at = place_of(edit fuel, added.tank)
  total = fuel[at].weight + added.weight
  if total > capacity {
    fail added.mistake("tank {added.tank} has room for only {short(capacity - fuel[at].weight)} kg")
  }

  fuel[at].weight = total
}

fn find_tank(file: Image, transfer: Transfer) -> Section fails Mistake {
  file.find(:tank, transfer.tank) else fail transfer.mistake("there's no such tank")
}

// A tank starts empty.
fn place_of(edit fuel: List<Fuel>, tank: Str) -> Int {
  from tank

  if fuel.find_where(held => held.tank == tank) is some(at) { return at }
  fuel.push(Fuel { tank, weight: 0 })
  fuel.size - 1
}
