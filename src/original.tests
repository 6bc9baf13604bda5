import random
import ./shapes { Cell, grown_polygon }
import ./source { Envelope, Tank }

// Each gram above their first levels adds 11 1/3, 11 2/3 and 10 1/99,999,999,999 to these moments.
const box = """
  aircraft X
  envelope e
  vertex 0.001 0
  vertex 0.001 0.01
  vertex 1 0.01
  vertex 1 0
  tank third tolerance 0
  level 0.001 0.01
  level 0.004 0.011
  tank rest tolerance 0
  level 0.002 0.01
  level 0.005 0.011
  tank huge tolerance 0
  level 0.001 0.009
  level 100000000 0.01
  end
  """

pub fn check_items(aircraft: Aircraft, items: [Item], fuel: [Fuel] = []) -> Verdict {
  check(aircraft, "e", Ledger(aircraft, items).totals(items.size), fuel)
}

fn is_accepted(gram_at: Int, fuel: [(Str, Weight)]) -> Bool {
  items = [Item { weight: 1, place: :arm(gram_at) }]
  tanks = fuel.map(((tank, weight)) => Fuel { tank, weight })
  check_items(source.parse(box), items, tanks).is_accepted
}

test "the tanks' fractions are added exactly" {
  thirds = [("third", Weight(2)), ("rest", 3)]
  expect is_accepted(7, thirds) and not is_accepted(8, thirds)
  expect is_accepted(-53, thirds) and not is_accepted(-54, thirds)
  expect is_accepted(8, thirds + [("huge", 1)]) and not is_accepted(8, thirds + [("huge", 2)])
}

test "fuel that the source can't weigh gets no verdict" {
  expect is_accepted(0, [("third", 5)]) fails :overfull
  expect is_accepted(0, [("e", 0)]) fails :unknown_tank
  expect is_accepted(0, [("huge", 100_000_000_000)]) fails :too_heavy
}

fn random_tank(edit rng: random.Rng, scale: Int) -> Tank {
  var levels = List<Level>(), weight = 0, arm = rng.below(10 * scale)
  for _ in 0..=rng.below(3) {
    weight += 1 + rng.below(3 * scale)
    if rng.below(2) == 0 { arm = rng.below(10 * scale) }
    levels.push(Level { weight, arm })
  }

  Tank { tolerance: 0, origin: none, levels }
}

fn capacity(tank: Tank) -> Weight { tank.levels[tank.levels.size - 1].weight }

type Scale = Int where 1 <= it <= 6

test "a burn is accepted just if each of its grams is" (
  cells: List<(Cell, Cell)>,
  scale: Scale,
  seed: u32,
) {
  var rng = random.new(seed)
  vertices =
    grown_polygon(cells).map(cell => Point { weight: cell.weight * scale, arm: cell.arm * scale })
  envelopes = Map.of_pairs([(Text("e"), Envelope(vertices, none))])
  for _ in 0..10 {
    (tank, other) = (random_tank(edit rng, scale), random_tank(edit rng, scale))
    aircraft = Aircraft { name: "X", envelopes, tanks: Map.of_pairs([("t", tank), ("u", other)]) }
    items = [Item { weight: 1 + rng.below(2 * scale), place: :arm(rng.below(10 * scale)) }]
    totals = Ledger(aircraft, items).totals(1)
    others = [Fuel { tank: "u", weight: rng.below(2) * rng.below(capacity(other) + 1) }]
    verdicts = List.filled_by(capacity(tank) + 1, weight => {
      check(aircraft, "e", totals, [others[0], Fuel { tank: "t", weight }]).is_accepted
    })

    for start in 0..verdicts.size {
      for end in 0..=start {
        expect accepts_burn(aircraft, "e", totals, others, Burn { tank: "t", start, end })
          == not verdicts[end..start + 1].has(false)
      }
    }
  }
}
