import ./source

// Each gram above their first levels adds 11 1/3, 11 2/3 and 10 1/99,999,999,999 to these moments.
const box = """
  aircraft X
  envelope e
  vertex 0.001 0
  vertex 0.001 0.01
  vertex 1 0.01
  vertex 1 0
  tank third tolerance 0
  level 0.001 0.01
  level 0.004 0.011
  tank rest tolerance 0
  level 0.002 0.01
  level 0.005 0.011
  tank huge tolerance 0
  level 0.001 0.009
  level 100000000 0.01
  end
  """

fn is_accepted(gram_at: Int, fuel: [(Str, Weight)]) -> Bool {
  items = [Item { weight: 1, place: :arm(gram_at) }]
  check(source.parse(box), "e", items, fuel.map(((tank, weight)) => Fuel {
    tank,
    weight,
  })).is_accepted
}

test "the tanks' fractions are added exactly" {
  thirds = [("third", Weight(2)), ("rest", 3)]
  expect is_accepted(7, thirds) and not is_accepted(8, thirds)
  expect is_accepted(-53, thirds) and not is_accepted(-54, thirds)
  expect is_accepted(8, thirds + [("huge", 1)]) and not is_accepted(8, thirds + [("huge", 2)])
}

test "fuel that the source can't weigh gets no verdict" {
  expect is_accepted(0, [("third", 5)]) fails :overfull
  expect is_accepted(0, [("e", 0)]) fails :unknown_tank
  expect is_accepted(0, [("huge", 100_000_000_000)]) fails :too_heavy
}
