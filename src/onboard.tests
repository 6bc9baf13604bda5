import ./amount { Weight }
import ./exact { Exact }
import ./original
import ./packer
import ./source

// The aft limit is exactly 2,048 thousandths, and the position's 2,049 is packed as 2,048.
const box = """
  aircraft X
  envelope e origin 0 0
  vertex 0.001 1
  vertex 0.001 2.048
  vertex 1 2.048
  vertex 1 1
  table t tolerance 0.001 origin 0
  position front 1.001
  position back 2.049
  tank t tolerance 0.002 origin 0
  level 0.1 2
  level 0.4 1.25
  tank u tolerance 0 origin 0
  level 0.2 1.1
  end
  """

fn at_arm(weight: Int, arm: Int) -> Item { Item { weight, place: :arm(arm) } }
fn at_position(weight: Int, name: Str) -> Item { Item { weight, place: :position("t", name) } }

test "the moments add up, and each position widens the band by its tolerance" {
  bytes = packer.pack(source.parse(box))
  expect check(image.open(bytes), "e", [at_arm(100, 1500), at_position(10, "front")]) == Verdict {
    band: Band { weight: 110, low: 160_000 * parts, high: 160_020 * parts },
    is_accepted: true,
  }
}

test "a position widens the band just as much when its weight is taken off" {
  bytes = packer.pack(source.parse(box))
  expect check(image.open(bytes), "e", [at_arm(100, 1500), at_position(-10, "front")]) == Verdict {
    band: Band { weight: 90, low: 139_980 * parts, high: 140_000 * parts },
    is_accepted: true,
  }
}

test "only the items' total has to be a weight" {
  aircraft = source.parse(box)
  bytes = packer.pack(aircraft)
  file = image.open(bytes)
  (most, less) = (at_arm(max_amount, 1500), at_arm(-max_amount, 1500))
  items = [less, most, most, at_arm(9, 1500), less]
  expect check(file, "e", items) == check(file, "e", [at_arm(9, 1500)])
  expect original.check_items(aircraft, items) == original.check_items(aircraft, [at_arm(9, 1500)])

  fuel = [in_tank(9, "t")]
  expect check(file, "e", [at_arm(-1, 1)], fuel) fails :negative_weight
  expect original.check_items(aircraft, [at_arm(-1, 1)], fuel) fails :negative_weight
  expect original.check_items(aircraft, items + [most]) fails :too_heavy
}

test "a moment that's too large for a band is kept beside it, and is rejected" {
  bytes = packer.pack(source.parse(box))
  file = image.open(bytes)
  arm = each(max_amount, -max_amount)
  items = [at_arm(100 * max_amount, arm), at_arm(-100 * max_amount, 0)]
  moment = i128(100 * max_amount) * arm
  verdict = Verdict {
    band: check(file, "e", [], [in_tank(400, "t")]).band,
    is_accepted: false,
    excess: Totals { low: moment, high: moment },
  }

  expect check(file, "e", items, [in_tank(400, "t")]) == verdict
  expect check_burn(file, "e", items, [], Burn { tank: "t", start: 400, end: 1 }) == verdict
}

test "a load that's only inside because its arm was rounded is rejected" {
  aircraft = source.parse(box)
  bytes = packer.pack(aircraft)
  file = image.open(bytes)
  expect file.find(:table, "t")?.find_arm("back") == 2048
  expect check(file, "e", [at_arm(500, 2048)]).is_accepted
  expect not check(file, "e", [at_position(500, "back")]).is_accepted
  expect not original.check_items(aircraft, [at_position(500, "back")]).is_accepted
}

test "a load that can't be weighed gets no verdict" {
  bytes = packer.pack(source.parse(box))
  file = image.open(bytes)
  expect check(file, "t", [at_arm(1, 1)]) fails :unknown_envelope
  expect check(file, "e", [at_arm(1, 1), at_position(0, "roof")]) fails :unknown_position(1)
  expect check(file, "e", []) fails :no_weight
  expect check(file, "e", [at_arm(max_amount, 1), at_arm(1, 1)]) fails :too_heavy
  expect not check(file, "e", [at_arm(max_amount, -max_amount)]).is_accepted
}

test "a load that's too heavy before its unknown position is refused for that, unless some leaves" {
  bytes = packer.pack(source.parse(box))
  file = image.open(bytes)
  (most, more, unknown) = (at_arm(max_amount, 1), at_arm(1, 1), at_position(1, "roof"))
  expect check(file, "e", [most, more, unknown]) fails :too_heavy
  expect check(file, "e", [most, unknown, more]) fails :unknown_position(1)
  expect check(file, "e", [most, more, unknown, at_arm(-1, 1)]) fails :unknown_position(2)
  expect check(file, "f", [most, more, unknown]) fails :unknown_envelope
}

fn in_tank(weight: Weight, tank: Str) -> Fuel { Fuel { tank, weight } }

test "each tank adds the moment of what it holds" {
  bytes = packer.pack(source.parse(box))
  fuel = [in_tank(250, "t"), in_tank(50, "u")]
  moment = 150_000 + 350_000 + 55_000
  expect check(image.open(bytes), "e", [at_arm(100, 1500)], fuel) == Verdict {
    band: Band { weight: 400, low: (moment - 500) * parts, high: (moment + 500) * parts },
    is_accepted: true,
  }
}

test "fuel that can't be weighed gets no verdict" {
  bytes = packer.pack(source.parse(box))
  file = image.open(bytes)
  expect check(file, "e", [], [in_tank(400, "t")]).is_accepted
  expect check(file, "e", [], [in_tank(401, "t")]) fails :overfull
  expect check(file, "e", [], [in_tank(0, "t")]) fails :no_weight
  expect check(file, "e", [], [in_tank(1, "t"), in_tank(0, "e")]) fails :unknown_tank
  expect check(file, "e", [], [in_tank(1, "t"), in_tank(1, "t")]) fails :repeated_tank
  expect check(file, "e", [at_arm(max_amount, 1)], [in_tank(1, "t")]) fails :too_heavy
}

type Small = Int where 0 <= it <= 600

test "a load is accepted when it's clear of the limits, and never outside them" (
  front: Small,
  back: Small,
  loose: Small,
) {
  aircraft = source.parse(box)
  bytes = packer.pack(aircraft)
  items = [at_arm(loose + 1, 990), at_position(front, "front"), at_position(back, "back")]
  weight = loose + 1 + front + back
  moment = (loose + 1) * 990 + front * 1001 + back * 2049
  is_inside = weight <= 1000 and 1000 * weight <= moment <= 2048 * weight
  expect original.check_items(aircraft, items)
    == original.Verdict { load: Exact(weight, moment), is_accepted: is_inside }

  is_accepted = check(image.open(bytes), "e", items).is_accepted
  if is_accepted { expect is_inside }
  if weight <= 1000 and 1002 * weight <= moment <= 2046 * weight { expect is_accepted }
}

type InTank = Int where 0 <= it <= 400
type Nearby = Int where 900 <= it <= 2200

test "a burn gets check's verdict on its first rejected gram, or else on its last" (
  loose: Small,
  arm: Nearby,
  ends: (InTank, InTank),
  other: InTank,
  removed: Small,
) {
  bytes = packer.pack(source.parse(box))
  file = image.open(bytes)
  items = [at_arm(loose + 1, arm), at_position(-min(removed, loose), "front")]
  others = [in_tank(other / 2, "u")]
  burn = Burn { tank: "t", start: max(ends.0, ends.1), end: min(ends.0, ends.1) }

  var held = burn.start
  while held > burn.end and check(file, "e", items, [others[0], burn.at(held)]).is_accepted {
    held -= 1
  }

  expect check_burn(file, "e", items, others, burn)
    == check(file, "e", items, [others[0], burn.at(held)])
}

test "a burn gets no verdict unless both of its ends can be weighed" {
  bytes = packer.pack(source.parse(box))
  file = image.open(bytes)
  burn = Burn { tank: "t", start: 400, end: 0 }
  expect check_burn(file, "e", [at_arm(1, 1500)], [], burn).is_accepted
  expect check_burn(file, "e", [], [], burn) fails :no_weight
  expect check_burn(file, "e", [at_arm(max_amount, 1)], [], burn) fails :too_heavy
  expect check_burn(file, "e", [], [in_tank(1, "t")], burn) fails :repeated_tank
  expect check_burn(file, "e", [], [], Burn { tank: "t", start: 401, end: 1 }) fails :overfull
  expect check_burn(file, "e", [], [], Burn { tank: "e", start: 1, end: 1 }) fails :unknown_tank
}
