// Proves that a load which has been taken off again leaves no trace in the packed file's verdicts.
import ./image { Image }
import ./load { Burn, Fuel, Item, Place }
import ./netting { is_netted, is_same_load, netted, totals_agree, weight_at }
import ./onboard { arms_at, greatest_moment, least_moment }

// `with_visit` is `without`, but that one more item comes on and goes off, anywhere in the list.
pub proof fn visit_leaves_no_trace(
  file: Image,
  envelope: Str,
  without: [Item],
  with_visit: [Item],
  visitor: Item,
  leaver: Item,
  comes: Size,
  goes: Size,
  fuel: [Fuel],
  burn: Burn,
) {
  require leaver.place == visitor.place, leaver.weight == -visitor.weight
  require comes <= goes <= without.size
  require with_visit
    == without[..comes] + [visitor] + without[comes..goes] + [leaver] + without[goes..]
  claim if netted(with_visit) returns first and netted(without) returns second {
    gets_same_verdicts(file, envelope, first, second, fuel, burn)
  }

  // A plan's items aren't netted until something is taken off.
  claim if netted(with_visit) returns first and without.all(item => item.weight >= 0) {
    gets_same_verdicts(file, envelope, first, without, fuel, burn)
  }

  prove is_same_load(with_visit, without)

  if netted(with_visit) returns first {
    if netted(without) returns second {
      only_totals_count(file, envelope, first, second, fuel, burn)
    }

    if without.all(item => item.weight >= 0) {
      only_totals_count(file, envelope, first, without, fuel, burn)
    }
  }
}

spec fn gets_same_verdicts(
  file: Image,
  envelope: Str,
  first: [Item],
  second: [Item],
  fuel: [Fuel],
  burn: Burn,
) -> Bool {
  (if onboard.check(file, envelope, first, fuel) returns one
      and onboard.check(file, envelope, second, fuel) returns other {
    one == other
  })
    and (if onboard.check_burn(file, envelope, first, fuel, burn) returns one
        and onboard.check_burn(file, envelope, second, fuel, burn) returns other {
          one == other
        })
}

proof fn only_totals_count(
  file: Image,
  envelope: Str,
  first: [Item],
  second: [Item],
  fuel: [Fuel],
  burn: Burn,
) {
  require is_same_load(first, second), is_netted(first), is_netted(second)
  claim gets_same_verdicts(file, envelope, first, second, fuel, burn)

  totals_agree(first, second, _ => 1)
  totals_agree(first, second, place => low_arm(file, first, place))
  totals_agree(first, second, place => high_arm(file, first, place))
  moments_follow_totals(file, first, first)
  moments_follow_totals(file, second, first)
  prove first.sum(item => least_moment(file, item)) == second.sum(item => least_moment(file, item))
  prove first.sum(item => greatest_moment(file, item))
    == second.sum(item => greatest_moment(file, item))
  prove if onboard.weigh(file, first) returns one and onboard.weigh(file, second) returns other {
    one == other
  }
}

spec fn low_arm(file: Image, items: [Item], place: Place) -> Int {
  arms = arms_at(file, place) else return 0
  if weight_at(items, place) < 0 { arms.greatest } else { arms.least }
}

spec fn high_arm(file: Image, items: [Item], place: Place) -> Int {
  arms = arms_at(file, place) else return 0
  if weight_at(items, place) < 0 { arms.least } else { arms.greatest }
}

proof fn moments_follow_totals(file: Image, items: [Item], same: [Item]) {
  require is_netted(items), is_same_load(items, same)
  claim every item in items {
    least_moment(file, item) == item.weight * low_arm(file, same, item.place)
      and greatest_moment(file, item) == item.weight * high_arm(file, same, item.place)
  }
}
