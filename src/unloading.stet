// Proves that a load which has been taken off again leaves no trace in the packed file's verdicts.
import ./image { Image }
import ./load { Burn, Fuel, Item }
import ./netting {
  greatest_net_moment, high_arm, is_netted, is_running_total, is_same_load, least_net_moment,
  low_arm, totals_agree,
}
import ./onboard { Totals, greatest_moment, least_moment }

// `with_visit` is `without`, but that one more item comes on and goes off, anywhere in the list.
pub proof fn visit_leaves_no_trace(
  file: Image,
  envelope: Str,
  without: [Item],
  with_visit: [Item],
  totals_without: Totals,
  totals_with: Totals,
  visitor: Item,
  leaver: Item,
  comes: Size,
  goes: Size,
  fuel: [Fuel],
  burn: Burn,
) {
  require leaver.place == visitor.place, leaver.weight == -visitor.weight
  require comes <= goes <= without.size
  require with_visit
    == without[..comes] + [visitor] + without[comes..goes] + [leaver] + without[goes..]
  require is_running_total(file, totals_without, without),
    is_running_total(file, totals_with, with_visit)
  claim gets_same_verdicts(
    file, envelope, with_visit, totals_with, without, totals_without, fuel, burn,
  )

  // The visit leaves the weight at every place as it was.
  prove is_same_load(with_visit, without)

  only_totals_count(file, with_visit, without)
  prove if onboard.weigh(file, with_visit, totals_with) returns one
      and onboard.weigh(file, without, totals_without) returns other {
    one == other
  }
}

// The onboard unit, given each position's total as one item, gets the verdicts that a plan does.
pub proof fn unit_agrees_with_plan(
  file: Image,
  envelope: Str,
  net: [Item],
  listed: [Item],
  totals: Totals,
  fuel: [Fuel],
  burn: Burn,
) {
  require is_netted(net), is_same_load(net, listed), is_running_total(file, totals, listed)
  claim gets_same_verdicts(file, envelope, net, Totals {}, listed, totals, fuel, burn)

  only_totals_count(file, net, listed)
  moments_follow_totals(file, net)
  prove net.sum(item => least_moment(file, item)) == least_net_moment(file, net)
  prove if onboard.weigh(file, net, Totals {}) returns one
      and onboard.weigh(file, listed, totals) returns other {
    one == other
  }
}

spec fn gets_same_verdicts(
  file: Image,
  envelope: Str,
  first: [Item],
  first_totals: Totals,
  second: [Item],
  second_totals: Totals,
  fuel: [Fuel],
  burn: Burn,
) -> Bool {
  require first_totals.count <= first.size, second_totals.count <= second.size

  (if onboard.check(file, envelope, first, fuel, first_totals) returns one
      and onboard.check(file, envelope, second, fuel, second_totals) returns other {
    one == other
  })
    and (if onboard.check_burn(file, envelope, first, fuel, burn, first_totals) returns one
        and onboard.check_burn(file, envelope, second, fuel, burn, second_totals) returns other {
          one == other
        })
}

proof fn only_totals_count(file: Image, first: [Item], second: [Item]) {
  require is_same_load(first, second)
  claim first.sum(item => item.weight) == second.sum(item => item.weight)
  claim least_net_moment(file, first) == least_net_moment(file, second)
  claim greatest_net_moment(file, first) == greatest_net_moment(file, second)

  totals_agree(first, second, _ => 1)
  totals_agree(first, second, place => low_arm(file, first, place))
  totals_agree(first, second, place => high_arm(file, first, place))
}

proof fn moments_follow_totals(file: Image, items: [Item]) {
  require is_netted(items)
  claim every item in items {
    least_moment(file, item) == item.weight * low_arm(file, items, item.place)
      and greatest_moment(file, item) == item.weight * high_arm(file, items, item.place)
  }
}
