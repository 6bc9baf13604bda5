// Proves that a load which has been taken off again leaves no trace in the packed file's verdicts,
// and that the onboard unit can get a plan's verdicts without a ledger.
import ./image { Image }
import ./load { Burn, Fuel, Item }
import ./netting { are_net_totals, greatest_net_moment, high_arm, least_net_moment, low_arm }
import ./onboard { find_envelope, judge, judge_burn }
import ./places { is_same_load, totals_agree }
import ./weighing { Totals, greatest_moment, least_moment }

// `with_visit` is `without`, but that one more item comes on and goes off, anywhere in the list.
// Both have the same totals, and those are all that a verdict takes from the items.
pub proof fn visit_leaves_no_trace(
  file: Image,
  without: [Item],
  with_visit: [Item],
  totals_without: Totals,
  totals_with: Totals,
  visitor: Item,
  leaver: Item,
  comes: Size,
  goes: Size,
) {
  require leaver.place == visitor.place, leaver.weight == -visitor.weight
  require comes <= goes <= without.size
  require with_visit
    == without[..comes] + [visitor] + without[comes..goes] + [leaver] + without[goes..]
  require are_net_totals(file, totals_without, without),
    are_net_totals(file, totals_with, with_visit)
  claim totals_with == totals_without

  // The visit leaves the weight at every place as it was.
  prove is_same_load(with_visit, without)

  only_totals_count(file, with_visit, without)
}

// The onboard unit, given each position's total as one item, gets the verdicts that a plan does.
pub proof fn unit_agrees_with_plan(
  file: Image,
  envelope: Str,
  net: [Item],
  listed: [Item],
  totals: Totals,
  fuel: [Fuel],
  burn: Burn,
) {
  require is_netted(net), is_same_load(net, listed), are_net_totals(file, totals, listed)
  claim if onboard.check(file, envelope, net, fuel) returns verdict {
    find_envelope(file, envelope) returns section
      and judge(file, section, totals, fuel) returns planned
      and planned == verdict
  }

  claim if onboard.check_burn(file, envelope, net, fuel, burn) returns verdict {
    find_envelope(file, envelope) returns section
      and judge_burn(file, section, totals, fuel, burn) returns planned
      and planned == verdict
  }

  only_totals_count(file, net, listed)
  moments_follow_totals(file, net)
  prove if weighing.weigh(file, net) returns weighed { weighed == totals }
}

// Whether no position has weight both put on and taken off.
spec fn is_netted(items: [Item]) -> Bool {
  every on in items {
    every off in items {
      on.place is :arm(_) or on.place != off.place or on.weight <= 0 or off.weight >= 0
    }
  }
}

proof fn only_totals_count(file: Image, first: [Item], second: [Item]) {
  require is_same_load(first, second)
  claim first.sum(item => item.weight) == second.sum(item => item.weight)
  claim least_net_moment(file, first) == least_net_moment(file, second)
  claim greatest_net_moment(file, first) == greatest_net_moment(file, second)

  totals_agree(first, second, _ => 1)
  totals_agree(first, second, place => low_arm(file, first, place))
  totals_agree(first, second, place => high_arm(file, first, place))
}

proof fn moments_follow_totals(file: Image, items: [Item]) {
  require is_netted(items)
  claim every item in items {
    least_moment(file, item) == item.weight * low_arm(file, items, item.place)
      and greatest_moment(file, item) == item.weight * high_arm(file, items, item.place)
  }
}
