// A planned load, as text. It borrows its names from the lines that it was read from.
import ./amount { Weight }
import ./lines { Line, Mistake }
import ./load { Item, Uncheckable }

// Fuel that a line puts in a tank.
pub data Transfer { tank: Str, weight: Weight, line: Int }

pub fn Transfer.mistake(self, message: Str) -> Mistake { Mistake { line: @line, message } }

// A stage of loading, such as takeoff, which comes after the plan's first `item_count` items and
// its first `fill_count` fills.
pub data Stage { envelope: Str, item_count: Size, fill_count: Size, line: Int }

pub data Plan {
  aircraft: Text,
  items: List<Item> = [],
  item_lines: List<Int> = [],
  fills: List<Transfer> = [],
  stages: List<Stage> = [],
}

pub fn parse(all: [Line]) -> Plan {
  // Each line after the first is a load, a fill or a stage, and the last stage comes after them
  // all.
  claim if succeeds {
    result.items.size + result.fills.size + result.stages.size == all.size - 1
      and result.stages.last() is some(stage)
      and result.items_at(stage) == result.items
      and stage.fill_count == result.fills.size
  }

  var plan = Plan { aircraft: lines.aircraft_name(all) }
  for at, line in all[1..] {
    invariant if at > 0 and all[at].words is ["check", _] {
      plan.stages.last() is some(stage)
        and stage.item_count == plan.items.size
        and stage.fill_count == plan.fills.size
    }

    if line.words is ["check", envelope] {
      plan.stages.push(Stage {
        envelope,
        item_count: plan.items.size,
        fill_count: plan.fills.size,
        line: line.number,
      })
    } else if line.words is ["fuel", weight, "in", tank] {
      plan.fills.push(Transfer { tank, weight: line.weight(weight), line: line.number })
    } else {
      plan.items.push(parse_item(line))
      plan.item_lines.push(line.number)
    }
  }

  // Otherwise a load that was added at the bottom would go unchecked.
  last = all[all.size - 1]
  if last.words is not ["check", _] {
    fail last.mistake("a plan has to end with `check ENVELOPE` and then `end`")
  }

  plan
}

fn parse_item(line: Line) -> Item {
  match line.words {
    ["load", weight, "at", arm] => Item {
      weight: line.weight(weight),
      place: :arm(line.amount(arm)),
    }
    ["load", weight, "in", table, name] => Item {
      weight: line.weight(weight),
      place: :position(table, name),
    }
    else => fail line.mistake(
      "expected `load KG at MM`, `load KG in TABLE POSITION`, `fuel KG in TANK` or `check ENVELOPE`"
    )
  }
}

pub fn Plan.items_at(self, stage: Stage) -> [Item] { @items[..stage.item_count] }

pub fn Plan.explain(self, stage: Stage, reason: Uncheckable) -> Mistake {
  (line, message) = match reason {
    :unknown_envelope => (stage.line, "there's no such envelope")
    :unknown_position(at) => (@item_lines[at], "there's no such table or position")
    :unknown_tank => (stage.line, "there's no such tank")
    :repeated_tank => (stage.line, "a tank is listed twice")
    :overfull => (stage.line, "the tank can't hold that much")
    :too_heavy => (stage.line, "the load is over 100000000 kg")
    :no_weight => (stage.line, "nothing has been loaded")
  }

  Mistake { line, message }
}
