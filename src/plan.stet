// A planned load, as text. It borrows its names from the lines that it was read from.
import ./lines { Line, Mistake }
import ./load { Item, Uncheckable }

// A stage of loading, such as takeoff, which has the plan's first `item_count` items on board.
pub data Stage { envelope: Str, item_count: Size, line: Int }

pub data Plan { aircraft: Text, items: List<Item>, item_lines: List<Int>, stages: List<Stage> }

pub fn parse(all: [Line]) -> Plan {
  // Each line after the first is a load or a stage, and the last stage has every load on board.
  claim if succeeds {
    result.items.size + result.stages.size == all.size - 1
      and result.stages.last() is some(stage)
      and result.items_at(stage) == result.items
  }

  var plan = Plan { aircraft: lines.aircraft_name(all), items: [], item_lines: [], stages: [] }
  for at, line in all[1..] {
    invariant if at > 0 and all[at].words is ["check", _] {
      plan.stages.last() is some(stage) and stage.item_count == plan.items.size
    }

    if line.words is ["check", envelope] {
      plan.stages.push(Stage { envelope, item_count: plan.items.size, line: line.number })
    } else {
      plan.items.push(parse_item(line))
      plan.item_lines.push(line.number)
    }
  }

  // Otherwise a load that was added at the bottom would go unchecked.
  last = all[all.size - 1]
  if last.words is not ["check", _] {
    fail last.mistake("a plan has to end with `check ENVELOPE` and then `end`")
  }

  plan
}

fn parse_item(line: Line) -> Item {
  match line.words {
    ["load", weight, "at", arm] => Item {
      weight: line.weight(weight),
      place: :arm(line.amount(arm)),
    }
    ["load", weight, "in", table, name] => Item {
      weight: line.weight(weight),
      place: :position(table, name),
    }
    else =>
      fail line.mistake("expected `load KG at MM`, `load KG in TABLE POSITION` or `check ENVELOPE`")
  }
}

pub fn Plan.items_at(self, stage: Stage) -> [Item] { @items[..stage.item_count] }

pub fn Plan.explain(self, stage: Stage, reason: Uncheckable) -> Mistake {
  (line, message) = match reason {
    :unknown_envelope => (stage.line, "there's no such envelope")
    :unknown_position(at) => (@item_lines[at], "there's no such table or position")
    :unknown_tank => (stage.line, "there's no such tank")
    :repeated_tank => (stage.line, "a tank is listed twice")
    :overfull => (stage.line, "the tank can't hold that much")
    :too_heavy => (stage.line, "the load is over 100000000 kg")
    :no_weight => (stage.line, "nothing has been loaded")
  }

  Mistake { line, message }
}
