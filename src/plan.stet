// A planned load, as text. It borrows its names from the lines that it was read from.
import ./amount { Weight, short }
import ./lines { Line, Mistake }
import ./load { Item, Uncheckable }

// Fuel that a line puts in a tank, or burns from it.
pub data Transfer { tank: Str, weight: Weight, line: Int }

pub fn Transfer.mistake(self, message: Str) -> Mistake { Mistake { line: @line, message } }

// A check or a burn, which comes after the plan's first `item_count` items and its first
// `fill_count` fills.
pub data Stage {
  envelope: Str,
  item_count: Size,
  fill_count: Size,
  has_unloaded: Bool,
  burn: Transfer?,
  line: Int,
}

pub data Plan {
  aircraft: Text,
  items: List<Item> = [],
  item_lines: List<Int> = [],
  has_unloaded: Bool = false,
  fills: List<Transfer> = [],
  stages: List<Stage> = [],
}

pub fn parse(all: [Line]) -> Plan {
  // Each line after the first is a load, an unload, a fill or a stage, and the last stage comes
  // after them all.
  claim if succeeds {
    result.items.size + result.fills.size + result.stages.size == all.size - 1
      and result.stages.last() is some(stage)
      and result.items_at(stage) == result.items
      and stage.fill_count == result.fills.size
  }

  // No line takes off more than is on board, and a stage knows whether anything has been taken off.
  claim if succeeds {
    every count in 0..result.items.size + 1 { result.items[..count].sum(item => item.weight) >= 0 }
      and every stage in result.stages {
        stage.item_count <= result.items.size
          and (stage.has_unloaded
            or every at in 0..stage.item_count { result.items[at].weight >= 0 })
      }
  }

  var plan = Plan { aircraft: lines.aircraft_name(all) }, on_board = i128(0)
  for at, line in all[1..] {
    invariant on_board == plan.items.sum(item => item.weight)
    invariant plan.has_unloaded or every item in plan.items { item.weight >= 0 }

    invariant if at > 0 and is_stage(all[at]) {
      plan.stages.last() is some(stage)
        and stage.item_count == plan.items.size
        and stage.fill_count == plan.fills.size
    }

    match line.words {
      ["check", envelope] => plan.stages.push(plan.stage(line, envelope, none))
      ["burn", weight, "from", tank, "within", envelope] => {
        burn = Transfer { tank, weight: line.weight(weight), line: line.number }
        plan.stages.push(plan.stage(line, envelope, burn))
      }
      ["fuel", weight, "in", tank] => {
        plan.fills.push(Transfer { tank, weight: line.weight(weight), line: line.number })
      }
      else => {
        item = parse_item(line)
        if on_board + item.weight < 0 {
          fail line.mistake("only {short(on_board)} kg is on board, not counting fuel")
        }

        on_board += item.weight
        if item.weight < 0 { plan.has_unloaded = true }
        plan.items.push(item)
        plan.item_lines.push(line.number)
      }
    }
  }

  // Otherwise a load that was added at the bottom would go unchecked.
  last = all[all.size - 1]
  if not is_stage(last) {
    fail last.mistake("a plan has to end with a `check` or a `burn`, and then `end`")
  }

  plan
}

fn is_stage(line: Line) -> Bool {
  line.words is ["check", _] | ["burn", _, "from", _, "within", _]
}

fn Plan.stage(self, line: Line, envelope: Str, burn: Transfer?) -> Stage {
  from envelope, burn

  Stage {
    envelope,
    item_count: @items.size,
    fill_count: @fills.size,
    has_unloaded: @has_unloaded,
    burn,
    line: line.number,
  }
}

fn parse_item(line: Line) -> Item {
  match line.words {
    ["load", weight, "at", arm] => Item {
      weight: line.weight(weight),
      place: :arm(line.amount(arm)),
    }
    ["load", weight, "in", table, name] => Item {
      weight: line.weight(weight),
      place: :position(table, name),
    }
    ["unload", weight, "at", arm] => Item {
      weight: -line.weight(weight),
      place: :arm(line.amount(arm)),
    }
    ["unload", weight, "in", table, name] => Item {
      weight: -line.weight(weight),
      place: :position(table, name),
    }
    else => fail line.mistake(
      "expected `load KG at MM`, `load KG in TABLE POSITION`, `unload KG at MM`, `unload KG in TABLE POSITION`, `fuel KG in TANK`, `check ENVELOPE` or `burn KG from TANK within ENVELOPE`"
    )
  }
}

pub fn Plan.items_at(self, stage: Stage) -> [Item] { @items[..stage.item_count] }

pub fn Plan.explain(self, stage: Stage, reason: Uncheckable) -> Mistake {
  (line, message) = match reason {
    :unknown_envelope => (stage.line, "there's no such envelope")
    :unknown_position(at) => (@item_lines[at], "there's no such table or position")
    :unknown_tank => (stage.line, "there's no such tank")
    :repeated_tank => (stage.line, "a tank is listed twice")
    :overfull => (stage.line, "the tank can't hold that much")
    :too_heavy => (stage.line, "the load is over 100000000 kg")
    :negative_weight => (stage.line, "more has been taken off than was loaded")
    :no_weight if stage.burn is not none => (stage.line, "the burn leaves no weight on board")
    :no_weight if stage.has_unloaded => (stage.line, "nothing is left on board")
    :no_weight => (stage.line, "nothing has been loaded")
  }

  Mistake { line, message }
}
