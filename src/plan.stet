// A planned load, as text. It borrows its names from the lines that it was read from.
import ./amount { Weight, short }
import ./lines { Line, Mistake }
import ./load { Item, Uncheckable }

// What a line loads or unloads.
pub data Entry { item: Item, line: Int }

// Fuel that a line puts in a tank, or burns from it.
pub data Transfer { tank: Str, weight: Weight, line: Int }

pub fn Transfer.mistake(self, message: Str) -> Mistake { Mistake { line: @line, message } }

// A check or a burn, which comes after the plan's first `item_count` entries and its first
// `fill_count` fills.
pub data Stage { envelope: Str, item_count: Size, fill_count: Size, burn: Transfer?, line: Int }

pub data Plan {
  aircraft: Text,
  entries: List<Entry> = [],
  fills: List<Transfer> = [],
  stages: List<Stage> = [],
}

pub fn parse(all: [Line]) -> Plan {
  // Each line after the first is a load, an unload, a fill or a stage, and the last stage comes
  // after them all.
  claim if succeeds {
    result.entries.size + result.fills.size + result.stages.size == all.size - 1
      and result.stages.last() is some(stage)
      and stage.item_count == result.entries.size
      and stage.fill_count == result.fills.size
  }

  // No line takes off more than is on board.
  claim if succeeds {
    every count in 0..result.entries.size + 1 {
      result.entries[..count].sum(entry => entry.item.weight) >= 0
    }
  }

  claim if succeeds {
    every stage in result.stages { stage.item_count <= result.entries.size }
  }

  var plan = Plan { aircraft: lines.aircraft_name(all) }, on_board = i128(0)
  for line in all[1..] {
    invariant on_board == plan.entries.sum(entry => entry.item.weight)

    match line.words {
      ["check", envelope] => plan.stages.push(plan.stage(line, envelope, none))
      ["burn", weight, "from", tank, "within", envelope] => {
        burn = Transfer { tank, weight: line.weight(weight), line: line.number }
        plan.stages.push(plan.stage(line, envelope, burn))
      }
      ["fuel", weight, "in", tank] => {
        plan.fills.push(Transfer { tank, weight: line.weight(weight), line: line.number })
      }
      else => {
        item = parse_item(line)
        if on_board + item.weight < 0 {
          fail line.mistake("only {short(on_board)} kg is on board, not counting fuel")
        }

        on_board += item.weight
        plan.entries.push(Entry { item, line: line.number })
      }
    }
  }

  if not plan.ends_with_stage() {
    fail all[all.size - 1].mistake("a plan has to end with a `check` or a `burn`, and then `end`")
  }

  plan
}

// If it doesn't, a load that was added at the bottom would go unchecked.
fn Plan.ends_with_stage(self) -> Bool {
  @stages.last() is some(last)
    and last.item_count == @entries.size
    and last.fill_count == @fills.size
}

fn Plan.stage(self, line: Line, envelope: Str, burn: Transfer?) -> Stage {
  from envelope, burn

  Stage { envelope, item_count: @entries.size, fill_count: @fills.size, burn, line: line.number }
}

fn parse_item(line: Line) -> Item {
  match line.words {
    ["load" | "unload", _, "at", arm] => Item {
      weight: signed_weight(line),
      place: :arm(line.amount(arm)),
    }
    ["load" | "unload", _, "in", table, name] => Item {
      weight: signed_weight(line),
      place: :position(table, name),
    }
    else => fail line.mistake(
      "expected `load KG at MM`, `load KG in TABLE POSITION`, `unload KG at MM`, `unload KG in TABLE POSITION`, `fuel KG in TANK`, `check ENVELOPE` or `burn KG from TANK within ENVELOPE`"
    )
  }
}

fn signed_weight(line: Line) -> Int {
  weight = line.weight(line.words[1])
  if line.words[0] == "unload" { -weight } else { weight }
}

pub fn Plan.items(self) -> List<Item> {
  claim result.size == @entries.size and every at, entry in @entries { result[at] == entry.item }

  @entries.map(entry => entry.item)
}

pub fn Plan.explain(self, stage: Stage, reason: Uncheckable) -> Mistake {
  (line, message) = match reason {
    :unknown_envelope => (stage.line, "there's no such envelope")
    :unknown_position(at) => (@entries[at].line, "there's no such table or position")
    :unknown_tank => (stage.line, "there's no such tank")
    :repeated_tank => (stage.line, "a tank is listed twice")
    :overfull => (stage.line, "the tank can't hold that much")
    :too_heavy => (stage.line, "the load is over 100000000 kg")
    :negative_weight => (stage.line, "more has been taken off than was loaded")
    :no_weight if stage.burn is not none => (stage.line, "the burn leaves no weight on board")
    :no_weight if @has_unloaded(stage) => (stage.line, "nothing is left on board")
    :no_weight => (stage.line, "nothing has been loaded")
  }

  Mistake { line, message }
}

fn Plan.has_unloaded(self, stage: Stage) -> Bool {
  @entries[..stage.item_count].any(entry => entry.item.weight < 0)
}
