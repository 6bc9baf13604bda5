// An aircraft type's envelopes, index tables and tanks, and the text that engineers keep them in.
import ./amount { Amount, Weight }
import ./lines { Line }
import ./polygon { Flaw, Point, counterclockwise, find_flaw, is_simple, twice_area }

// A packed file has no room for more, and it bounds the time that checking a polygon takes.
const max_vertices = 16_383

pub type Tolerance = Amount where it >= 0

pub type Envelope { pub readonly origin: Point?, pub readonly vertices: List<Point> }
  // Only for such a polygon does `encloses`, which the safety proof speaks of, mean the inside.
  claim is_simple(@vertices) and twice_area(@vertices) >= 0

// The vertices may be listed either way around.
pub fn Envelope.new(listed: [Point], origin: Point?) -> Envelope fails Flaw {
  claim if succeeds {
    result.vertices == listed or result.vertices == listed[..1] + listed[1..].reversed()
  }

  vertices = counterclockwise(listed)
  if find_flaw(vertices) is some(flaw) { fail flaw }
  Envelope { origin, vertices }
}

// An arm is the moment of one kilogram at that position.
pub data Table { tolerance: Tolerance, origin: Amount?, arms: Map<Text, Amount> }

// The arm is that of all the tank's fuel, when it holds this weight.
pub data Level { weight: Weight, arm: Amount }

// The levels' weights are above zero and rise, and the last is the tank's capacity.
pub data Tank { tolerance: Tolerance, origin: Amount?, levels: List<Level> }
  where not levels.is_empty()

pub data Aircraft {
  name: Text,
  envelopes: Map<Text, Envelope> = Map(),
  tables: Map<Text, Table> = Map(),
  tanks: Map<Text, Tank> = Map(),
}

// Why one source can't be combined with another.
pub type Clash = other_aircraft(Text) | envelope(Text) | table(Text) | tank(Text)

Clash is Shown {
  fn text(self) -> Text {
    match self {
      :other_aircraft(name) => "it's for {name}, and an earlier source is for another aircraft"
      :envelope(name) => "an earlier source has envelope {name} too"
      :table(name) => "an earlier source has table {name} too"
      :tank(name) => "an earlier source has tank {name} too"
    }
  }
}

pub fn Aircraft.merge(edit self, other: Aircraft) {
  if other.name != @name { fail Clash.other_aircraft(other.name) }
  for name, envelope in other.envelopes {
    if @envelopes.has(name) { fail Clash.envelope(name) }
    @envelopes[name] = envelope
  }

  for name, table in other.tables {
    if @tables.has(name) { fail Clash.table(name) }
    @tables[name] = table
  }

  for name, tank in other.tanks {
    if @tanks.has(name) { fail Clash.tank(name) }
    @tanks[name] = tank
  }
}

pub fn parse(text: Str) -> Aircraft {
  all = lines.split(text)
  var aircraft = Aircraft { name: lines.aircraft_name(all) }
  var start = 1
  while start < all.size {
    var end = start + 1
    while end < all.size and all[end].words[0] is not "envelope" | "table" | "tank" { end += 1 }

    heading = all[start]
    match heading.words {
      ["envelope", name, ..] => {
        if aircraft.envelopes.has(name) { fail heading.mistake("envelope {name} appears twice") }
        aircraft.envelopes[heading.name(name)] = parse_envelope(heading, all[start + 1..end])
      }
      ["table", name, ..] => {
        if aircraft.tables.has(name) { fail heading.mistake("table {name} appears twice") }
        aircraft.tables[heading.name(name)] = parse_table(heading, all[start + 1..end])
      }
      ["tank", name, ..] => {
        if aircraft.tanks.has(name) { fail heading.mistake("tank {name} appears twice") }
        aircraft.tanks[heading.name(name)] = parse_tank(heading, all[start + 1..end])
      }
      else => fail heading.mistake(
        "expected `envelope NAME` or `table NAME tolerance MM` or `tank NAME tolerance MM`"
      )
    }

    start = end
  }

  aircraft
}

fn parse_envelope(heading: Line, body: [Line]) -> Envelope {
  origin: Point? = match heading.words[2..] {
    [] => none
    ["origin", weight, arm] => Point { weight: heading.amount(weight), arm: heading.amount(arm) }
    else => fail heading.mistake("expected `envelope NAME` or `envelope NAME origin KG MM`")
  }

  var vertices = List<Point>()
  for line in body {
    ["vertex", weight, arm] = line.words else fail line.mistake("expected `vertex KG MM`")
    vertex = Point { weight: line.weight(weight), arm: line.amount(arm) }
    if vertex.weight == 0 { fail line.mistake("a vertex's weight has to be above zero") }
    if vertices.size == max_vertices { fail line.mistake("too many vertices for a packed file") }
    vertices.push(vertex)
  }

  Envelope(vertices, origin) catch flaw {
    match flaw {
      :too_few_corners => fail heading.mistake("an envelope needs three different vertices")
      :meets_itself(vertex) => {
        at = vertices.find_last(vertex) else panic("a flaw is at one of the vertices")
        fail body[at].mistake("the envelope crosses or touches itself at an edge of this vertex")
      }
    }
  }
}

// Returns the tolerance and the origin from a table's or a tank's heading.
fn parse_precision(heading: Line) -> (Tolerance, Amount?) {
  (tolerance, origin): (Amount, Amount?) = match heading.words[2..] {
    ["tolerance", limit] => (heading.amount(limit), none)
    ["tolerance", limit, "origin", arm] => (heading.amount(limit), heading.amount(arm))
    else => fail heading.mistake(
      "expected `{heading.words[0]} NAME tolerance MM`, and perhaps `origin MM`"
    )
  }

  if tolerance < 0 { fail heading.mistake("a tolerance can't be negative") }
  (tolerance, origin)
}

fn parse_table(heading: Line, body: [Line]) -> Table {
  (tolerance, origin) = parse_precision(heading)
  if body.is_empty() { fail heading.mistake("a table needs a position") }

  var arms = Map<Text, Amount>()
  for line in body {
    ["position", name, arm] = line.words else fail line.mistake("expected `position NAME MM`")
    if arms.has(name) { fail line.mistake("position {name} appears twice") }
    arms[line.name(name)] = line.amount(arm)
  }

  Table { tolerance, origin, arms }
}

fn parse_tank(heading: Line, body: [Line]) -> Tank {
  (tolerance, origin) = parse_precision(heading)
  if body.is_empty() { fail heading.mistake("a tank needs a level") }

  var levels = List<Level>()
  for line in body {
    ["level", weight, arm] = line.words else fail line.mistake("expected `level KG MM`")
    level = Level { weight: line.weight(weight), arm: line.amount(arm) }
    if level.weight == 0 { fail line.mistake("a level's weight has to be above zero") }
    if levels.last() is some(below) and level.weight <= below.weight {
      fail line.mistake("a level's weight has to be above the one before it")
    }

    levels.push(level)
  }

  Tank { tolerance, origin, levels }
}
