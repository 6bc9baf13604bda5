import ./shapes { points }

const triangle = "envelope e\nvertex 1 1\nvertex 1 9\nvertex 9 5\n"
const cabin = "table t tolerance 1\nposition 1A 5\n"
const wings = "tank t tolerance 1\nlevel 4 5\n"

fn parsed(text: Str) -> Aircraft { parse("{text}\nend") }

fn mistake_in(text: Str) -> Text {
  _ = parsed(text) catch mistake { return "{mistake}" }
  "none"
}

test "a source with comments, CR LF and a byte-order mark" {
  aircraft = parsed(
    "\u{feff}# Rev. 3\r\naircraft X-1\r\n\r\ntable t tolerance 0.5 origin -2\r\n\tposition 1A -7.25 # galley\r\n{triangle}"
  )
  expect aircraft.name == "X-1"
  expect aircraft.tables.get("t")
    == Table { tolerance: 500, origin: -2000, arms: Map.of_pairs([("1A", -7250)]) }
  expect aircraft.envelopes.get("e")
    == Envelope { origin: none, vertices: points([(1000, 1000), (1000, 9000), (9000, 5000)]) }
}

// Everything that Unicode says ends a line.
table Ending          | text: Str {
  lf                  | "\n"
  cr_lf               | "\r\n"
  cr                  | "\r"
  vertical_tab        | "\u{b}"
  form_feed           | "\u{c}"
  next_line           | "\u{85}"
  line_separator      | "\u{2028}"
  paragraph_separator | "\u{2029}"
}

test "however a line ends, a file is read in full or refused" {
  notched = "# Révision 3\naircraft X\nenvelope e # normal\nvertex 1 1\nvertex 1 9\nvertex 9 9\n"
    + "# The notch\nvertex 5 5 # tip\nvertex 9 1\n{cabin}#\nposition 1B 5\n"
  ending = each(Ending.all)
  all = notched.lines()
  at = each(0..all.size)
  text = "{all[..at + 1].join("\n")}{ending.text}{all[at + 1..].join("\n")}"
  if mistake_in(text) == "none" or ending is :lf | :cr_lf { expect parsed(text) == parsed(notched) }
}

test "a clockwise envelope is turned around" {
  expect parsed("aircraft X\nenvelope e\nvertex 1 1\nvertex 9 5\nvertex 1 9")
    == parsed("aircraft X\n{triangle}")
}

test "a mistake is reported with its line" {
  expect mistake_in("") == "line 1: expected `aircraft NAME` first"
  expect mistake_in("\n{triangle}") == "line 2: expected `aircraft NAME` first"
  expect mistake_in("aircraft Ä") == "line 1: a name has to be printable ASCII"

  for (rest, expected) in [
    ("vertex 1 1", "line 2: expected `envelope NAME` or `table"),
    ("envelope", "line 2: expected `envelope NAME` or `table"),
    ("envelope e origin 1", "line 2: expected `envelope NAME` or `envelope"),
    ("envelope e\nvertex 1 1\nvertex 2 2", "line 2: an envelope needs three"),
    ("{triangle}vertex 1", "line 6: expected `vertex KG MM`"),
    ("{triangle}vertex 0 1", "line 6: a vertex's weight has to be above zero"),
    ("{triangle}vertex -1 1", "line 6: a weight can't be negative"),
    ("{triangle}vertex 1 1.0001", "line 6: expected a number"),
    ("{triangle}vertex 9 9", "line 5: the envelope crosses"),
    ("{triangle}{triangle}", "line 6: envelope e appears twice"),
    ("table t", "line 2: expected `table NAME tolerance MM`"),
    ("table t tolerance -1", "line 2: a tolerance can't be negative"),
    ("table t tolerance 1", "line 2: a table needs a position"),
    ("{cabin}vertex 1 1", "line 4: expected `position NAME MM`"),
    ("{cabin}position 1A 6", "line 4: position 1A appears twice"),
    ("{cabin}{cabin}", "line 4: table t appears twice"),
    ("tank t", "line 2: expected `tank NAME tolerance MM`"),
    ("tank t tolerance -1", "line 2: a tolerance can't be negative"),
    ("tank t tolerance 1\n{cabin}", "line 2: a tank needs a level"),
    ("tank t tolerance 1\nlevel 0 5", "line 3: a level's weight has to be above zero"),
    ("{wings}level -5 5", "line 4: a weight can't be negative"),
    ("{wings}level 4.0 6", "line 4: a level's weight has to be above the one before it"),
    ("{wings}level 3.999 6", "line 4: a level's weight has to be above the one before it"),
    ("{wings}position 1A 5", "line 4: expected `level KG MM`"),
    ("{cabin}level 4 5", "line 4: expected `position NAME MM`"),
    ("{wings}{wings}", "line 4: tank t appears twice"),
  ] {
    expect mistake_in("aircraft X\n{rest}").starts_with(expected)
  }
}

// Otherwise a number with a space in it, such as 18 500, would be read as 18.
test "a word too many is never ignored" {
  with_origins = triangle.replace(" e\n", " f origin 1 1\n")
    + cabin.replace("t tolerance 1", "u tolerance 1 origin 2")
    + wings.replace("t tolerance 1", "u tolerance 1 origin 2")
  text = "aircraft X\n{triangle}{cabin}{wings}{with_origins}"
  expect mistake_in(text) == "none"

  all = text.lines()
  for at in 0..all.size {
    var changed = all.map(line => Text(line))
    changed[at].add(" 500")
    expect mistake_in(changed.join("\n")).starts_with("line {at + 1}: expected `")
  }
}

test "every name has to be printable ASCII" {
  name = each("Ä", "a\u{7f}", "a\0")
  message = "a name has to be printable ASCII"
  expect mistake_in("aircraft X\n{triangle.replace(" e\n", " {name}\n")}") == "line 2: {message}"
  expect mistake_in("aircraft X\n{cabin.replace(" t ", " {name} ")}") == "line 2: {message}"
  expect mistake_in("aircraft X\n{cabin.replace("1A", name)}") == "line 3: {message}"
  expect mistake_in("aircraft X\n{wings.replace(" t ", " {name} ")}") == "line 2: {message}"
}

test "more vertices than a file can hold are refused as they're read" {
  expect mistake_in("aircraft X\n{triangle}{"vertex 9 5\n".repeat(16_380)}") == "none"
  expect mistake_in("aircraft X\n{triangle}{"vertex 9 5\n".repeat(16_381)}")
    == "line 16386: too many vertices for a packed file"
}

test "sources combine only if they're for one aircraft, and share no names" {
  var aircraft = parsed("aircraft X\n{triangle}")
  aircraft.merge(parsed("aircraft X\n{cabin}"))
  expect aircraft == parsed("aircraft X\n{triangle}{cabin}")
  expect aircraft.merge(parsed("aircraft Y")) fails :other_aircraft(_)
  expect aircraft.merge(parsed("aircraft X\n{triangle}")) fails :envelope(_)
  expect aircraft.merge(parsed("aircraft X\n{cabin}")) fails :table(_)

  aircraft.merge(parsed("aircraft X\n{wings}"))
  expect aircraft == parsed("aircraft X\n{wings}{triangle}{cabin}")
  expect aircraft.merge(parsed("aircraft X\n{wings}")) fails :tank(_)
}
