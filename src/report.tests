import ./amount { Weight, short }
import ./lines
import ./packer
import ./source

// The datum is inside the envelope, so arms have both signs. The position's -2.049 packs as -2.050.
const box = """
  aircraft X
  envelope e origin 0 0
  vertex 0.001 -2.048
  vertex 0.001 1
  vertex 1 1
  vertex 1 -2.048
  table t tolerance 0.002 origin 0
  position nose -2.049
  tank t tolerance 0.002 origin 0
  level 0.1 2
  level 0.2 0.999
  end
  """

// Packs `box`, and checks a plan against it, beside the source that's given.
fn checked(plan_text: Str, source_text: Str = box) -> Report {
  bytes = packer.pack(source.parse(box))
  all = lines.split("aircraft X\n{plan_text}\nend")
  aircraft = source.parse(source_text)
  check(image.open(bytes), plan.parse(all), aircraft)
}

test "each stage shows both verdicts on the loads above it" {
  expect checked("""
    load 0.1 in t nose
    check e
    load 0.001 at -1.9
    check e
    load 0.2 at 0.5
    check e
    load 0.7 at 0
    check e
    """)
    == Report {
      is_good: false,
      text: """
        envelope  weight kg  CG mm from      to  packed    original CG mm  original
        e             0.100      -2.052  -2.048  REJECTED          -2.049  REJECTED
        e             0.101      -2.051  -2.046  REJECTED          -2.048  accepted
        e             0.301      -0.356  -0.354  accepted          -0.355  accepted
        e             1.001      -0.107  -0.106  REJECTED          -0.107  REJECTED

        """,
    }
}

test "the original's verdict doesn't decide whether the plan is good" {
  findings = checked("load 0.9 at 0\ncheck e", box.replace("vertex 1 ", "vertex 0.5 "))
  expect findings.is_good and findings.text.ends_with("accepted           0.000  REJECTED\n")
}

test "a load that the source can't weigh gets no verdict" {
  plan_text = "load 0.1 at 0\nload 0.1 in t nose\ncheck e"
  expect checked(plan_text, box.replace("nose", "tail")) fails lines.Mistake { line: 3, .. }
  expect checked(plan_text, box.replace("envelope e", "envelope f")) fails lines.Mistake {
    line: 4,
    ..,
  }
}

// The range starts beyond the aft limit, but the exact load only crosses it later, if at all.
test "a burn's original CG is at the row's weight, and its verdict is on the whole burn" {
  plan_text = "load 0.001 at 1\nfuel 0.2 in t\nburn 0.001 from t within e"
  row = "e (burn)      0.201       0.997  1.001  REJECTED           0.999"
  expect checked(plan_text).text.ends_with("{row}  REJECTED\n")
  expect checked(plan_text.replace("burn 0.001", "burn 0")).text.ends_with("{row}  accepted\n")
}

fn last_row(plan_text: Str) -> Text {
  rows = checked(plan_text).text
  row = rows.lines().last() else panic("there's a heading")
  row.words().list().join(" ")
}

test "fuel can be all the weight that's left, and the loads' moment still counts" {
  emptied = "load 0.1 at 0\nunload 0.1 at 2\nfuel 0.2 in t\n"
  expect last_row("{emptied}check e") == "e 0.200 -0.003 0.001 accepted -0.001 accepted"
  expect last_row("{emptied}burn 0.199 from t within e")
    == "e (burn) 0.049 -2.084 -2.079 REJECTED -2.082 REJECTED"
}

// From 31 rounds on, the moment is too large for a band.
test "a center of gravity that's far beyond any arm gets its row" {
  (rounds, sign) = (each(1, 30, 31, 1000), each("", "-"))
  moved = "load 1e8 at {sign}1e8\nunload 1e8 at 0\n".repeat(rounds)
  arm = "{sign}{rounds}0000000000000000000.000"
  cells = "0.001 {arm} {arm} REJECTED {arm} REJECTED"
  expect last_row("{moved}load 0.001 at 0\ncheck e") == "e {cells}"
  expect last_row("{moved}load 0.001 at 0\nburn 0 from t within e") == "e (burn) {cells}"

  back = "load 1e8 at 0\nunload 1e8 at {sign}1e8\n".repeat(rounds)
  expect checked("{moved}{back}load 0.001 at 0\ncheck e") == checked("load 0.001 at 0\ncheck e")
}

table Spot | words: Str {
  nose     | "in t nose"
  datum    | "at 0"
  aft      | "at 0.9"
}

type Grams = Int where 0 <= it <= 300
data Change { is_unload: Bool, weight: Grams, spot: Spot }

test "a load that comes and goes leaves the later rows as if it had never been loaded" (
  changes: List<Change>,
  visitor: (Weight, Spot),
  times: (u8, u8),
) {
  var steps = List<Text>(), on_board = 0
  for change in changes {
    weight = if change.is_unload { -min(change.weight, on_board) } else { change.weight }
    verb = if change.is_unload { "unload" } else { "load" }
    steps.push("{verb} {short(weight.abs())} {change.spot.words}")
    on_board += weight
  }

  later = "\nfuel 0.2 in t\ncheck e\nburn 0.15 from t within e"
  without = checked(steps.join("\n") + later)

  (weight, spot) = visitor
  leaves = times.0 % (steps.size + 1)
  steps.insert(leaves, "unload {short(weight)} {spot.words}")
  steps.insert(times.1 % (leaves + 1), "load {short(weight)} {spot.words}")
  expect checked(steps.join("\n") + later) == without
}

test "each stage gets the row that it would get as a plan's only one" (
  changes: List<(Change, Bool)>,
) {
  var above = "load 0.3 at 0\nfuel 0.2 in t\n", whole = copy above, on_board = 300
  var expected = List<Text>()
  for (change, is_burn) in changes + [(Change { is_unload: false, weight: 0, spot: :aft }, false)] {
    weight = if change.is_unload { min(change.weight, on_board) } else { change.weight }
    on_board += if change.is_unload { -weight } else { weight }
    line =
      "{if change.is_unload { "unload" } else { "load" }} {short(weight)} {change.spot.words}\n"
    stage = if is_burn { "burn 0.1 from t within e\n" } else { "check e\n" }
    above.add(line)
    whole.add("{line}{stage}")
    expected.push(last_row("{above}{stage}"))
    if is_burn { whole.add("fuel 0.1 in t\n") }
  }

  expect checked(whole).text.lines()[1..].map(row => row.words().list().join(" ")) == expected
}
