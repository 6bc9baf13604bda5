// The warnings that `check` gives, of unloads that leave a position short.
import server/scenarios { CommandResult }
import /src/main { checked, refusal, with_packed }

test "an unload from a position where nothing was loaded gets a warning" with scenarios {
  with_packed("envelopes tables", () => {
    expect checked("""
      load 42600 at 18850
      load 2200 in hold fwd
      load 500 in cabin 11
      unload 500 in cabin 1
      check zero-fuel
      """)
      == CommandResult {
        stdout: """
          envelope   weight kg  CG mm from         to  packed
          zero-fuel  44800.000   18662.350  18663.065  accepted

          """,
        stderr: "warning: line 5: 500.000 kg more has left cabin 1 than was loaded there\n",
      }
  })
}

test "a warning has the whole shortfall at its line, even if it's made up later" with scenarios {
  with_packed("envelopes tables", () => {
    expect checked("""
      load 42600 at 18850
      load 300 in hold aft
      unload 320 in hold aft
      check zero-fuel
      unload 10.5 in hold aft
      load 400 in hold aft
      check zero-fuel
      """)
      == CommandResult {
        stdout: """
          envelope   weight kg  CG mm from         to  packed
          zero-fuel  42580.000   18847.400  18847.406  accepted
          zero-fuel  42969.500   18897.504  18897.591  accepted

          """,
        stderr: """
          warning: line 4: 20.000 kg more has left hold aft than was loaded there
          warning: line 6: 30.500 kg more has left hold aft than was loaded there

          """,
      }
  })
}

table Spot | words: Str {
  t_a      | "in t a"
  t_b      | "in t b"
  u_a      | "in u a"
  arm      | "at 5"
}

type Kilograms = Int where 0 <= it <= 3
data Move { is_unload: Bool, weight: Kilograms, spot: Spot, is_checked: Bool }

test "an unload gets a warning just if it takes weight from a position and leaves it short" (
  moves: List<Move>,
  has_source: Bool,
) with scenarios {
  var steps: List<Text> = ["load 1e6 at 0"], expected = "", held = [0; 4]
  for move in moves {
    steps.push("{if move.is_unload { "unload" } else { "load" }} {move.weight} {move.spot.words}")
    held[Int(move.spot)] += if move.is_unload { -move.weight } else { move.weight }
    missing = -held[Int(move.spot)]
    if move.is_unload and move.weight > 0 and move.spot is not :arm and missing > 0 {
      expected.add("warning: line {steps.size + 1}: {missing}.000 kg more has left ")
      expected.add("{move.spot.words.trim_prefix("in ")} than was loaded there\n")
    }

    if move.is_checked { steps.append(["", "check e"]) }
  }

  sources = if has_source { "twins" } else { "" }
  with_packed("twins", () => {
    expect checked("{steps.join("\n")}\ncheck e", sources).stderr == expected

    // A plan that's refused gets none, even at its last line.
    expect checked("{steps.join("\n")}\ncheck f", sources)
      == refusal("plan: line {steps.size + 2}: there's no such envelope")
  })
}
