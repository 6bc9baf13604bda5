// The plans that `check` refuses, and what it says of each.
import server/scenarios { run_command, write_file }
import /src/files { small_file, small_file_with }
import /src/main { checked, refusal, with_packed }
import /src/samples { flight }

const unknown_line = "expected `load KG at MM`, `load KG in TABLE POSITION`, `unload KG at MM`, `unload KG in TABLE POSITION`, `fuel KG in TANK`, `check ENVELOPE` or `burn KG from TANK within ENVELOPE`"

const unchecked = "a plan has to end with a `check` or a `burn`, and then `end`"

test "a plan with a mistake gets no verdict" with scenarios {
  with_packed("envelopes tables", () => {
    for (steps, reason) in [
      ("", "line 1: {unchecked}"),
      ("load 1 at 1\ncheck takeoff\nload 1 at 1", "line 4: {unchecked}"),
      ("load 1 in cabin", "line 2: {unknown_line}"),
      ("load 1 at 18 500\ncheck takeoff", "line 2: {unknown_line}"),
      ("load 1 in cabin 1 2\ncheck takeoff", "line 2: {unknown_line}"),
      ("load 1 at 1\ncheck zero-fuel takeoff\ncheck takeoff", "line 3: {unknown_line}"),
      ("load -1 at 1", "line 2: a weight can't be negative"),
      ("load -1 in cabin 1", "line 2: a weight can't be negative"),
      ("check takeoff", "line 2: nothing has been loaded"),
      ("load 1 at 1\ncheck landing", "line 3: there's no such envelope"),
      (
        "load 1 at 1\ncheck takeoff\nload 1 in cabin 13\ncheck takeoff",
        "line 4: there's no such table or position",
      ),
      ("load 100000000 at 1\nload 1 at 1\ncheck takeoff", "line 4: the load is over 100000000 kg"),
      (
        "load 1e8 in cabin 1\nload 1 in cabin 13\nload 1 in cabin 1\ncheck takeoff",
        "line 3: there's no such table or position",
      ),
      (
        "load 1e8 in cabin 1\nload 1 in cabin 1\nload 1 in cabin 13\ncheck takeoff",
        "line 5: the load is over 100000000 kg",
      ),
    ] {
      expect checked(steps) == refusal("plan: {reason}")
    }

    write_file("other", small_file())
    expect run_command("check other flight")
      == refusal("flight: it's for NB-180, but the packed file is for X")
    write_file("other", small_file_with(8, 3))
    expect run_command("check other flight")
      == refusal("other: refused: its counts don't agree with its length")
  })
}

test "a plan with a mistake in its fuel gets no verdict" with scenarios {
  with_packed("tanked", () => {
    for (steps, reason) in [
      ("fuel 0 in hold\ncheck flight", "line 2: there's no such tank"),
      ("load 1 in wings 1\ncheck flight", "line 2: there's no such table or position"),
      ("fuel -1 in aux\ncheck flight", "line 2: a weight can't be negative"),
      ("fuel 1 in aux 1\ncheck flight", "line 2: {unknown_line}"),
      ("fuel 0 in aux\ncheck flight", "line 3: nothing has been loaded"),
      ("fuel 1 in aux\ncheck flight\nfuel 1 in aux", "line 4: {unchecked}"),
      (
        "fuel 6000 in aux\ncheck flight\nfuel 500.001 in aux\ncheck flight",
        "line 4: tank aux has room for only 500 kg",
      ),
      (
        "load 100000000 at 1\nfuel 0.001 in aux\ncheck flight",
        "line 4: the load is over 100000000 kg",
      ),
    ] {
      expect checked(steps) == refusal("plan: {reason}")
    }
  })
}

test "a plan with a mistake in a burn gets no verdict" with scenarios {
  with_packed("tanked", () => {
    loaded = "load 50000 at 18900\n"
    for (steps, reason) in [
      ("{loaded}burn 0 from hold within flight", "line 3: there's no such tank"),
      ("{loaded}burn 0 from aux within landing", "line 3: there's no such envelope"),
      ("{loaded}burn -1 from aux within flight", "line 3: a weight can't be negative"),
      ("{loaded}burn 0 from aux", "line 3: {unknown_line}"),
      ("{loaded}burn 0 from aux within flight 1", "line 3: {unknown_line}"),
      ("{loaded}burn 0 from aux within flight\nfuel 1 in aux", "line 4: {unchecked}"),
      ("{loaded}burn 0.001 from aux within flight", "line 3: tank aux holds only 0 kg"),
      (
        "{loaded}fuel 9000 in wings\nburn 1000 from wings within flight\nfuel 4480.501 in wings\ncheck flight",
        "line 5: tank wings has room for only 4480.5 kg",
      ),
      (
        "{loaded}fuel 5000 in wings\nfuel 2000 in aux\nburn 1500 from aux within flight\nburn 500.001 from aux within flight",
        "line 6: tank aux holds only 500 kg",
      ),
      (
        "fuel 9 in aux\nburn 9 from aux within flight",
        "line 3: the burn leaves no weight on board",
      ),
      (
        "load 100000000 at 1\nfuel 1 in aux\nburn 1 from aux within flight",
        "line 4: the load is over 100000000 kg",
      ),
    ] {
      expect checked(steps) == refusal("plan: {reason}")
    }
  })
}

test "a plan with a mistake in an unload gets no verdict" with scenarios {
  sources = each("", "seated")
  with_packed("seated", () => {
    (empty, crew) = ("load 770 at 1000\n", "load 160 in seats front\n")
    unknown = "there's no such table or position"
    for (steps, reason) in [
      (
        "{empty}fuel 100 in wings\ncheck normal\nunload 770.001 at 1000\n{empty}check normal",
        "line 5: only 770 kg is on board, not counting fuel",
      ),
      (
        "{empty}unload 700 at 1\nunload 71 in kit raft\ncheck normal",
        "line 4: only 70 kg is on board, not counting fuel",
      ),
      (
        "{empty}{crew}unload -80 in seats front\ncheck normal",
        "line 4: a weight can't be negative",
      ),
      ("{empty}unload -1 at 1\ncheck normal", "line 3: a weight can't be negative"),
      ("{empty}{crew}check normal\nunload 80 in seats front", "line 5: {unchecked}"),
      ("{empty}check normal\nunload 0 at 1", "line 4: {unchecked}"),
      ("{empty}unload 1 in seats\ncheck normal", "line 3: {unknown_line}"),
      ("{empty}unload 1 at 1 1\ncheck normal", "line 3: {unknown_line}"),
      ("{empty}unload 0 in seats roof\ncheck normal", "line 3: {unknown}"),
      ("{empty}{crew}{crew}unload 1 in wings front\ncheck normal", "line 5: {unknown}"),
      ("{empty}load 1 in kit tent\nunload 1 in kit tent\ncheck normal", "line 3: {unknown}"),
      ("{empty}load 1e8 at 1\nunload 770 in kit tent\ncheck normal", "line 4: {unknown}"),
      ("{empty}unload 770 at 900\ncheck normal", "line 4: nothing is left on board"),
      (
        "{empty}unload 770 at 900\nfuel 9 in wings\nburn 9 from wings within normal",
        "line 5: the burn leaves no weight on board",
      ),
      (
        "{empty}load 1e8 at 1\nunload 769.999 at 1\ncheck normal",
        "line 5: the load is over 100000000 kg",
      ),
    ] {
      expect checked(steps, sources) == refusal("plan: {reason}")
    }
  })
}

test "a stage with no weight says whether any was taken off above it" with scenarios {
  with_packed("arms limits", () => {
    (on, off) = ("load 770 at 1000\ncheck normal\n", "unload 770 at 1000\ncheck normal")
    for (steps, reason) in [
      ("{on}{off}", "line 5: nothing is left on board"),
      ("check normal\n{on}{off}", "line 2: nothing has been loaded"),
      ("unload 0 at 1000\ncheck normal", "line 3: nothing has been loaded"),
    ] {
      expect checked(steps) == refusal("plan: {reason}")
    }
  })
}

test "of a stage's mistakes, the same one is always reported" with scenarios {
  sources = each("", "limits arms")
  with_packed("arms limits", () => {
    heavy = "load 100000000 at 1000\nload 1 in aux front\nload 1 in aux roof\n"
    for (steps, reason) in [
      ("{heavy}check normal", "line 5: the load is over 100000000 kg"),
      ("{heavy}check normal\nunload 1 at 1\ncheck normal", "line 5: the load is over 100000000 kg"),
      ("{heavy}unload 1 at 1\ncheck normal", "line 4: there's no such table or position"),
      ("{heavy}check landing", "line 5: there's no such envelope"),
    ] {
      expect checked(steps, sources) == refusal("plan: {reason}")
    }
  })
}

test "a plan for a variant of the aircraft gets no verdict" with scenarios {
  with_packed("envelopes tables", () => {
    for name in ["NB-18", "NB-180F", "nb-180"] {
      write_file("plan", flight.replace("NB-180", name))
      expect run_command("check packed plan")
        == refusal("plan: it's for {name}, but the packed file is for NB-180")
    }
  })
}

test "a comment that ends in a lone CR doesn't hide the load below it" with scenarios {
  with_packed("envelopes tables", () => {
    expect checked("load 60000 at 19000\n# Cargo\rload 30000 at 19000\ncheck takeoff")
      == refusal("plan: line 3: a line has to end with LF or CR LF")
  })
}

test "a plan that goes on after its end gets no verdict" with scenarios {
  with_packed("trainer", () => {
    first = "aircraft Trainer\nload 770 at 1000\ncheck normal\nend\n"
    write_file("plan", "{first}load 900 at 1000\ncheck normal\nend\n")
    expect run_command("check packed plan")
      == refusal("plan: line 5: only comments may follow `end`")
  })
}
