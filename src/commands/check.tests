// The rows that `check` prints, for loads, then fuel and burns, and then unloads.
import server/scenarios { CommandResult, run_command, write_file }
import /src/main { checked, refusal, with_packed }
import /src/samples { envelopes, trainer_shifts }

test "check gives a verdict for each stage, and one rejection fails the plan" with scenarios {
  with_packed("envelopes tables", () => {
    expect run_command("check packed flight").exit_code == 0

    steps = "load 63000 at 19000\ncheck zero-fuel\nload 1000.5 at 18000\ncheck takeoff"
    expect checked(steps) == CommandResult {
      exit_code: 1,
      stdout: """
        envelope   weight kg  CG mm from         to  packed
        zero-fuel  63000.000   19000.000  19000.000  REJECTED
        takeoff    64000.500   18984.367  18984.368  accepted

        """,
    }
  })
}

test "with the sources, check prints the comparison and both verdicts" with scenarios {
  with_packed("envelopes tables", () => {
    // The original's maximum weight is just above the packed envelope's.
    shifts = run_command("compare packed envelopes tables").stdout
    expect checked("load 78000 at 19100\ncheck takeoff", "envelopes tables") == CommandResult {
      exit_code: 1,
      stdout: """
        {shifts}
        envelope  weight kg  CG mm from         to  packed    original CG mm  original
        takeoff   78000.000   19100.000  19100.000  REJECTED       19100.000  accepted

        """,
    }

    expect run_command("check packed flight envelopes tables").exit_code == 0
    write_file("lighter", envelopes.replace("78000", "77000"))
    expect run_command("check packed flight lighter tables").exit_code == 1
  })
}

test "the packed maximum weight is accepted, and the original's isn't" with scenarios {
  with_packed("arms limits", () => {
    steps = "load 1156.992 at 1100\ncheck normal\nload 0.008 at 1100\ncheck normal"
    expect checked(steps, "limits arms") == CommandResult {
      exit_code: 1,
      stdout: """
        {trainer_shifts}
        envelope  weight kg  CG mm from        to  packed    original CG mm  original
        normal     1156.992    1100.000  1100.000  accepted        1100.000  accepted
        normal     1157.000    1100.000  1100.000  REJECTED        1100.000  accepted

        """,
    }
  })
}

test "a plan's numbers may be padded, but are never rounded" with scenarios {
  with_packed("trainer", () => {
    steps = "load 770.00000 at 1.0005e3\nload 30 in seats end\ncheck normal"
    expect checked(steps) == CommandResult {
      stdout: """
        envelope  weight kg  CG mm from        to  packed
        normal      800.000    1032.487  1032.525  accepted

        """,
    }

    expect checked(steps.replace("load 30", "load 1.234567e2")) == refusal(
      "plan: line 3: expected a number from -100000000 to 100000000 with at most 3 decimal places, not 1.234567e2"
    )
  })
}

test "fuel adds to what a tank holds, and is weighed as a whole" with scenarios {
  with_packed("tanked", () => {
    result = checked(
      """
        load 42000 at 18440
        fuel 3000 in wings
        check flight
        fuel 0 in aux
        fuel 9480.5 in wings
        check flight
        """,
      "tanked",
    )
    expect result.exit_code == 0 and result.stdout.ends_with("""
      envelope  weight kg  CG mm from         to  packed    original CG mm  original
      flight    45000.000   18470.631  18470.698  accepted       18470.667  accepted
      flight    54480.500   18504.028  18504.258  accepted       18504.143  accepted

      """)
  })
}

test "a burn shows its end, and the plan goes on from there" with scenarios {
  with_packed("tanked", () => {
    expect checked("""
      load 50550 at 18650
      load 2400 in hold aft
      fuel 9000 in wings
      fuel 3480.5 in wings
      fuel 2000 in aux
      check flight
      burn 0 from aux within flight
      burn 2000 from aux within flight
      burn 9750.25 from wings within flight
      fuel 3000 in wings
      load 300 in hold fwd
      check flight
      """)
      == CommandResult {
        stdout: """
          envelope       weight kg  CG mm from         to  packed
          flight         67430.500   18910.483  18911.084  accepted
          flight (burn)  67430.500   18910.483  18911.084  accepted
          flight (burn)  65430.500   18873.228  18873.786  accepted
          flight (burn)  55680.250   18908.972  18909.453  accepted
          flight         58980.250   18831.275  18831.831  accepted

          """,
      }
  })
}

test "a burn that dips outside at a level shows its first rejected gram" with scenarios {
  with_packed("tanked", () => {
    shifts = run_command("compare packed tanked").stdout
    expect checked(
      """
        load 42000 at 18440
        fuel 12480.5 in wings
        check flight
        burn 9480.5 from wings within flight
        check flight
        burn 3000 from wings within flight
        """,
      "tanked",
    )
      == CommandResult {
        exit_code: 1,
        stdout: """
          {shifts}
          envelope       weight kg  CG mm from         to  packed    original CG mm  original
          flight         54480.500   18504.028  18504.258  accepted       18504.143  accepted
          flight (burn)  50620.175   18430.463  18430.635  REJECTED       18430.561  REJECTED
          flight         45000.000   18470.631  18470.698  accepted       18470.667  accepted
          flight (burn)  42000.000   18440.000  18440.000  accepted       18440.000  accepted

          """,
      }
  })
}

test "so does one that curves across a limit between two levels" with scenarios {
  with_packed("tanked", () => {
    expect checked("""
      load 44000 at 19289
      fuel 6500 in aux
      check flight
      burn 6500 from aux within flight
      check flight
      """)
      == CommandResult {
        exit_code: 1,
        stdout: """
          envelope       weight kg  CG mm from         to  packed
          flight         50500.000   19397.157  19397.416  accepted
          flight (burn)  50236.049   19393.311  19393.560  REJECTED
          flight         44000.000   19289.000  19289.000  accepted

          """,
      }
  })
}

test "fuel that's been burned doesn't count toward the limit on a plan's total" with scenarios {
  with_packed("tanked", () => {
    round = "fuel 6000 in aux\nburn 6000 from aux within flight\n"
    result = checked("load 99994000 at 1\n{round}{round}load 6000 at 1\ncheck flight")
    expect result.exit_code == 1 and result.stdout.count("100000000.000") == 3
  })
}

test "the README's flight is accepted" with scenarios {
  with_packed("envelopes tables tanks", () => {
    expect run_command("check packed trip") == CommandResult {
      stdout: """
        envelope        weight kg  CG mm from         to  packed
        zero-fuel       45660.000   18657.273  18657.944  accepted
        takeoff         59660.000   18619.915  18620.663  accepted
        takeoff (burn)  57660.000   18663.980  18664.720  accepted
        takeoff (burn)  48160.000   18669.845  18670.534  accepted

        """,
    }
  })
}

test "an unload counts for the stages below it, and may take off part of a load" with scenarios {
  with_packed("seated", () => {
    expect checked("""
      load 770 at 1000
      load 80 in seats front
      load 160 in seats rear
      load 70 in hold aft
      fuel 70 in wings
      check normal
      unload 30.5 in hold aft
      check normal
      """)
      == CommandResult {
        exit_code: 1,
        stdout: """
          envelope  weight kg  CG mm from        to  packed
          normal     1150.000    1212.020  1212.351  REJECTED
          normal     1119.500    1179.314  1179.627  accepted

          """,
      }
  })
}

test "a flight with a stop keeps its fuel, and the original counts the unloads too" with scenarios {
  with_packed("seated", () => {
    shifts = run_command("compare packed seated").stdout
    expect checked(
      """
        load 770 at 1000
        load 80 in seats front
        load 150 in seats rear
        load 20 in hold aft
        fuel 120 in wings
        burn 70 from wings within normal
        unload 150 in seats rear
        unload 20 in hold aft
        load 75 in seats front
        fuel 40 in wings
        burn 60 from wings within normal
        """,
      "seated",
    )
      == CommandResult {
        stdout: """
          {shifts}
          envelope       weight kg  CG mm from        to  packed    original CG mm  original
          normal (burn)   1070.000    1149.911  1150.192  accepted        1150.056  accepted
          normal (burn)    955.000     995.824   996.019  accepted         995.916  accepted

          """,
      }
  })
}

test "loads that have left leave no trace in the range" with scenarios {
  with_packed("seated", () => {
    expect checked("""
      load 770 at 1000
      load 160 in seats front
      check normal
      load 70 in seats rear
      load 15 in seats rear
      load 12 at 3000
      unload 0 in hold aft
      check normal
      unload 85 in seats rear
      unload 12 at 3000
      check normal
      """)
      == CommandResult {
        stdout: """
          envelope  weight kg  CG mm from        to  packed
          normal      930.000     989.596   989.769  accepted
          normal     1027.000    1084.584  1084.824  accepted
          normal      930.000     989.596   989.769  accepted

          """,
      }
  })
}

test "an unload needn't match a load" with scenarios {
  with_packed("seated", () => {
    expect checked("""
      load 770 at 1000
      load 160 in seats front
      unload 14 in kit raft
      check normal
      unload 25 at 2900
      check normal
      """)
      == CommandResult {
        stdout: """
          envelope  weight kg  CG mm from       to  packed
          normal      916.000     968.040  968.216  accepted
          normal      891.000     913.832  914.013  accepted

          """,
        stderr: "warning: line 4: 14.000 kg more has left kit raft than was loaded there\n",
      }
  })
}

test "a moment that's too large for a band still counts its tolerances and fuel" with scenarios {
  with_packed("arms limits", () => {
    moved = "load 1e8 at 1e8\nunload 1e8 at 0\n".repeat(31)
    rest = "load 2 in aux front\nfuel 100 in aux\ncheck normal\nburn 50 from aux within normal"
    expect checked("{moved}{rest}") == CommandResult {
      exit_code: 1,
      stdout: """
        envelope       weight kg            CG mm from                    to  packed
        normal           102.000  3039215686275710.811  3039215686275711.812  REJECTED
        normal (burn)    102.000  3039215686275710.811  3039215686275711.812  REJECTED

        """,
    }
  })
}

test "the example of a flight with a stop is accepted" with scenarios {
  with_packed("envelopes tables tanks", () => {
    expect run_command("check packed stop") == CommandResult {
      stdout: """
        envelope        weight kg  CG mm from         to  packed
        takeoff (burn)  53160.000   18612.495  18613.213  accepted
        takeoff         51595.000   18656.062  18656.507  accepted
        takeoff (burn)  46595.000   18720.014  18720.399  accepted

        """,
    }
  })
}
