// What `compare` prints, and its exit codes.
import server/scenarios { CommandResult, run_command, write_file }
import /src/main { refusal, with_packed }
import /src/samples { envelopes, tanked, trainer_arms, trainer_limits, trainer_shifts }

test "compare shows envelopes, tables and then tanks, and says which have changed" with scenarios {
  with_packed("arms limits", () => {
    expect run_command("compare packed limits arms") == CommandResult { stdout: trainer_shifts }

    write_file("lighter", trainer_limits.replace("1157", "1150"))
    write_file("moved", trainer_arms.replace("1854", "1855"))
    expect run_command("compare packed lighter moved") == CommandResult {
      exit_code: 1,
      stdout: trainer_shifts
        .replace("inside the original", "NOT an inward rounding of the original")
        .replace("1157.000   1156.992    -0.008", "1150.000   1156.992    +6.992")
        .replace("table aux: within", "table aux: NOT within")
        .replace("1854.000   1853.952    -0.048", "1855.000   1853.952    -1.048"),
    }
  })
}

test "compare shows the tanks in the sources' order, and needs the same levels" with scenarios {
  with_packed("tanked", () => {
    shifts = run_command("compare packed tanked")
    expect shifts.exit_code == 0 and shifts.stdout.ends_with("""
      aft         24380.000  24379.392    -0.608

      tank wings: within the recorded tolerance of 0.5 mm
       level kg  original mm  packed mm  shift mm
       4000.000    18900.000  18899.968    -0.032
       8000.000    18300.500  18300.416    -0.084
      12480.500    18720.000  18720.000     0.000

      tank aux: within the recorded tolerance of 1 mm
      level kg  original mm  packed mm  shift mm
      6500.000    20130.300  20130.304    +0.004

      """)

    write_file("other", tanked.replace("level 8000", "level 8000.001"))
    expect run_command("compare packed other")
      == refusal("packed: it wasn't packed from these sources: they differ in tank wings")
    write_file("other", tanked.replace("18300.5", "18301"))
    expect run_command("compare packed other").exit_code == 1
  })
}

test "compare's exit code says whether the file still agrees with its sources" with scenarios {
  with_packed("envelopes tables", () => {
    expect run_command("compare packed tables envelopes").exit_code == 0
    write_file("lighter", envelopes.replace("78000", "77000"))
    expect run_command("compare packed tables lighter").exit_code == 1
    expect run_command("compare packed envelopes") == refusal(
      "packed: it wasn't packed from these sources: they differ in the number of envelopes and tables"
    )
  })
}
