// These tests run the real main on a simulated machine.
import codec
import server/scenarios {
  CommandResult, check_all_or_nothing, check_concurrent, read_file, read_file_bytes, run_command,
  write_file,
}
import ./files { small_file, small_file_with, small_source }
import ./samples {
  envelopes, flight, stop, tables, tanked, tanks, trainer, trainer_arms, trainer_limits,
  trainer_shifts, trip,
}

fn with_tool(scene: fn()) {
  scenarios.run(main, autostart: false, files: samples.all(), scene)
}

// Packs some of the samples into the file `packed`, before the scene.
fn with_packed(sources: Str, scene: fn()) {
  with_tool(() => {
    packing = run_command("pack {sources} -o packed")
    expect packing.exit_code == 0 and packing.stdout == ""
    scene()
  })
}

// Checks a plan against `packed`. Its steps begin on line 2, below the name of that file's
// aircraft.
fn checked(steps: Str, sources: Str = "") -> CommandResult {
  bytes = read_file_bytes("packed") else panic("something has been packed")
  write_file("plan", "aircraft {image.open(bytes).aircraft().utf8_lossy()}\n{steps}\nend\n")
  run_command("check packed plan {sources}".trim())
}

fn refusal(message: Str) -> CommandResult {
  CommandResult { exit_code: 2, stderr: "envtab: {message}\n" }
}

test "pack writes one file from its sources" with scenarios {
  with_tool(() => {
    expect run_command("pack envelopes tables -o out")
      == CommandResult { stderr: "NB-180: 2 envelopes and 3 tables in 260 bytes\n" }
    write_file("galleys", "aircraft NB-180\ntable galley tolerance 1\nposition G1 5200\nend")
    expect run_command("pack envelopes tables galleys -o out")
      == CommandResult { stderr: "NB-180: 2 envelopes and 4 tables in 282 bytes\n" }
    expect run_command("pack small -o out").exit_code == 0
    expect read_file_bytes("out") == small_file()
  })
}

test "pack's summary counts each kind of thing, and the bytes" with scenarios {
  (sources, summary) = each(
    ("trainer", "Trainer: 1 envelope and 1 table in 86 bytes"),
    ("tanked", "NB-180: 1 envelope, 1 table and 2 tanks in 158 bytes"),
    ("arms limits", "Trainer: 1 envelope, 1 table and 1 tank in 126 bytes"),
  )

  with_tool(() => {
    expect run_command("pack {sources} -o out") == CommandResult { stderr: "{summary}\n" }
  })
}

// What the examples packed to before sources had an `end`.
const packed_examples = """
  50454e5601000401050006004e422d31383001000a00040006007a65726f2d6675656c00f141873c03bac4a7
  03ba0827093a2028093a16a6383328a769aab3a60100080004000a0074616b656f666600de42863cdbbc23a8
  dbbc5422d1b88c237c242c28943bbd27dc3c2625dc3c8995dd3a4ca625350fa765b423a80200060004000c00
  636162696e00793ce20c31000fb9320023b8330070b6340098b4350082b136004eab37006c2b38008a313900
  9c343130733631312538313211390200040006000300686f6c64b73ce20c667764005ab86166740064346275
  6c6b5b3802000400080002006675656c4c3cf40163656e74657221a977696e67730052297355bb54
  """

test "the examples pack to the bytes that they always have" with scenarios {
  with_packed("envelopes tables", () => {
    expect read_file_bytes("packed") == codec.from_hex(packed_examples.replace("\n", ""))
  })
}

test "pack says what's wrong, and writes nothing" with scenarios {
  with_tool(() => {
    write_file("bad", "aircraft NB-180\nenvelope e\nvertex 1\nend")
    expect run_command("pack tables bad -o out") == refusal("bad: line 3: expected `vertex KG MM`")
    expect run_command("pack tables -o out") == refusal("the sources have no envelope")
    expect run_command("pack tables tables -o out")
      == refusal("tables: an earlier source has table cabin too")
    expect run_command("pack envelopes envelopes -o out")
      == refusal("envelopes: an earlier source has envelope zero-fuel too")
    expect run_command("pack envelopes small -o out")
      == refusal("small: it's for X, and an earlier source is for another aircraft")

    write_file("bad", "aircraft NB-180\ntable t tolerance 1 origin 0\nposition far 20000\nend")
    expect run_command("pack envelopes bad -o out") == refusal(
      "table t needs a tolerance of 4.864 mm for position far: raise it, or split the table"
    )
    write_file(
      "bad",
      "aircraft X\nenvelope e origin 0 0\nvertex 50000 9\nvertex 50001 8\nvertex 50001 9\nend",
    )
    expect run_command("pack bad -o out") == refusal(
      "envelope e has detail near 50000 kg, 9 mm that's too fine to round inward in 16 bits: try leaving out its `origin`"
    )

    expect run_command("pack missing -o out") == refusal("missing: no such file or folder")
    expect run_command("pack -o out").exit_code == 2
    expect read_file_bytes("out") is none
  })
}

// The first corner is listed twice, which makes a tiny spike.
const spiked = """
  aircraft NB-180
  envelope takeoff
  vertex 37230 18430
  vertex 37229.993 18429.6
  vertex 37230 19180
  vertex 57900 19520
  vertex 78000 19310
  vertex 78000 18950
  vertex 53000 18430
  end
  """

test "pack warns of a vertex that moves far, and still writes the file" with scenarios {
  with_tool(() => {
    write_file("spiked", spiked)
    expect run_command("pack spiked -o out") == CommandResult {
      stderr: """
        warning: envelope takeoff: the vertex at 37230.000 kg, 18430.000 mm moved far, by +10.832 kg and +619.024 mm
        warning: envelope takeoff: the vertex at 37229.993 kg, 18429.600 mm moved far, by +10.839 kg and +619.424 mm
        NB-180: 1 envelope and 0 tables in 70 bytes

        """,
    }

    expect run_command("compare out spiked").exit_code == 0
  })
}

test "warnings come in compare's order, and each envelope has its own span" with scenarios {
  with_tool(() => {
    write_file("spiked", spiked)

    // This is listed clockwise, and is so far from its origin that its floats are 32.768 kg apart.
    write_file(
      "coarse",
      "aircraft NB-180\nenvelope narrow origin 0 0\nvertex 50010 1\nvertex 50520 1"
        + "\nvertex 50520 2\nvertex 50010 2\nend",
    )
    printed = run_command("pack spiked coarse -o out").stderr.lines().map(line => Text(line))
    expect printed.size == 7 and printed[..2].all(line => line.contains("takeoff"))
    expect printed[2..6].map(line => line.trim_prefix("warning: envelope narrow: the vertex at "))
      == [
        "50010.000 kg, 1.000 mm moved far, by +26.736 kg and 0.000 mm",
        "50010.000 kg, 2.000 mm moved far, by +26.736 kg and 0.000 mm",
        "50520.000 kg, 2.000 mm moved far, by -24.512 kg and 0.000 mm",
        "50520.000 kg, 1.000 mm moved far, by -24.512 kg and 0.000 mm",
      ]
  })
}

test "pack writes over none of its sources" with scenarios {
  with_tool(() => {
    for (sources, out) in [
      ("small", "./small"),
      ("envelopes tables", "envelopes"),
      ("envelopes tables", "tables"),
    ] {
      expect run_command("pack {sources} -o {out}") == refusal("{out}: it's one of the sources")
    }

    expect read_file("small") == small_source
    expect read_file("envelopes") == envelopes and read_file("tables") == tables
  })
}

const not_packed = "it isn't a packed file, so it won't be replaced"

test "a source that's taken for the output is left as it was" with scenarios {
  with_tool(() => {
    expect run_command("pack -o tables envelopes") == refusal("tables: {not_packed}")
    expect run_command("pack -o envelopes tables") == refusal("envelopes: {not_packed}")
    expect read_file("envelopes") == envelopes and read_file("tables") == tables
  })
}

test "an empty file or a damaged packed one is replaced" with scenarios {
  with_tool(() => {
    write_file("out", each("", "PENV", "PENV, cut short"))
    expect run_command("pack small -o out").exit_code == 0
    expect read_file_bytes("out") == small_file()
  })
}

type Start = Int where 0 <= it <= 4

test "a file is replaced just if it's empty, or begins as a packed one does" (
  start: Start,
  rest: List<u8>,
) with scenarios {
  held = concat(["PENV"[..start], rest])
  with_tool(() => {
    write_file("out", held)
    result = run_command("pack small -o out")
    if held is [] | ['P', 'E', 'N', 'V', ..] {
      expect result.exit_code == 0 and read_file_bytes("out") == small_file()
    } else {
      expect result == refusal("out: {not_packed}") and read_file_bytes("out") == held
    }
  })
}

test "unpacking and repacking gives back the same bytes" with scenarios {
  with_tool(() => {
    expect run_command("pack tables envelopes -o first").exit_code == 0
    write_file("unpacked", run_command("unpack first").stdout)
    expect run_command("pack unpacked -o second").exit_code == 0
    expect read_file_bytes("first") == read_file_bytes("second")
  })
}

test "a damaged file is refused, and none of it is printed" with scenarios {
  with_tool(() => {
    for (bytes, reason) in [
      (copy small_source.bytes, "it isn't a packed envelope file"),
      (small_file_with(4, 2), "its version isn't 1"),
      (small_file() + [0], "its length isn't the one that its header gives"),
      (small_file_with(8, 1), "its counts don't agree with its length"),
      (small_file_with(36, 0x8004), "no source packs to these bytes"),
    ] {
      write_file("bad", bytes)
      expect run_command("unpack bad") == refusal("bad: refused: {reason}")
    }
  })
}

test "check gives a verdict for each stage, and one rejection fails the plan" with scenarios {
  with_packed("envelopes tables", () => {
    expect run_command("check packed flight").exit_code == 0

    steps = "load 63000 at 19000\ncheck zero-fuel\nload 1000.5 at 18000\ncheck takeoff"
    expect checked(steps) == CommandResult {
      exit_code: 1,
      stdout: """
        envelope   weight kg  CG mm from         to  packed
        zero-fuel  63000.000   19000.000  19000.000  REJECTED
        takeoff    64000.500   18984.367  18984.368  accepted

        """,
    }
  })
}

const unknown_line = "expected `load KG at MM`, `load KG in TABLE POSITION`, `unload KG at MM`, `unload KG in TABLE POSITION`, `fuel KG in TANK`, `check ENVELOPE` or `burn KG from TANK within ENVELOPE`"

const unchecked = "a plan has to end with a `check` or a `burn`, and then `end`"

test "a plan with a mistake gets no verdict" with scenarios {
  with_packed("envelopes tables", () => {
    for (steps, reason) in [
      ("", "line 1: {unchecked}"),
      ("load 1 at 1\ncheck takeoff\nload 1 at 1", "line 4: {unchecked}"),
      ("load 1 in cabin", "line 2: {unknown_line}"),
      ("load 1 at 18 500\ncheck takeoff", "line 2: {unknown_line}"),
      ("load 1 in cabin 1 2\ncheck takeoff", "line 2: {unknown_line}"),
      ("load 1 at 1\ncheck zero-fuel takeoff\ncheck takeoff", "line 3: {unknown_line}"),
      ("load -1 at 1", "line 2: a weight can't be negative"),
      ("load -1 in cabin 1", "line 2: a weight can't be negative"),
      ("check takeoff", "line 2: nothing has been loaded"),
      ("load 1 at 1\ncheck landing", "line 3: there's no such envelope"),
      (
        "load 1 at 1\ncheck takeoff\nload 1 in cabin 13\ncheck takeoff",
        "line 4: there's no such table or position",
      ),
      ("load 100000000 at 1\nload 1 at 1\ncheck takeoff", "line 4: the load is over 100000000 kg"),
      (
        "load 1e8 in cabin 1\nload 1 in cabin 13\nload 1 in cabin 1\ncheck takeoff",
        "line 3: there's no such table or position",
      ),
      (
        "load 1e8 in cabin 1\nload 1 in cabin 1\nload 1 in cabin 13\ncheck takeoff",
        "line 5: the load is over 100000000 kg",
      ),
    ] {
      expect checked(steps) == refusal("plan: {reason}")
    }

    write_file("other", small_file())
    expect run_command("check other flight")
      == refusal("flight: it's for NB-180, but the packed file is for X")
    write_file("other", small_file_with(8, 3))
    expect run_command("check other flight")
      == refusal("other: refused: its counts don't agree with its length")
  })
}

test "a comment that ends in a lone CR doesn't hide the load below it" with scenarios {
  with_packed("envelopes tables", () => {
    expect checked("load 60000 at 19000\n# Cargo\rload 30000 at 19000\ncheck takeoff")
      == refusal("plan: line 3: a line has to end with LF or CR LF")
  })
}

const cut_short = "the file may be cut short: if it's whole, add `end` as its last line"

test "a source that's cut in its last number isn't packed" with scenarios {
  with_tool(() => {
    write_file("cut", "{envelopes.cut_last_text("18430").0}184")
    expect run_command("pack cut -o out") == refusal("cut: line 23: {cut_short}")
    expect read_file_bytes("out") is none
  })
}

test "a plan that's cut after a check gets no verdict" with scenarios {
  with_packed("envelopes tables", () => {
    write_file("cut", flight.cut_text("load 12000").0)
    expect run_command("check packed cut") == refusal("cut: line 11: {cut_short}")
  })
}

test "wherever a file is cut, every command that reads it says so and does nothing" with scenarios {
  set_time_limit(120s)
  (example, sources, arguments) = each(
    (envelopes, "envelopes tables", "pack tables cut -o out"),
    (tables, "envelopes tables", "pack cut envelopes -o out"),
    (tanks, "envelopes tables", "pack envelopes cut -o out"),
    (envelopes, "envelopes tables", "compare packed cut tables"),
    (envelopes, "envelopes tables", "check packed flight tables cut"),
    (flight, "envelopes tables", "check packed cut"),
    (trip, "envelopes tables tanks", "check packed cut"),
    (stop, "envelopes tables tanks", "check packed cut"),
  )

  // Some cuts fall inside a character or a CR LF, and each loses at least part of the last word.
  whole = "# Révision 3\r\n{example.trim()}"
  with_packed(sources, () => {
    for size in reverse 0..whole.size {
      write_file("cut", whole.bytes[..size])
      result = run_command(arguments)
      expect result.exit_code == 2 and result.stdout == "" and read_file_bytes("out") is none
      expect result.stderr.starts_with("envtab: cut: ") and result.stderr.contains("cut short")
    }

    write_file("cut", whole)
    expect run_command(arguments).exit_code == 0
  })
}

test "a file in another encoding isn't taken for one that was cut" with scenarios {
  with_tool(() => {
    write_file("latin", concat([small_source, "# V", [0xe9], "rifi", [0xe9]]))
    expect run_command("pack latin -o out") == refusal("latin: it isn't UTF-8 text")
  })
}

test "unpack prints the end directly under the last row" with scenarios {
  with_packed("trainer", () => {
    expect run_command("unpack packed") == CommandResult {
      stdout: """
        aircraft Trainer

        envelope normal origin 918.016 1044.992
          vertex 680.064 889.088
          vertex 680.064 1200.896
          vertex 1156.992 1200.896
          vertex 1156.992 1041
          vertex 884.992 889.088

        table seats tolerance 0.5 origin 1853.44
          position end 1854
        end

        """,
    }
  })
}

test "a plan's numbers may be padded, but are never rounded" with scenarios {
  with_packed("trainer", () => {
    steps = "load 770.00000 at 1.0005e3\nload 30 in seats end\ncheck normal"
    expect checked(steps) == CommandResult {
      stdout: """
        envelope  weight kg  CG mm from        to  packed
        normal      800.000    1032.487  1032.525  accepted

        """,
    }

    expect checked(steps.replace("load 30", "load 1.234567e2")) == refusal(
      "plan: line 3: expected a number from -100000000 to 100000000 with at most 3 decimal places, not 1.234567e2"
    )
  })
}

test "a file without its end is refused, even if nothing else is wrong with it" with scenarios {
  with_packed("trainer", () => {
    before = read_file_bytes("packed")
    write_file("cut", trainer.cut_text("9\ntable").0)
    expect run_command("pack cut -o packed") == refusal("cut: line 7: {cut_short}")
    expect read_file_bytes("packed") == before

    write_file("plan", "aircraft Trainer\nload 770 at 1000\ncheck normal\n")
    expect run_command("check packed plan") == refusal("plan: line 3: {cut_short}")
  })
}

test "a plan that goes on after its end gets no verdict" with scenarios {
  with_packed("trainer", () => {
    first = "aircraft Trainer\nload 770 at 1000\ncheck normal\nend\n"
    write_file("plan", "{first}load 900 at 1000\ncheck normal\nend\n")
    expect run_command("check packed plan")
      == refusal("plan: line 5: only comments may follow `end`")
  })
}

test "a plan for a variant of the aircraft gets no verdict" with scenarios {
  with_packed("envelopes tables", () => {
    for name in ["NB-18", "NB-180F", "nb-180"] {
      write_file("plan", flight.replace("NB-180", name))
      expect run_command("check packed plan")
        == refusal("plan: it's for {name}, but the packed file is for NB-180")
    }
  })
}

test "compare's exit code says whether the file still agrees with its sources" with scenarios {
  with_packed("envelopes tables", () => {
    expect run_command("compare packed tables envelopes").exit_code == 0
    write_file("lighter", envelopes.replace("78000", "77000"))
    expect run_command("compare packed tables lighter").exit_code == 1
    expect run_command("compare packed envelopes") == refusal(
      "packed: it wasn't packed from these sources: they differ in the number of envelopes and tables"
    )
  })
}

test "with the sources, check prints the comparison and both verdicts" with scenarios {
  with_packed("envelopes tables", () => {
    // The original's maximum weight is just above the packed envelope's.
    shifts = run_command("compare packed envelopes tables").stdout
    expect checked("load 78000 at 19100\ncheck takeoff", "envelopes tables") == CommandResult {
      exit_code: 1,
      stdout: """
        {shifts}
        envelope  weight kg  CG mm from         to  packed    original CG mm  original
        takeoff   78000.000   19100.000  19100.000  REJECTED       19100.000  accepted

        """,
    }

    expect run_command("check packed flight envelopes tables").exit_code == 0
    write_file("lighter", envelopes.replace("78000", "77000"))
    expect run_command("check packed flight lighter tables").exit_code == 1
  })
}

test "whatever fails, the packed file is the old one or the new one" with scenarios {
  with_tool(() => {
    write_file("out", small_file())
    check_all_or_nothing("pack envelopes -o out")
  })
}

table Concurrent | arguments: Str {
  pack_small     | "pack small -o out"
  pack_large     | "pack envelopes -o out"
  unpack         | "unpack out"
}

test "two commands at once act as if one ran after the other" (
  first: Concurrent,
  second: Concurrent,
) with scenarios {
  with_tool(() => check_concurrent(first.arguments, second.arguments))
}

test "unpack prints the tanks after the tables" with scenarios {
  with_packed("tanked", () => {
    expect run_command("unpack packed") == CommandResult {
      stdout: """
        aircraft NB-180

        envelope flight origin 57606.144 18972.672
          vertex 37240.832 18430.464
          vertex 37240.832 19180.032
          vertex 57900.032 19519.488
          vertex 77987.84 19310.08
          vertex 77987.84 18950
          vertex 52998.144 18430.464

        table hold tolerance 5 origin 17514.496
          position fwd 10649.6
          position aft 24379.392

        tank wings tolerance 0.5 origin 18595.84
          level 4000 18899.968
          level 8000 18300.416
          level 12480.5 18720

        tank aux tolerance 1 origin 19988.48
          level 6500 20130.304
        end

        """,
    }
  })
}

test "pack says what's wrong with a tank" with scenarios {
  with_packed("tanked", () => {
    write_file("bad", tanked.replace("level 8000 18300.5", "level 4000.0 18300"))
    expect run_command("pack bad -o out")
      == refusal("bad: line 11: a level's weight has to be above the one before it")
    write_file("bad", tanked.replace("tolerance 0.5", "tolerance 0.05"))
    expect run_command("pack bad -o out")
      == refusal("tank wings needs a tolerance of 0.084 mm for level 8000: raise it")
    write_file("more", "aircraft NB-180\ntank aux tolerance 1\nlevel 1 1\nend")
    expect run_command("pack tanked more -o out")
      == refusal("more: an earlier source has tank aux too")
  })
}

test "compare shows the tanks in the sources' order, and needs the same levels" with scenarios {
  with_packed("tanked", () => {
    shifts = run_command("compare packed tanked")
    expect shifts.exit_code == 0 and shifts.stdout.ends_with("""
      aft         24380.000  24379.392    -0.608

      tank wings: within the recorded tolerance of 0.5 mm
       level kg  original mm  packed mm  shift mm
       4000.000    18900.000  18899.968    -0.032
       8000.000    18300.500  18300.416    -0.084
      12480.500    18720.000  18720.000     0.000

      tank aux: within the recorded tolerance of 1 mm
      level kg  original mm  packed mm  shift mm
      6500.000    20130.300  20130.304    +0.004

      """)

    write_file("other", tanked.replace("level 8000", "level 8000.001"))
    expect run_command("compare packed other")
      == refusal("packed: it wasn't packed from these sources: they differ in tank wings")
    write_file("other", tanked.replace("18300.5", "18301"))
    expect run_command("compare packed other").exit_code == 1
  })
}

test "fuel adds to what a tank holds, and is weighed as a whole" with scenarios {
  with_packed("tanked", () => {
    result = checked(
      """
        load 42000 at 18440
        fuel 3000 in wings
        check flight
        fuel 0 in aux
        fuel 9480.5 in wings
        check flight
        """,
      "tanked",
    )
    expect result.exit_code == 0 and result.stdout.ends_with("""
      envelope  weight kg  CG mm from         to  packed    original CG mm  original
      flight    45000.000   18470.631  18470.698  accepted       18470.667  accepted
      flight    54480.500   18504.028  18504.258  accepted       18504.143  accepted

      """)
  })
}

test "a plan with a mistake in its fuel gets no verdict" with scenarios {
  with_packed("tanked", () => {
    for (steps, reason) in [
      ("fuel 0 in hold\ncheck flight", "line 2: there's no such tank"),
      ("load 1 in wings 1\ncheck flight", "line 2: there's no such table or position"),
      ("fuel -1 in aux\ncheck flight", "line 2: a weight can't be negative"),
      ("fuel 1 in aux 1\ncheck flight", "line 2: {unknown_line}"),
      ("fuel 0 in aux\ncheck flight", "line 3: nothing has been loaded"),
      ("fuel 1 in aux\ncheck flight\nfuel 1 in aux", "line 4: {unchecked}"),
      (
        "fuel 6000 in aux\ncheck flight\nfuel 500.001 in aux\ncheck flight",
        "line 4: tank aux has room for only 500 kg",
      ),
      (
        "load 100000000 at 1\nfuel 0.001 in aux\ncheck flight",
        "line 4: the load is over 100000000 kg",
      ),
    ] {
      expect checked(steps) == refusal("plan: {reason}")
    }
  })
}

test "a burn shows its end, and the plan goes on from there" with scenarios {
  with_packed("tanked", () => {
    expect checked("""
      load 50550 at 18650
      load 2400 in hold aft
      fuel 9000 in wings
      fuel 3480.5 in wings
      fuel 2000 in aux
      check flight
      burn 0 from aux within flight
      burn 2000 from aux within flight
      burn 9750.25 from wings within flight
      fuel 3000 in wings
      load 300 in hold fwd
      check flight
      """)
      == CommandResult {
        stdout: """
          envelope       weight kg  CG mm from         to  packed
          flight         67430.500   18910.483  18911.084  accepted
          flight (burn)  67430.500   18910.483  18911.084  accepted
          flight (burn)  65430.500   18873.228  18873.786  accepted
          flight (burn)  55680.250   18908.972  18909.453  accepted
          flight         58980.250   18831.275  18831.831  accepted

          """,
      }
  })
}

test "a burn that dips outside at a level shows its first rejected gram" with scenarios {
  with_packed("tanked", () => {
    shifts = run_command("compare packed tanked").stdout
    expect checked(
      """
        load 42000 at 18440
        fuel 12480.5 in wings
        check flight
        burn 9480.5 from wings within flight
        check flight
        burn 3000 from wings within flight
        """,
      "tanked",
    )
      == CommandResult {
        exit_code: 1,
        stdout: """
          {shifts}
          envelope       weight kg  CG mm from         to  packed    original CG mm  original
          flight         54480.500   18504.028  18504.258  accepted       18504.143  accepted
          flight (burn)  50620.175   18430.463  18430.635  REJECTED       18430.561  REJECTED
          flight         45000.000   18470.631  18470.698  accepted       18470.667  accepted
          flight (burn)  42000.000   18440.000  18440.000  accepted       18440.000  accepted

          """,
      }
  })
}

test "so does one that curves across a limit between two levels" with scenarios {
  with_packed("tanked", () => {
    expect checked("""
      load 44000 at 19289
      fuel 6500 in aux
      check flight
      burn 6500 from aux within flight
      check flight
      """)
      == CommandResult {
        exit_code: 1,
        stdout: """
          envelope       weight kg  CG mm from         to  packed
          flight         50500.000   19397.157  19397.416  accepted
          flight (burn)  50236.049   19393.311  19393.560  REJECTED
          flight         44000.000   19289.000  19289.000  accepted

          """,
      }
  })
}

test "a plan with a mistake in a burn gets no verdict" with scenarios {
  with_packed("tanked", () => {
    loaded = "load 50000 at 18900\n"
    for (steps, reason) in [
      ("{loaded}burn 0 from hold within flight", "line 3: there's no such tank"),
      ("{loaded}burn 0 from aux within landing", "line 3: there's no such envelope"),
      ("{loaded}burn -1 from aux within flight", "line 3: a weight can't be negative"),
      ("{loaded}burn 0 from aux", "line 3: {unknown_line}"),
      ("{loaded}burn 0 from aux within flight 1", "line 3: {unknown_line}"),
      ("{loaded}burn 0 from aux within flight\nfuel 1 in aux", "line 4: {unchecked}"),
      ("{loaded}burn 0.001 from aux within flight", "line 3: tank aux holds only 0 kg"),
      (
        "{loaded}fuel 9000 in wings\nburn 1000 from wings within flight\nfuel 4480.501 in wings\ncheck flight",
        "line 5: tank wings has room for only 4480.5 kg",
      ),
      (
        "{loaded}fuel 5000 in wings\nfuel 2000 in aux\nburn 1500 from aux within flight\nburn 500.001 from aux within flight",
        "line 6: tank aux holds only 500 kg",
      ),
      (
        "fuel 9 in aux\nburn 9 from aux within flight",
        "line 3: the burn leaves no weight on board",
      ),
      (
        "load 100000000 at 1\nfuel 1 in aux\nburn 1 from aux within flight",
        "line 4: the load is over 100000000 kg",
      ),
    ] {
      expect checked(steps) == refusal("plan: {reason}")
    }
  })
}

test "fuel that's been burned doesn't count toward the limit on a plan's total" with scenarios {
  with_packed("tanked", () => {
    round = "fuel 6000 in aux\nburn 6000 from aux within flight\n"
    result = checked("load 99994000 at 1\n{round}{round}load 6000 at 1\ncheck flight")
    expect result.exit_code == 1 and result.stdout.count("100000000.000") == 3
  })
}

test "the README's whole flight is accepted" with scenarios {
  with_packed("envelopes tables tanks", () => {
    expect run_command("check packed trip") == CommandResult {
      stdout: """
        envelope        weight kg  CG mm from         to  packed
        zero-fuel       45660.000   18657.273  18657.944  accepted
        takeoff         59660.000   18619.915  18620.663  accepted
        takeoff (burn)  57660.000   18663.980  18664.720  accepted
        takeoff (burn)  48160.000   18669.845  18670.534  accepted

        """,
    }
  })
}

test "an unload counts for the stages below it, and may take off part of a load" with scenarios {
  with_packed("seated", () => {
    expect checked("""
      load 770 at 1000
      load 80 in seats front
      load 160 in seats rear
      load 70 in hold aft
      fuel 70 in wings
      check normal
      unload 30.5 in hold aft
      check normal
      """)
      == CommandResult {
        exit_code: 1,
        stdout: """
          envelope  weight kg  CG mm from        to  packed
          normal     1150.000    1212.020  1212.351  REJECTED
          normal     1119.500    1179.314  1179.627  accepted

          """,
      }
  })
}

test "a flight with a stop keeps its fuel, and the original counts the unloads too" with scenarios {
  with_packed("seated", () => {
    shifts = run_command("compare packed seated").stdout
    expect checked(
      """
        load 770 at 1000
        load 80 in seats front
        load 150 in seats rear
        load 20 in hold aft
        fuel 120 in wings
        burn 70 from wings within normal
        unload 150 in seats rear
        unload 20 in hold aft
        load 75 in seats front
        fuel 40 in wings
        burn 60 from wings within normal
        """,
      "seated",
    )
      == CommandResult {
        stdout: """
          {shifts}
          envelope       weight kg  CG mm from        to  packed    original CG mm  original
          normal (burn)   1070.000    1149.911  1150.192  accepted        1150.056  accepted
          normal (burn)    955.000     995.824   996.019  accepted         995.916  accepted

          """,
      }
  })
}

test "loads that have left leave no trace in the range" with scenarios {
  with_packed("seated", () => {
    expect checked("""
      load 770 at 1000
      load 160 in seats front
      check normal
      load 70 in seats rear
      load 15 in seats rear
      load 12 at 3000
      unload 0 in hold aft
      check normal
      unload 85 in seats rear
      unload 12 at 3000
      check normal
      """)
      == CommandResult {
        stdout: """
          envelope  weight kg  CG mm from        to  packed
          normal      930.000     989.596   989.769  accepted
          normal     1027.000    1084.584  1084.824  accepted
          normal      930.000     989.596   989.769  accepted

          """,
      }
  })
}

test "an unload needn't match a load" with scenarios {
  with_packed("seated", () => {
    expect checked("""
      load 770 at 1000
      load 160 in seats front
      unload 14 in kit raft
      check normal
      unload 25 at 2900
      check normal
      """)
      == CommandResult {
        stdout: """
          envelope  weight kg  CG mm from       to  packed
          normal      916.000     968.040  968.216  accepted
          normal      891.000     913.832  914.013  accepted

          """,
        stderr: "warning: line 4: 14.000 kg more has left kit raft than was loaded there\n",
      }
  })
}

test "a plan with a mistake in an unload gets no verdict" with scenarios {
  sources = each("", "seated")
  with_packed("seated", () => {
    (empty, crew) = ("load 770 at 1000\n", "load 160 in seats front\n")
    unknown = "there's no such table or position"
    for (steps, reason) in [
      (
        "{empty}fuel 100 in wings\ncheck normal\nunload 770.001 at 1000\n{empty}check normal",
        "line 5: only 770 kg is on board, not counting fuel",
      ),
      (
        "{empty}unload 700 at 1\nunload 71 in kit raft\ncheck normal",
        "line 4: only 70 kg is on board, not counting fuel",
      ),
      (
        "{empty}{crew}unload -80 in seats front\ncheck normal",
        "line 4: a weight can't be negative",
      ),
      ("{empty}unload -1 at 1\ncheck normal", "line 3: a weight can't be negative"),
      ("{empty}{crew}check normal\nunload 80 in seats front", "line 5: {unchecked}"),
      ("{empty}check normal\nunload 0 at 1", "line 4: {unchecked}"),
      ("{empty}unload 1 in seats\ncheck normal", "line 3: {unknown_line}"),
      ("{empty}unload 1 at 1 1\ncheck normal", "line 3: {unknown_line}"),
      ("{empty}unload 0 in seats roof\ncheck normal", "line 3: {unknown}"),
      ("{empty}{crew}{crew}unload 1 in wings front\ncheck normal", "line 5: {unknown}"),
      ("{empty}load 1 in kit tent\nunload 1 in kit tent\ncheck normal", "line 3: {unknown}"),
      ("{empty}load 1e8 at 1\nunload 770 in kit tent\ncheck normal", "line 4: {unknown}"),
      ("{empty}unload 770 at 900\ncheck normal", "line 4: nothing is left on board"),
      (
        "{empty}unload 770 at 900\nfuel 9 in wings\nburn 9 from wings within normal",
        "line 5: the burn leaves no weight on board",
      ),
      (
        "{empty}load 1e8 at 1\nunload 769.999 at 1\ncheck normal",
        "line 5: the load is over 100000000 kg",
      ),
    ] {
      expect checked(steps, sources) == refusal("plan: {reason}")
    }
  })
}

test "the README's flight with a stop is accepted" with scenarios {
  with_packed("envelopes tables tanks", () => {
    expect run_command("check packed stop") == CommandResult {
      stdout: """
        envelope        weight kg  CG mm from         to  packed
        takeoff (burn)  53160.000   18612.495  18613.213  accepted
        takeoff         51595.000   18656.062  18656.507  accepted
        takeoff (burn)  46595.000   18720.014  18720.399  accepted

        """,
    }
  })
}

test "an unload from a position where nothing was loaded gets a warning" with scenarios {
  with_packed("envelopes tables", () => {
    expect checked("""
      load 42600 at 18850
      load 2200 in hold fwd
      load 500 in cabin 11
      unload 500 in cabin 1
      check zero-fuel
      """)
      == CommandResult {
        stdout: """
          envelope   weight kg  CG mm from         to  packed
          zero-fuel  44800.000   18662.350  18663.065  accepted

          """,
        stderr: "warning: line 5: 500.000 kg more has left cabin 1 than was loaded there\n",
      }
  })
}

test "a warning has the whole shortfall at its line, even if it's made up later" with scenarios {
  with_packed("envelopes tables", () => {
    expect checked("""
      load 42600 at 18850
      load 300 in hold aft
      unload 320 in hold aft
      check zero-fuel
      unload 10.5 in hold aft
      load 400 in hold aft
      check zero-fuel
      """)
      == CommandResult {
        stdout: """
          envelope   weight kg  CG mm from         to  packed
          zero-fuel  42580.000   18847.400  18847.406  accepted
          zero-fuel  42969.500   18897.504  18897.591  accepted

          """,
        stderr: """
          warning: line 4: 20.000 kg more has left hold aft than was loaded there
          warning: line 6: 30.500 kg more has left hold aft than was loaded there

          """,
      }
  })
}

table Spot | words: Str {
  t_a      | "in t a"
  t_b      | "in t b"
  u_a      | "in u a"
  arm      | "at 5"
}

type Kilograms = Int where 0 <= it <= 3
data Move { is_unload: Bool, weight: Kilograms, spot: Spot, is_checked: Bool }

test "an unload gets a warning just if it takes weight from a position and leaves it short" (
  moves: List<Move>,
  has_source: Bool,
) with scenarios {
  var steps: List<Text> = ["load 1e6 at 0"], expected = "", held = [0; 4]
  for move in moves {
    steps.push("{if move.is_unload { "unload" } else { "load" }} {move.weight} {move.spot.words}")
    held[Int(move.spot)] += if move.is_unload { -move.weight } else { move.weight }
    missing = -held[Int(move.spot)]
    if move.is_unload and move.weight > 0 and move.spot is not :arm and missing > 0 {
      expected.add("warning: line {steps.size + 1}: {missing}.000 kg more has left ")
      expected.add("{move.spot.words.trim_prefix("in ")} than was loaded there\n")
    }

    if move.is_checked { steps.append(["", "check e"]) }
  }

  sources = if has_source { "twins" } else { "" }
  with_packed("twins", () => {
    expect checked("{steps.join("\n")}\ncheck e", sources).stderr == expected

    // A plan that's refused gets none, even at its last line.
    expect checked("{steps.join("\n")}\ncheck f", sources)
      == refusal("plan: line {steps.size + 2}: there's no such envelope")
  })
}

fn packed_envelope(heading: Str, vertices: Str) -> CommandResult {
  write_file(
    "source",
    "aircraft X\nenvelope e {heading}\nvertex {vertices.replace(", ", "\nvertex ")}\nend",
  )
  run_command("pack source -o packed")
}

test "an ordinary envelope packs, with the origin that it states" with scenarios {
  with_tool(() => {
    expect packed_envelope(
      "origin 57600 0",
      "37230 18430, 37230 19520, 78000 19520, 78000 18530, 38270 18432.6, 38250 18432.5",
    ).exit_code == 0
    expect run_command("unpack packed").stdout.contains("envelope e origin 57573.376 0\n")

    expect packed_envelope(
      "origin 0 0",
      "32703 18138, 32703 18722, 45855 18826, 46182 18824, 46509 18823, 54380 18722, 54620 18144",
    ).exit_code == 0
    expect run_command("unpack packed").stdout.contains("envelope e origin 0 0\n")
    expect run_command("compare packed source").exit_code == 0

    steps = "load 46182 at 18770\ncheck e\nunload 46182 at 18770\nload 46182 at 18825\ncheck e"
    expect checked(steps) == CommandResult {
      exit_code: 1,
      stdout: """
        envelope  weight kg  CG mm from         to  packed
        e         46182.000   18770.000  18770.000  accepted
        e         46182.000   18825.000  18825.000  REJECTED

        """,
    }
  })
}

test "a refusal suggests leaving out the origin, just if one is stated" with scenarios {
  with_tool(() => {
    too_fine = "that's too fine to round inward in 16 bits"
    advice = "try leaving out its `origin`"
    narrow = "680 889, 1157 889, 1157 890, 680 890"
    expect packed_envelope("origin 0 100000", narrow)
      == refusal("envelope e has detail near 680 kg, 889 mm {too_fine}: {advice}")
    expect packed_envelope("", narrow).exit_code == 0

    barbed = "74590 19309, 74690 19309, 74700 19320, 74690 18496, 31490 18605"
    expect packed_envelope("", barbed).stderr.ends_with("{too_fine}\n")
    expect packed_envelope("origin 53095 18908", barbed).stderr.ends_with("{too_fine}: {advice}\n")
  })
}

test "compare shows envelopes, tables and then tanks, and says which have changed" with scenarios {
  with_packed("arms limits", () => {
    expect run_command("compare packed limits arms") == CommandResult { stdout: trainer_shifts }

    write_file("lighter", trainer_limits.replace("1157", "1150"))
    write_file("moved", trainer_arms.replace("1854", "1855"))
    expect run_command("compare packed lighter moved") == CommandResult {
      exit_code: 1,
      stdout: trainer_shifts
        .replace("inside the original", "NOT an inward rounding of the original")
        .replace("1157.000   1156.992    -0.008", "1150.000   1156.992    +6.992")
        .replace("table aux: within", "table aux: NOT within")
        .replace("1854.000   1853.952    -0.048", "1855.000   1853.952    -1.048"),
    }
  })
}

test "the packed maximum weight is accepted, and the original's isn't" with scenarios {
  with_packed("arms limits", () => {
    steps = "load 1156.992 at 1100\ncheck normal\nload 0.008 at 1100\ncheck normal"
    expect checked(steps, "limits arms") == CommandResult {
      exit_code: 1,
      stdout: """
        {trainer_shifts}
        envelope  weight kg  CG mm from        to  packed    original CG mm  original
        normal     1156.992    1100.000  1100.000  accepted        1100.000  accepted
        normal     1157.000    1100.000  1100.000  REJECTED        1100.000  accepted

        """,
    }
  })
}

test "a moment that's too large for a band still counts its tolerances and fuel" with scenarios {
  with_packed("arms limits", () => {
    moved = "load 1e8 at 1e8\nunload 1e8 at 0\n".repeat(31)
    rest = "load 2 in aux front\nfuel 100 in aux\ncheck normal\nburn 50 from aux within normal"
    expect checked("{moved}{rest}") == CommandResult {
      exit_code: 1,
      stdout: """
        envelope       weight kg            CG mm from                    to  packed
        normal           102.000  3039215686275710.811  3039215686275711.812  REJECTED
        normal (burn)    102.000  3039215686275710.811  3039215686275711.812  REJECTED

        """,
    }
  })
}

test "a stage with no weight says whether any was taken off above it" with scenarios {
  with_packed("arms limits", () => {
    (on, off) = ("load 770 at 1000\ncheck normal\n", "unload 770 at 1000\ncheck normal")
    for (steps, reason) in [
      ("{on}{off}", "line 5: nothing is left on board"),
      ("check normal\n{on}{off}", "line 2: nothing has been loaded"),
      ("unload 0 at 1000\ncheck normal", "line 3: nothing has been loaded"),
    ] {
      expect checked(steps) == refusal("plan: {reason}")
    }
  })
}

test "of a stage's mistakes, the same one is always reported" with scenarios {
  sources = each("", "limits arms")
  with_packed("arms limits", () => {
    heavy = "load 100000000 at 1000\nload 1 in aux front\nload 1 in aux roof\n"
    for (steps, reason) in [
      ("{heavy}check normal", "line 5: the load is over 100000000 kg"),
      ("{heavy}check normal\nunload 1 at 1\ncheck normal", "line 5: the load is over 100000000 kg"),
      ("{heavy}unload 1 at 1\ncheck normal", "line 4: there's no such table or position"),
      ("{heavy}check landing", "line 5: there's no such envelope"),
    ] {
      expect checked(steps, sources) == refusal("plan: {reason}")
    }
  })
}

test "a pack that fails leaves the packed file as it was" with scenarios {
  with_packed("arms limits", () => {
    before = read_file_bytes("packed")
    write_file(
      "hold",
      "aircraft Trainer\ntable hold tolerance 0.5 origin 0\nposition fwd 1024\nposition aft 24380\nend",
    )
    expect run_command("pack limits hold -o packed") == refusal(
      "table hold needs a tolerance of 0.608 mm for position aft: raise it, or split the table"
    )
    expect read_file_bytes("packed") == before
  })
}
