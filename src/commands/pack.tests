// What `pack` writes, warns of and refuses.
import codec
import server/scenarios {
  CommandResult, check_all_or_nothing, read_file, read_file_bytes, run_command, write_file,
}
import /src/files { small_file, small_source }
import /src/main { checked, refusal, with_packed, with_tool }
import /src/samples { envelopes, tables, tanked }

test "pack writes one file from its sources" with scenarios {
  with_tool(() => {
    expect run_command("pack envelopes tables -o out")
      == CommandResult { stderr: "NB-180: 2 envelopes and 3 tables in 260 bytes\n" }
    write_file("galleys", "aircraft NB-180\ntable galley tolerance 1\nposition G1 5200\nend")
    expect run_command("pack envelopes tables galleys -o out")
      == CommandResult { stderr: "NB-180: 2 envelopes and 4 tables in 282 bytes\n" }
    expect run_command("pack small -o out").exit_code == 0
    expect read_file_bytes("out") == small_file()
  })
}

test "pack's summary counts each kind of thing, and the bytes" with scenarios {
  (sources, summary) = each(
    ("envelopes tables tanks", "NB-180: 2 envelopes, 3 tables and 2 tanks in 328 bytes"),
    ("trainer", "Trainer: 1 envelope and 1 table in 86 bytes"),
    ("tanked", "NB-180: 1 envelope, 1 table and 2 tanks in 158 bytes"),
    ("arms limits", "Trainer: 1 envelope, 1 table and 1 tank in 126 bytes"),
  )

  with_tool(() => {
    expect run_command("pack {sources} -o out") == CommandResult { stderr: "{summary}\n" }
  })
}

// What the examples packed to before sources had an `end`.
const packed_examples = """
  50454e5601000401050006004e422d31383001000a00040006007a65726f2d6675656c00f141873c03bac4a7
  03ba0827093a2028093a16a6383328a769aab3a60100080004000a0074616b656f666600de42863cdbbc23a8
  dbbc5422d1b88c237c242c28943bbd27dc3c2625dc3c8995dd3a4ca625350fa765b423a80200060004000c00
  636162696e00793ce20c31000fb9320023b8330070b6340098b4350082b136004eab37006c2b38008a313900
  9c343130733631312538313211390200040006000300686f6c64b73ce20c667764005ab86166740064346275
  6c6b5b3802000400080002006675656c4c3cf40163656e74657221a977696e67730052297355bb54
  """

test "the examples pack to the bytes that they always have" with scenarios {
  with_packed("envelopes tables", () => {
    expect read_file_bytes("packed") == codec.from_hex(packed_examples.replace("\n", ""))
  })
}

test "pack says what's wrong, and writes nothing" with scenarios {
  with_tool(() => {
    write_file("bad", "aircraft NB-180\nenvelope e\nvertex 1\nend")
    expect run_command("pack tables bad -o out") == refusal("bad: line 3: expected `vertex KG MM`")
    expect run_command("pack tables -o out") == refusal("the sources have no envelope")
    expect run_command("pack tables tables -o out")
      == refusal("tables: an earlier source has table cabin too")
    expect run_command("pack envelopes envelopes -o out")
      == refusal("envelopes: an earlier source has envelope zero-fuel too")
    expect run_command("pack envelopes small -o out")
      == refusal("small: it's for X, and an earlier source is for another aircraft")

    write_file("bad", "aircraft NB-180\ntable t tolerance 1 origin 0\nposition far 20000\nend")
    expect run_command("pack envelopes bad -o out") == refusal(
      "table t needs a tolerance of 4.864 mm for position far: raise it, or split the table"
    )
    write_file(
      "bad",
      "aircraft X\nenvelope e origin 0 0\nvertex 50000 9\nvertex 50001 8\nvertex 50001 9\nend",
    )
    expect run_command("pack bad -o out") == refusal(
      "envelope e has detail near 50000 kg, 9 mm that's too fine to round inward in 16 bits: try leaving out its `origin`"
    )

    expect run_command("pack missing -o out") == refusal("missing: no such file or folder")
    expect run_command("pack -o out").exit_code == 2
    expect read_file_bytes("out") is none
  })
}

test "pack says what's wrong with a tank" with scenarios {
  with_packed("tanked", () => {
    write_file("bad", tanked.replace("level 8000 18300.5", "level 4000.0 18300"))
    expect run_command("pack bad -o out")
      == refusal("bad: line 11: a level's weight has to be above the one before it")
    write_file("bad", tanked.replace("tolerance 0.5", "tolerance 0.05"))
    expect run_command("pack bad -o out")
      == refusal("tank wings needs a tolerance of 0.084 mm for level 8000: raise it")
    write_file("more", "aircraft NB-180\ntank aux tolerance 1\nlevel 1 1\nend")
    expect run_command("pack tanked more -o out")
      == refusal("more: an earlier source has tank aux too")
  })
}

fn packed_envelope(heading: Str, vertices: Str) -> CommandResult {
  write_file(
    "source",
    "aircraft X\nenvelope e {heading}\nvertex {vertices.replace(", ", "\nvertex ")}\nend",
  )
  run_command("pack source -o packed")
}

test "an ordinary envelope packs, with the origin that it states" with scenarios {
  with_tool(() => {
    expect packed_envelope(
      "origin 57600 0",
      "37230 18430, 37230 19520, 78000 19520, 78000 18530, 38270 18432.6, 38250 18432.5",
    ).exit_code == 0
    expect run_command("unpack packed").stdout.contains("envelope e origin 57573.376 0\n")

    expect packed_envelope(
      "origin 0 0",
      "32703 18138, 32703 18722, 45855 18826, 46182 18824, 46509 18823, 54380 18722, 54620 18144",
    ).exit_code == 0
    expect run_command("unpack packed").stdout.contains("envelope e origin 0 0\n")
    expect run_command("compare packed source").exit_code == 0

    steps = "load 46182 at 18770\ncheck e\nunload 46182 at 18770\nload 46182 at 18825\ncheck e"
    expect checked(steps) == CommandResult {
      exit_code: 1,
      stdout: """
        envelope  weight kg  CG mm from         to  packed
        e         46182.000   18770.000  18770.000  accepted
        e         46182.000   18825.000  18825.000  REJECTED

        """,
    }
  })
}

test "a refusal suggests leaving out the origin, just if one is stated" with scenarios {
  with_tool(() => {
    too_fine = "that's too fine to round inward in 16 bits"
    advice = "try leaving out its `origin`"
    narrow = "680 889, 1157 889, 1157 890, 680 890"
    expect packed_envelope("origin 0 100000", narrow)
      == refusal("envelope e has detail near 680 kg, 889 mm {too_fine}: {advice}")
    expect packed_envelope("", narrow).exit_code == 0

    barbed = "74590 19309, 74690 19309, 74700 19320, 74690 18496, 31490 18605"
    expect packed_envelope("", barbed).stderr.ends_with("{too_fine}\n")
    expect packed_envelope("origin 53095 18908", barbed).stderr.ends_with("{too_fine}: {advice}\n")
  })
}

// The first corner is listed twice, which makes a tiny spike.
const spiked = """
  aircraft NB-180
  envelope takeoff
  vertex 37230 18430
  vertex 37229.993 18429.6
  vertex 37230 19180
  vertex 57900 19520
  vertex 78000 19310
  vertex 78000 18950
  vertex 53000 18430
  end
  """

test "pack warns of a vertex that moves far, and still writes the file" with scenarios {
  with_tool(() => {
    write_file("spiked", spiked)
    expect run_command("pack spiked -o out") == CommandResult {
      stderr: """
        warning: envelope takeoff: the vertex at 37230.000 kg, 18430.000 mm moved far, by +10.832 kg and +619.024 mm
        warning: envelope takeoff: the vertex at 37229.993 kg, 18429.600 mm moved far, by +10.839 kg and +619.424 mm
        NB-180: 1 envelope and 0 tables in 70 bytes

        """,
    }

    expect run_command("compare out spiked").exit_code == 0
  })
}

test "warnings come in compare's order, and each envelope has its own span" with scenarios {
  with_tool(() => {
    write_file("spiked", spiked)

    // This is listed clockwise, and is so far from its origin that its floats are 32.768 kg apart.
    write_file(
      "coarse",
      "aircraft NB-180\nenvelope narrow origin 0 0\nvertex 50010 1\nvertex 50520 1"
        + "\nvertex 50520 2\nvertex 50010 2\nend",
    )
    printed = run_command("pack spiked coarse -o out").stderr.lines().map(line => Text(line))
    expect printed.size == 7 and printed[..2].all(line => line.contains("takeoff"))
    expect printed[2..6].map(line => line.trim_prefix("warning: envelope narrow: the vertex at "))
      == [
        "50010.000 kg, 1.000 mm moved far, by +26.736 kg and 0.000 mm",
        "50010.000 kg, 2.000 mm moved far, by +26.736 kg and 0.000 mm",
        "50520.000 kg, 2.000 mm moved far, by -24.512 kg and 0.000 mm",
        "50520.000 kg, 1.000 mm moved far, by -24.512 kg and 0.000 mm",
      ]
  })
}

test "pack writes over none of its sources" with scenarios {
  with_tool(() => {
    for (sources, out) in [
      ("small", "./small"),
      ("envelopes tables", "envelopes"),
      ("envelopes tables", "tables"),
    ] {
      expect run_command("pack {sources} -o {out}") == refusal("{out}: it's one of the sources")
    }

    expect read_file("small") == small_source
    expect read_file("envelopes") == envelopes and read_file("tables") == tables
  })
}

const not_packed = "it isn't a packed file, so it won't be replaced"

test "a source that's taken for the output is left as it was" with scenarios {
  with_tool(() => {
    expect run_command("pack -o tables envelopes") == refusal("tables: {not_packed}")
    expect run_command("pack -o envelopes tables") == refusal("envelopes: {not_packed}")
    expect read_file("envelopes") == envelopes and read_file("tables") == tables
  })
}

test "an empty file or a damaged packed one is replaced" with scenarios {
  with_tool(() => {
    write_file("out", each("", "PENV", "PENV, cut short"))
    expect run_command("pack small -o out").exit_code == 0
    expect read_file_bytes("out") == small_file()
  })
}

type Start = Int where 0 <= it <= 4

test "a file is replaced just if it's empty, or begins as a packed one does" (
  start: Start,
  rest: List<u8>,
) with scenarios {
  held = concat(["PENV"[..start], rest])
  with_tool(() => {
    write_file("out", held)
    result = run_command("pack small -o out")
    if held is [] | ['P', 'E', 'N', 'V', ..] {
      expect result.exit_code == 0 and read_file_bytes("out") == small_file()
    } else {
      expect result == refusal("out: {not_packed}") and read_file_bytes("out") == held
    }
  })
}

test "a pack that fails leaves the packed file as it was" with scenarios {
  with_packed("arms limits", () => {
    before = read_file_bytes("packed")
    write_file(
      "hold",
      "aircraft Trainer\ntable hold tolerance 0.5 origin 0\nposition fwd 1024\nposition aft 24380\nend",
    )
    expect run_command("pack limits hold -o packed") == refusal(
      "table hold needs a tolerance of 0.608 mm for position aft: raise it, or split the table"
    )
    expect read_file_bytes("packed") == before
  })
}

test "whatever fails, the packed file is the old one or the new one" with scenarios {
  with_tool(() => {
    write_file("out", small_file())
    check_all_or_nothing("pack envelopes -o out")
  })
}
