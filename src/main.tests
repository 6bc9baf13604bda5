// These tests run the real main on a simulated machine.
import server/scenarios {
  CommandResult, check_all_or_nothing, check_concurrent, read_file, read_file_bytes, run_command,
  write_file,
}
import ./files { small_file, small_file_with, small_source }

const envelopes: Str = embed "../examples/envelopes.txt"
const tables: Str = embed "../examples/tables.txt"

fn with_tool(scene: fn()) {
  scenarios.run(
    main,
    autostart: false,
    files: [("envelopes", envelopes), ("tables", tables), ("small", small_source)],
    scene,
  )
}

fn refusal(message: Str) -> CommandResult {
  CommandResult { exit_code: 2, stderr: "envtab: {message}\n" }
}

test "pack writes one file from its sources" with scenarios {
  with_tool(() => {
    expect run_command("pack envelopes tables -o out")
      == CommandResult { stdout: "NB-180: 2 envelopes and 3 tables in 260 bytes\n" }
    expect run_command("pack small -o out").exit_code == 0
    expect read_file_bytes("out") == small_file()
  })
}

test "pack says what's wrong, and writes nothing" with scenarios {
  with_tool(() => {
    write_file("bad", "aircraft NB-180\nenvelope e\nvertex 1")
    expect run_command("pack tables bad -o out") == refusal("bad: line 3: expected `vertex KG MM`")
    expect run_command("pack tables -o out") == refusal("the sources have no envelope")
    expect run_command("pack tables tables -o out")
      == refusal("tables: an earlier source has table cabin too")
    expect run_command("pack missing -o out") == refusal("missing: no such file or folder")
    expect run_command("pack -o out").exit_code == 2
    expect read_file_bytes("out") is none

    expect run_command("pack small -o ./small") == refusal("./small: it's one of the sources")
    expect read_file("small") == small_source
  })
}

test "unpacking and repacking gives back the same bytes" with scenarios {
  with_tool(() => {
    expect run_command("pack tables envelopes -o first").exit_code == 0
    write_file("unpacked", run_command("unpack first").stdout)
    expect run_command("pack unpacked -o second").exit_code == 0
    expect read_file_bytes("first") == read_file_bytes("second")
  })
}

test "a damaged file is refused, and none of it is printed" with scenarios {
  with_tool(() => {
    for (bytes, reason) in [
      (copy small_source.bytes, "it isn't a packed envelope file"),
      (small_file_with(4, 2), "its version isn't 1"),
      (small_file() + [0], "its length isn't the one that its header gives"),
      (small_file_with(8, 1), "its counts don't agree with its length"),
      (small_file_with(36, 0x8004), "no source packs to these bytes"),
    ] {
      write_file("bad", bytes)
      expect run_command("unpack bad") == refusal("bad: refused: {reason}")
    }
  })
}

test "whatever fails, the packed file is the old one or the new one" with scenarios {
  with_tool(() => {
    write_file("out", small_file())
    check_all_or_nothing("pack envelopes -o out")
  })
}

table Concurrent | arguments: Str {
  pack_small     | "pack small -o out"
  pack_large     | "pack envelopes -o out"
  unpack         | "unpack out"
}

test "two commands at once act as if one ran after the other" (
  first: Concurrent,
  second: Concurrent,
) with scenarios {
  with_tool(() => check_concurrent(first.arguments, second.arguments))
}
