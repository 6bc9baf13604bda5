// Runs the real main on a simulated machine. Each command's own tests are in commands/, and use the
// helpers here. The tests below those are of rules that several commands share.
import server/scenarios {
  CommandResult, check_concurrent, read_file_bytes, run_command, write_file,
}
import ./files { small_source }
import ./samples { envelopes, flight, stop, tables, tanks, trainer, trip }

pub fn with_tool(scene: fn()) {
  scenarios.run(main, autostart: false, files: samples.all(), scene)
}

// Packs some of the samples into the file `packed`, before the scene.
pub fn with_packed(sources: Str, scene: fn()) {
  with_tool(() => {
    packing = run_command("pack {sources} -o packed")
    expect packing.exit_code == 0 and packing.stdout == ""
    scene()
  })
}

// Checks a plan against `packed`. Its steps begin on line 2, below the name of that file's
// aircraft.
pub fn checked(steps: Str, sources: Str = "") -> CommandResult {
  bytes = read_file_bytes("packed") else panic("something has been packed")
  write_file("plan", "aircraft {image.open(bytes).aircraft().utf8_lossy()}\n{steps}\nend\n")
  run_command("check packed plan {sources}".trim())
}

pub fn refusal(message: Str) -> CommandResult {
  CommandResult { exit_code: 2, stderr: "envtab: {message}\n" }
}

const cut_short = "the file may be cut short: if it's whole, add `end` as its last line"

test "a source that's cut in its last number isn't packed" with scenarios {
  with_tool(() => {
    write_file("cut", "{envelopes.cut_last_text("18430").0}184")
    expect run_command("pack cut -o out") == refusal("cut: line 23: {cut_short}")
    expect read_file_bytes("out") is none
  })
}

test "a plan that's cut after a check gets no verdict" with scenarios {
  with_packed("envelopes tables", () => {
    write_file("cut", flight.cut_text("load 12000").0)
    expect run_command("check packed cut") == refusal("cut: line 11: {cut_short}")
  })
}

test "wherever a file is cut, every command that reads it says so and does nothing" with scenarios {
  set_time_limit(120s)
  (example, sources, arguments) = each(
    (envelopes, "envelopes tables", "pack tables cut -o out"),
    (tables, "envelopes tables", "pack cut envelopes -o out"),
    (tanks, "envelopes tables", "pack envelopes cut -o out"),
    (envelopes, "envelopes tables", "compare packed cut tables"),
    (envelopes, "envelopes tables", "check packed flight tables cut"),
    (flight, "envelopes tables", "check packed cut"),
    (trip, "envelopes tables tanks", "check packed cut"),
    (stop, "envelopes tables tanks", "check packed cut"),
  )

  // Some cuts fall inside a character or a CR LF, and each loses at least part of the last word.
  whole = "# Révision 3\r\n{example.trim()}"
  with_packed(sources, () => {
    for size in reverse 0..whole.size {
      write_file("cut", whole.bytes[..size])
      result = run_command(arguments)
      expect result.exit_code == 2 and result.stdout == "" and read_file_bytes("out") is none
      expect result.stderr.starts_with("envtab: cut: ") and result.stderr.contains("cut short")
    }

    write_file("cut", whole)
    expect run_command(arguments).exit_code == 0
  })
}

test "a file in another encoding isn't taken for one that was cut" with scenarios {
  with_tool(() => {
    write_file("latin", concat([small_source, "# V", [0xe9], "rifi", [0xe9]]))
    expect run_command("pack latin -o out") == refusal("latin: it isn't UTF-8 text")
  })
}

test "a file without its end is refused, even if nothing else is wrong with it" with scenarios {
  with_packed("trainer", () => {
    before = read_file_bytes("packed")
    write_file("cut", trainer.cut_text("9\ntable").0)
    expect run_command("pack cut -o packed") == refusal("cut: line 7: {cut_short}")
    expect read_file_bytes("packed") == before

    write_file("plan", "aircraft Trainer\nload 770 at 1000\ncheck normal\n")
    expect run_command("check packed plan") == refusal("plan: line 3: {cut_short}")
  })
}

table Concurrent | arguments: Str {
  pack_small     | "pack small -o out"
  pack_large     | "pack envelopes -o out"
  unpack         | "unpack out"
}

test "two commands at once act as if one ran after the other" (
  first: Concurrent,
  second: Concurrent,
) with scenarios {
  with_tool(() => check_concurrent(first.arguments, second.arguments))
}
