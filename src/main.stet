// The envtab command. This is the only module that reads or writes anything.
import cli
import io
import system
import ./comparison
import ./image { Image }
import ./lines
import ./packer
import ./plan
import ./report { Report }
import ./source { Aircraft }
import ./unpacker
import ./warnings

// The only thing that's ever written is what the packer returned, which it has checked.
claim before io.save(_, bytes, _) { last packer.pack returned packed and packed == bytes }

// Whatever a file holds, it's only replaced if that's nothing, or begins as a packed file does.
claim before io.save(path, _, _) {
  is_standard_stream(path)
    or (last io.stat(looked_at) returned found
      and looked_at == path
      and (found?.kind != :file or found?.size == 0))
    or every contents: List<u8> {
      if io.holds(path.display(), contents) { contents.starts_with("PENV") }
    }
}

claim never uses files except [files.read, io.save]
claim never uses io.save except [pack]

// Packs balance envelopes, index tables and tanks into a file of 16-bit floats.
type Command =
  | pack(sources: Sources, Output)  // pack one aircraft type's source files
  | unpack(packed: cli.File)  // print a packed file as source text
  | check(packed: cli.File, plan: cli.File, sources: List<cli.File>)  // check a planned load
  | compare(packed: cli.File, sources: Sources)  // print a packed file beside its sources

type Sources = List<cli.File> where it.size > 0

data Output {
  out: cli.File,  // the packed file to write
}

Command is cli.Cli
Output is cli.Cli { out as "-o --out" }

// A file couldn't be used, so the command has no answer.
type Trouble { message: Text }

fn trouble(file: cli.File, message: Str) -> Trouble {
  Trouble { message: "{file.text()}: {message}" }
}

// A file that stops inside a character was cut, and isn't just in another encoding.
fn read_text(file: cli.File) -> Text {
  bytes = io.read(file.path())
  text = bytes.trim_partial_char().utf8() else fail io.error(file.path(), :not_utf8)
  if text.size < bytes.size { fail trouble(file, lines.cut_short) }
  text
}

fn read_source(file: cli.File) -> Aircraft {
  text = read_text(file)
  source.parse(text) catch mistake { fail trouble(file, "{mistake}") }
}

fn read_sources(files: [cli.File]) -> Aircraft {
  require not files.is_empty()

  var aircraft = read_source(files[0])
  for file in files[1..] {
    more = read_source(file)
    aircraft.merge(more) catch clash { fail trouble(file, "{clash}") }
  }

  aircraft
}

fn read_packed(file: cli.File) -> List<u8> { io.read(file.path(), max_bytes: image.max_file_size) }

fn open(file: cli.File, bytes: [u8]) -> Image {
  image.open(bytes) catch damage { fail trouble(file, "refused: {damage.message}") }
}

fn unpacked_text(file: cli.File, opened: Image) -> Text {
  unpacker.unpack(opened) catch _ {
    fail trouble(file, "refused: no source packs to these bytes")
  }
}

fn pack(sources: Sources, out: cli.File) -> u8 {
  // `out` may be standard output, where anything else would spoil the file.
  claim never uses Stdout
  claim never uses Console

  // No source is written over.
  claim before io.save(path, _, _) {
    every file in sources {
      io.is_same_file(first: file.path(), second: path) returned false
    }
  }

  for file in sources {
    if io.is_same_file(file.path(), out.path()) { fail trouble(out, "it's one of the sources") }
  }

  check_replaceable(out)
  aircraft = read_sources(sources)
  bytes = packer.pack(aircraft) catch reason { fail Trouble { message: "{reason}" } }
  far_moves = warnings.far_moves(aircraft, open(out, bytes))
  check_replaceable(out)  // It may have been written during the seconds that packing can take.
  io.save(out.path(), bytes)

  for warning in far_moves { io.print_error(warning) }
  io.print_error("{aircraft.name}: {contents(aircraft)} in {bytes.size} bytes")
  0
}

fn check_replaceable(out: cli.File) {
  if is_standard_stream(out.path()) { return }
  found = io.stat(out.path()) else return
  if found.kind is not :file or found.size == 0 { return }
  if io.open(out.path()).read_exact(0, image.magic.size) is some(start)
      and start == image.magic.bytes {
    return
  }

  fail trouble(out, "it isn't a packed file, so it won't be replaced")
}

// `io.save` adds to these, and doesn't replace a file that they're redirected to.
fn is_standard_stream(path: Path) -> Bool {
  text = path.display()
  names = text.split('/').filter(name => name is not "" | ".")
  text.starts_with("/") and names is ["dev", "stdout" | "stderr"] | ["dev", "fd", "1" | "2"]
}

fn contents(aircraft: Aircraft) -> Text {
  envelopes = aircraft.envelopes.size.with_noun("envelope", "envelopes")
  tables = aircraft.tables.size.with_noun("table", "tables")
  if aircraft.tanks.is_empty() { return "{envelopes} and {tables}" }
  "{envelopes}, {tables} and {aircraft.tanks.size.with_noun("tank", "tanks")}"
}

fn unpack(packed: cli.File) -> u8 {
  claim before io.write_stdout(printed) {
    last unpacker.unpack returned text and printed == text.bytes
  }

  bytes = read_packed(packed)
  io.write_stdout(unpacked_text(packed, open(packed, bytes)))
  0
}

fn check(packed: cli.File, plan_file: cli.File, sources: [cli.File]) -> u8 {
  // The exit code is 0 just when every stage was accepted, and any sources agree with the file.
  claim if succeeds {
    report.check returned _
      and (sources.is_empty() or comparison.compare returned _)
      and (result == 0)
        == (every report.check returned verdicts { verdicts.is_good }
          and every comparison.compare returned shifts { shifts.is_good })
  }

  bytes = read_packed(packed)
  opened = open(packed, bytes)
  plan_text = read_text(plan_file)
  plan_lines = lines.split(plan_text) catch mistake { fail trouble(plan_file, "{mistake}") }
  planned = plan.parse(plan_lines) catch mistake { fail trouble(plan_file, "{mistake}") }
  if planned.aircraft.bytes != opened.aircraft() {
    expected = opened.aircraft().utf8_lossy()
    fail trouble(plan_file, "it's for {planned.aircraft}, but the packed file is for {expected}")
  }

  aircraft: Aircraft? = if sources.is_empty() { none } else { read_sources(sources) }
  shifts: Report? = if aircraft is some(exact) { compared(packed, opened, exact) } else { none }
  verdicts = report.check(opened, planned, aircraft) catch mistake {
    fail trouble(plan_file, "{mistake}")
  }

  for warning in warnings.short_unloads(planned) { io.print_error(warning) }
  first = shifts else return print(verdicts)
  print(Report {
    text: "{first.text}\n{verdicts.text}",
    is_good: first.is_good and verdicts.is_good,
  })
}

fn compare(packed: cli.File, sources: Sources) -> u8 {
  claim if succeeds {
    last comparison.compare returned shifts and (result == 0) == shifts.is_good
  }

  bytes = read_packed(packed)
  opened = open(packed, bytes)
  print(compared(packed, opened, read_sources(sources)))
}

fn compared(file: cli.File, opened: Image, aircraft: Aircraft) -> Report {
  comparison.compare(aircraft, opened) catch mismatch {
    fail trouble(file, "it wasn't packed from these sources: they differ in {mismatch.part}")
  }
}

fn print(findings: Report) -> u8 {
  io.write_stdout(findings.text)
  if findings.is_good { 0 } else { 1 }
}

fn run(command: Command) -> u8 {
  match command {
    :pack(sources, output) => pack(sources, output.out)
    :unpack(packed) => unpack(packed)
    :check(packed, plan_file, sources) => check(packed, plan_file, sources)
    :compare(packed, sources) => compare(packed, sources)
  }
}

fn main() -> u8 {
  command = cli.read<Command>("envtab") catch e { return cli.report(e) }
  run(command) catch e {
    match e {
      Trouble(problem) => io.report(2, "envtab: {system.unquoted_line(problem.message)}")
      io.Error(reason) => io.report(2, "envtab: {system.unquoted_line(reason.unquoted())}")
    }
  }
}
